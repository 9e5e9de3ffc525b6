// envelopes WEDDING FIRST SECOND [options]
//
// Only this module touches files. The work starts in plan.stet.
import cli
import io
import ./lists { Row, Side }
import ./plan
import ./problems { Problems }
import ./questions { Inquiry }
import ./report
import ./sheets { Sheet }
import ./wedding { Wedding }

// Merges two families' guest lists into envelopes.
data Options {
  wedding: cli.File,        // the ceremonies, honorifics and spelling variants
  first: cli.File,          // one family's list, as CSV
  second: cli.File,         // the other family's
  answers: List<cli.File>,  // the families' answers, as CSV
  csv: Sheet?,              // print this as CSV, in place of the report
  trust_addresses: Bool,    // take namesakes at different houses for two guests, unasked
  prefer: Side?,            // word and address shared envelopes as this list does, unasked
}

Options is cli.Cli {
  wedding as "WEDDING", first as "FIRST", second as "SECOND", csv as "--csv", prefer as "--prefer"
}

const has_questions: u8 = 1
const bad_input: u8 = 2
const lost_output: u8 = 3

// Reads a file and parses it. Each problem that it fails with names the file.
fn load<T: Owned>(file: cli.File, parse: fn(Str) -> T fails Problems) -> T {
  text = io.read_text(file.path()) catch e {
    hint = if e.reason is :not_utf8 { "; save it as UTF-8" } else { "" }
    fail Problems { messages: ["{e.unquoted()}{hint}"] }
  }

  parse(text) catch e {
    fail Problems { messages: e.messages.map(message => "{file.text()}: {message}") }
  }
}

fn short_name(file: cli.File) -> Str { file.text().cut_last('/').1 else file.text() }

fn load_lists(options: Options, wedding: Wedding) -> List<Row> {
  var rows = List<Row>(), messages = List<Text>()
  is_one_name = short_name(options.first) == short_name(options.second)
  for side in Side.all {
    file = if side is :first { options.first } else { options.second }
    name = if is_one_name { file.text() } else { short_name(file) }
    rows.append(load(file, text => lists.parse(text, side, name, wedding)) catch e {
      messages.extend(e.messages)
      continue
    })
  }

  problems.refuse_any(messages)
  lists.check_links(rows)
  rows
}

fn make_plan(options: Options) -> plan.Plan {
  supplied = load(options.wedding, text => wedding.parse(text))
  rows = load_lists(options, supplied)
  var inquiry = Inquiry.new()
  for file in options.answers { load(file, text => inquiry.read_answers(text)) }
  plan.make(rows, supplied, inquiry, options.trust_addresses, options.prefer)
}

fn main() -> u8 {
  options = cli.read<Options>("envelopes") catch e { return cli.report(e) }
  made = make_plan(options) catch e {
    for message in e.messages { io.print_error("envelopes: {message}") }
    return bad_input
  }

  for id in made.unused_answers {
    io.print_error(
      "envelopes: the answer to {id} wasn't used, as these lists don't raise that question"
    )
  }

  output = if options.csv is some(sheet) { sheets.text(made, sheet) } else { report.text(made) }
  io.with_stdout(add => add(output)) catch e {
    return io.report(lost_output, "envelopes: the output is incomplete: {e}")
  }

  if made.is_ready() { 0 } else { has_questions }
}
