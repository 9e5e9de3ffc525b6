// Reads a family's guest list, which is a CSV file with a row for each invitation.
import csv
import unicode
import ./address { Address }
import ./party { Party }
import ./problems { Mistake, Problems }
import ./wedding { Wedding }
import ./words
import ./line_breaks

pub type Side = first | second

pub data Row {
  side: Side,
  place: Text,        // where to find it, such as "bride.csv row 3"
  fingerprint: Text,  // tells it from every other row, wherever it's moved to in its list
  text: Text,
  party: Party,
  address: Address,
  ceremonies: Set<Int>,
  link: Text,  // as it was written, or empty for none. It's no part of the fingerprint.
}

// What's the same for all the rows that have one link.
pub fn Row.link_key(self) -> Text? {
  if @link.is_empty() { none } else { unicode.name_key(@link) }
}

pub fn Row.has_family(self) -> Bool { @party.family is not none }

pub fn Row.family_text(self) -> Str { @party.family?.text else "" }

// Returns the 2 of "and 2 kids", but not of a bare "+2".
pub fn Row.number_with_word(self) -> Int? {
  if @party.family is some(family) and family.says_who { family.size } else { none }
}

pub fn Row.describe(self) -> Text {
  "\"{@text}\" ({@place}; {if @address.text.is_empty() { "no address" } else { @address.text }})"
}

const needed_columns: List<Text> = ["guests", "address", "ceremonies"]
const link_column = "link"
const most_linked_rows = 10

pub fn parse(text: Str, side: Side, file_name: Str, wedding: Wedding) -> List<Row> {
  var rows = List<Row>(), copies = Map<Text, Int>()
  each_row(text, needed_columns, reader => {
    place = "{file_name} row {reader.row_number}"
    row = read_row(reader, side, place, wedding)
    copies.increment(row.fingerprint)
    rows.push(Row { ..row, fingerprint: "{row.fingerprint}\t{copies[row.fingerprint]}" })
  }, check_columns)

  rows
}

// A column such as "Title" or "City" holds something that belongs on the envelope, so it can't just
// be left out.
fn check_columns(names: [Text]) {
  for name in names {
    if needed_columns.has(name) or name == link_column or name.is_empty() { continue }
    if not (name.starts_with("note") or name.starts_with("phone")) {
      fail Mistake {
        message: "the column \"{name}\" would be left out; move it into another, or name it \"notes\"",
      }
    }
  }
}

// A spreadsheet may save columns that have no heading, which is harmless while they're empty.
fn check_cells(reader: csv.Reader) {
  for at, name in reader.names {
    if name.is_empty() and not reader.row[at].is_blank() {
      text = words.tidy(reader.row[at])
      fail Mistake {
        message: "\"{text}\" has no heading, so it would be left out; move it, or name its column \"notes\"",
      }
    }
  }
}

// Calls `handle` on each row that isn't empty, and then fails with all the mistakes that it found.
pub fn each_row(
  text: Str,
  columns: [Text],
  handle: fn(csv.Reader) fails Mistake,
  check_header: fn([Text]) fails Mistake,
) {
  var messages = List<Text>()
  {
    var reader = csv.named_reader(text, ',')
    reader.rename_columns(name => unicode.name_key(name))
    for column in columns {
      if not reader.names.has(column) { fail Mistake { message: "it needs a column \"{column}\"" } }
    }

    check_header(reader.names)
    while reader.next() {
      if reader.row.all(each => each.is_blank()) { continue }
      handle(reader) catch e { messages.push("row {reader.row_number}: {e.message}") }
    }
  } catch e {
    messages.push(match e {
      Mistake(mistake) => mistake.message
      csv.ParseError(error) => "{error}"
    })
  }

  problems.refuse_any(messages)
}

// Returns a cell as one tidy line, with a comma for each line break.
pub fn cell(reader: csv.Reader, column: Str) -> Text {
  wrapped_cell(reader, column, (_, _) => false)
}

// The same, but with a space for each break where the text before it `runs_on` into the rest.
fn wrapped_cell(reader: csv.Reader, column: Str, runs_on: fn(Str, Str) -> Bool) -> Text {
  raw = reader.get(column) else panic("each_row checks the header for the columns that are read")
  lines = raw.lines().map(line => words.tidy(line)).filter(line => not line.is_empty())
  var text = ""
  for at, line in lines {
    if at > 0 {
      text.add(if text.ends_with(",") or runs_on(text, lines[at..].join(" ")) { " " } else { ", " })
    }

    text.add(line)
  }

  if text.char_list().any(c => c.is_unsafe_to_print()) {
    fail Mistake { message: "the \"{column}\" cell has a control character in it" }
  }

  text.trim_suffix(",")
}

fn read_row(reader: csv.Reader, side: Side, place: Str, wedding: Wedding) -> Row {
  check_cells(reader)
  text =
    wrapped_cell(reader, "guests", (before, rest) => line_breaks.runs_on(before, rest, wedding))
  address = cell(reader, "address")
  Row {
    side,
    place,
    fingerprint: "{side.name}\t{text}\t{address}",
    text,
    party: party.parse(text, wedding),
    address: Address.new(address, wedding.spellings),
    ceremonies: read_ceremonies(cell(reader, "ceremonies"), wedding),
    link: if reader.names.has(link_column) { cell(reader, link_column) } else { "" },
  }
}

fn read_ceremonies(text: Str, wedding: Wedding) -> Set<Int> {
  var invited = Set<Int>()
  for name in unicode.split_where(text, c => c is ',' | ';') {
    if name.is_blank() { continue }
    keys = words.keys(name)
    if keys == ["all"] {
      for ceremony in 0..wedding.ceremonies.size { invited.add(ceremony) }
    } else {
      invited.add(wedding.ceremony_by_name.get(keys)
        else fail Mistake { message: "\"{name.trim()}\" isn't a ceremony in the wedding file" })
    }
  }

  if invited.is_empty() { fail Mistake { message: "it doesn't say which ceremonies" } }
  invited
}

// Returns the rows that have each link.
pub fn linked_rows(rows: [Row]) -> List<List<Int>> {
  claim every b, second in rows {
    every a, first in rows {
      if first.link_key() is some(link) and second.link_key() == link {
        any linked in result { linked.has(a) and linked.has(b) }
      }
    }
  }

  var by_link = Map<Text, List<Int>>()
  for at, row in rows {
    invariant every done, earlier in rows[..at] {
      if earlier.link_key() is some(link) { by_link.get(link) is some(linked) and linked.has(done) }
    }

    if row.link_key() is some(link) { by_link.get_or_insert(link, []).push(at) }
  }

  by_link.values()
}

// Takes the rows of both lists, and refuses the links that are probably slips.
pub fn check_links(rows: [Row]) {
  var messages = List<Text>()
  for linked in linked_rows(rows) {
    Row { place, link, .. } = rows[linked[0]]
    if linked.size == 1 {
      messages.push("{place}: no other row has the link \"{link}\"")
    }

    if linked.size > most_linked_rows {
      messages.push(
        "{place}: {linked.size} rows have the link \"{link}\", and at most {most_linked_rows} may"
      )
    }
  }

  problems.refuse_any(messages)
}
