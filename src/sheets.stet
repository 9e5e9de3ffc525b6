// Writes a part of a plan as CSV, to open in a spreadsheet.
import csv
import ./plan { Plan }
import ./report

pub type Sheet =
  | envelopes  // for a mail merge
  | questions  // for the families to fill in and send back

pub fn text(plan: Plan, sheet: Sheet) -> Text {
  var writer = csv.Writer.for_people(',')
  match sheet {
    :envelopes => write_envelopes(plan, edit writer)
    :questions => write_questions(plan, edit writer)
  }

  // Without a byte-order mark, Excel garbles Indian scripts.
  "\u{feff}{writer.take_text()}"
}

fn write_envelopes(plan: Plan, edit writer: csv.Writer) {
  writer.write_row(["number", "wording", "address", "cards", "on hold for"])
  for at, envelope in plan.envelopes {
    cards = report.describe_cards(envelope.cards)
    writer.write_row([
      "{at + 1}",
      envelope.wording,
      envelope.address,
      cards,
      envelope.waits_for.join(", "),
    ])
  }
}

fn write_questions(plan: Plan, edit writer: csv.Writer) {
  writer.write_row(["id", "answer", "question", "choices"])
  for question in plan.questions {
    choices = question.choices.map(choice => "{choice.answer}: {choice.meaning}").join("\n")
    writer.write_row([question.id, "", question.text, choices])
  }

  for question in plan.suggestions {
    writer.write_row([
      question.id,
      "",
      question.text,
      "a number, if it's known; printing needn't wait",
    ])
  }
}
