// Reads the report and the sheet of envelopes back, and compares them with the plan.
import csv
import ../cards { Card }
import ../report
import ../sheets
import ../words
import ./model { VagueEntry }
import ./vague { vague_job }

// Reads a line such as "Mehndi (only for Sita Rao), Wedding". No name here has a comma in it.
fn read_cards(text: Str) -> List<Card> {
  text.split_text(", ").map(card => {
    (ceremony, note) = card.trim_suffix(")").cut_text(" (only for ")
    Card {
      ceremony,
      only_for: if note is some(names) {
        names.split_text(" & ").map(name => "{name}")
      } else {
        []
      },
    }
  })
}

test "the report and the sheet of envelopes say what the plan does" (drawn: List<VagueEntry>) {
  entries = drawn.first_items(6)
  made = vague_job(entries).plan()
  text = report.text(made)
  expect text.starts_with("READY TO PRINT") == made.questions.is_empty()
  paragraphs = text.split_text("\n\n").map(lines => lines.lines().map(line => "{line.trim()}"))
  expect paragraphs[1] == ["ENVELOPES: {made.envelopes.size}"]
  var sheet = csv.named_reader(sheets.text(made, :envelopes), ',')
  for at, envelope in made.envelopes {
    lines = paragraphs[2 + at]
    holds = envelope.waits_for.join(", ")
    expect lines[0] == "{at + 1}. {envelope.wording}"
    expect envelope.address.is_empty() or lines[1] == envelope.address
    expect lines.filter_map(line => read_cards(try line.strip_prefix("Cards: ")))
      == [envelope.cards]
    expect lines.has("On hold for: {holds}") == not holds.is_empty()

    expect sheet.next()
    expect sheet.get("wording") == envelope.wording and sheet.get("address") == envelope.address
    expect read_cards(sheet.get("cards") else "") == envelope.cards
      and sheet.get("on hold for") == holds
  }

  expect not sheet.next()
  quantities = paragraphs[2 + made.envelopes.size].map(line => words.tidy(line))
  for at, ceremony in made.ceremonies {
    expect quantities[1 + at] == "{ceremony} {made.inserts[at]} {made.headcounts[at].describe()}"
  }

  expect quantities.last() == "Any ceremony {made.everyone.describe()}"
  expect made.questions.all(question => text.contains("\n{question.id}\n   {question.text}\n"))
}
