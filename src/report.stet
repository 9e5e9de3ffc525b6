// Writes a plan out for people to read.
import unicode
import ./plan { Card, Plan, Printed }

pub fn text(plan: Plan) -> Text { [envelope_section(plan), quantities(plan)].join("\n") }

fn envelope_section(plan: Plan) -> Text {
  var section = "ENVELOPES: {plan.envelopes.size}\n"
  for at, envelope in plan.envelopes { section.add(describe_envelope(at + 1, envelope)) }
  section
}

fn describe_envelope(number: Int, envelope: Printed) -> Text {
  label = "{number}. "
  var lines: List<Text> = ["\n{label}{envelope.wording}"]
  if not envelope.address.is_empty() { lines.push(envelope.address) }
  lines.push("Cards: {envelope.cards.map(card => describe_card(card)).join(", ")}")
  lines.push("From: {envelope.places.join(", ")}")
  lines.join("\n{" ".repeat(label.size)}") + "\n"
}

fn describe_card(card: Card) -> Text {
  if card.only_for.is_empty() { return card.ceremony }
  "{card.ceremony} (only for {card.only_for.join(" & ")})"
}

fn quantities(plan: Plan) -> Text {
  var rows: List<List<Text>> = [["CEREMONY", "INSERT CARDS"]]
  for at, ceremony in plan.ceremonies { rows.push([ceremony, "{plan.inserts[at]}"]) }
  unicode.format_table(rows, [:left, :right])
}
