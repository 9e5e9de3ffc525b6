// Writes a plan out for people to read.
import unicode
import ./cards { Card }
import ./plan { Plan, Printed }
import ./questions { Question }

pub fn text(plan: Plan) -> Text {
  [verdict(plan), envelope_section(plan), quantities(plan)].join("\n")
    + question_section("TO SETTLE BEFORE PRINTING", plan.questions)
    + question_section("TO NARROW THE HEADCOUNT, AT ANY TIME", plan.suggestions)
}

fn verdict(plan: Plan) -> Text {
  if plan.is_ready() { return "READY TO PRINT\n" }
  held = plan.envelopes.count(envelope => not envelope.waits_for.is_empty())
  questions = plan.questions.size.with_noun("question", "questions")
  "DRAFT: {held.with_noun("envelope", "envelopes")} on hold, for {questions}\n"
}

fn envelope_section(plan: Plan) -> Text {
  var section = "ENVELOPES: {plan.envelopes.size}\n"
  for at, envelope in plan.envelopes { section.add(describe_envelope(at + 1, envelope)) }
  section
}

fn describe_envelope(number: Int, envelope: Printed) -> Text {
  prefix = "{number}. "
  var lines: List<Text> = ["\n{prefix}{envelope.wording}"]
  if not envelope.address.is_empty() { lines.push(envelope.address) }
  lines.push("Cards: {describe_cards(envelope.cards)}")
  lines.push("From: {envelope.places.join(", ")}")
  if not envelope.waits_for.is_empty() {
    lines.push("On hold for: {envelope.waits_for.join(", ")}")
  }

  lines.join("\n{" ".repeat(prefix.size)}") + "\n"
}

pub fn describe_cards(cards: [Card]) -> Text { cards.map(card => describe_card(card)).join(", ") }

fn describe_card(card: Card) -> Text {
  if card.only_for.is_empty() { return card.ceremony }
  "{card.ceremony} (only for {card.only_for.join(" & ")})"
}

fn quantities(plan: Plan) -> Text {
  var rows: List<List<Text>> = [["CEREMONY", "INSERT CARDS", "HEADCOUNT"]]
  for at, ceremony in plan.ceremonies {
    rows.push([ceremony, "{plan.inserts[at]}", plan.headcounts[at].describe()])
  }

  rows.push(["Any ceremony", "", plan.everyone.describe()])
  var section = unicode.format_table(rows, [:left, :right, :right])
  if not plan.suggestions.is_empty() {
    section.add("\nA family of unknown size is counted as {plan.assumed_family.describe()} more.\n")
  }

  section
}

fn question_section(title: Str, questions: [Question]) -> Text {
  if questions.is_empty() { return "" }
  var section = "\n{title}: {questions.size}\n"
  for question in questions {
    section.add("\n{question.id}\n   {question.text}\n")
    for choice in question.choices { section.add("   - {choice.answer}: {choice.meaning}\n") }
  }

  section
}
