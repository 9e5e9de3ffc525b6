import ./helpers { Job, elsewhere, home, planned, row, topics }

const here = "Shri Anil Rao"
const initial = "A. Rao"

test "two who may be one stay apart, and wait, until the families answer" {
  draft = planned(row(here), row(initial))
  expect draft.envelopes.size == 2 and topics(draft) == ["person"]
  expect draft.envelopes.all(envelope => envelope.waits_for == [draft.questions[0].id])
}

test "\"same\" combines two namesakes' invitations, and \"different\" doesn't" {
  (first, second) = (row(here, home, "Mehndi"), row(here, elsewhere, "Wedding"))
  same = planned(first, second, ["same"])
  expect same.envelopes.map(envelope => envelope.cards.size) == [2]
  different = planned(first, second, ["different"])
  expect different.envelopes.size == 2 and different.is_ready()
}

test "one answer settles the doubts that follow from it" {
  (first, second) = (row("Anil Rao & Ravi Rao"), row("Mr. Rao"))
  expect topics(planned(first, second)) == ["person", "person"]
  expect not topics(planned(first, second, ["same"])).has("person")
}

test "two namesakes' wives are only asked about if the namesakes are one man" {
  (first, second) = (row("Mr. & Mrs. Anil Rao"), row("Mr. Anil Rao & Mrs. Sita Rao", elsewhere))
  draft = planned(first, second)
  expect topics(draft) == ["person"] and draft.everyone.describe() == "2 to 4"
  expect planned(first, second, ["same"]).questions[0].text.starts_with("Is Mrs. Anil Rao in")
  apart = planned(first, second, ["different"])
  expect apart.is_ready() and apart.everyone.describe() == "4"
}

test "a question keeps its id when rows are added, and loses it when its row is reworded" {
  id = planned(row(here), row(initial)).questions[0].id
  expect planned(row("Ravi Shah", elsewhere) + row(here), row(initial)).questions[0].id == id
  expect planned(row("Shri Ajay Rao"), row(initial)).questions[0].id != id
}

test "rows that read alike get questions of their own" {
  ids = planned(row(initial) + row(initial), row(here)).questions.map(question => question.id)
  expect ids.size == 3 and Set.of(ids).size == 3
}

test "answers that can't all be true are refused" {
  var one_row = Job(row("Anil Rao & Ravi Rao"), row("Mr. Rao"))
  expect one_row.answer(one_row.plan().questions, ["same", "same"]) fails Problems { messages }
    and messages[0].ends_with("make two people in a row 2 into one")
  var three_rows = Job(row(initial) + row(initial), row(here))
  asked = three_rows.plan().questions
  expect three_rows.answer(asked, ["different", "same", "same"]) fails Problems { messages: others }
    and others[0].contains("other answers make them one person")
}

test "an answer that isn't one of the choices is refused" {
  expect planned(row(here), row(initial), ["maybe"]) fails Problems { messages }
    and messages[0].ends_with("has to be one of: same, different")
}

test "once trusted namesakes are one man, their wives are asked about" {
  (first, second) = (row("Mr. & Mrs. Anil Rao"), row("Mr. Anil Rao & Mrs. Sita Rao", elsewhere))
  expect planned(first, second, trusts_addresses: true).everyone.describe() == "4"
  var trusting = Job(first, second, trusts_addresses: true)
  made = trusting.answer(planned(first, second).questions[..1], ["same"])
  expect made.questions == planned(first, second, ["same"]).questions and topics(made).has("person")
}

test "trusted namesakes are asked about once their rows share another guest" {
  first = row("Anil Rao & Ravi Shah") + row("Ravi Shah & Om Das")
  second = row("Anil Rao & Mohan Jain", elsewhere) + row("Mohan Jain & Om Das", "")
  draft = planned(first, second, trusts_addresses: true)
  expect draft.questions.all(question => not question.text.starts_with("Is Anil Rao"))
  expect draft.everyone.describe() == "4 to 7"
  joined = planned(first, second, ["same", "same"], trusts_addresses: true)
  expect joined.questions[0].text.starts_with("Is Anil Rao")
}

test "a man's wife is asked about, though only a third row shows that he's one man" {
  (wife, printed) = each(("and wife", "Anil Rao and wife"), ("& Sita Rao", "Anil Rao & Sita Rao"))
  (first, second) = (row("Anil Rao {wife}") + row("Anil Rao {wife}", elsewhere), row("Anil Rao"))
  expect planned(first, second).everyone.low == 2
  expect topics(planned(first, second, ["same"])) == ["person", "address"]
  made = planned(first, second, ["same", "same", "1"])
  expect made.is_ready() and made.everyone.describe() == "2"
  expect made.envelopes.map(envelope => envelope.wording) == [printed]
}
