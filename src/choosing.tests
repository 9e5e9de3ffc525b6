import ./helpers { Job, elsewhere, home, planned, row, topics }
import ./lists { Side }
import ./problems { Problems }

test "if the honorifics or spellings differ, the families choose" {
  other = each("Dr. (Mrs.) Lakshmi Rao", "Smt. Laxmi Rao")
  (first, second) = (row("Smt. Lakshmi Rao"), row(other))
  draft = planned(first, second)
  expect topics(draft) == ["name"] and draft.envelopes[0].wording == "Smt. Lakshmi Rao"
  expect draft.questions[0].choices.map(choice => choice.meaning)
    == [`"Smt. Lakshmi Rao" (a row 2)`, "\"{other}\" (b row 2)"]
  chosen = planned(first, second, ["2"])
  expect chosen.is_ready() and chosen.envelopes[0].wording == other
}

test "nothing is asked if one list only says more" {
  made = planned(row("Mrs Sita Rao", "12 MG Road"), row("Dr. (Mrs.) Sita Rao", home), ["same"])
  expect made.is_ready()
  expect made.envelopes[0].wording == "Dr. (Mrs.) Sita Rao" and made.envelopes[0].address == home
}

test "a wife's name replaces \"and wife\"" {
  made = planned(row("Anil Rao and wife"), row("Anil Rao") + row("Smt. Sita Rao"), ["same"])
  expect made.is_ready()
    and made.envelopes.map(each => each.wording) == ["Anil Rao & Smt. Sita Rao"]
}

test "the families choose where a guest with two addresses is sent" {
  (first, second) = (row("Anil Rao", home), row("Anil Rao", elsewhere))
  expect topics(planned(first, second, ["same"])) == ["address"]
  expect planned(first, second, ["same", "2"]).envelopes[0].address == elsewhere
}

test "an envelope without a full address waits, unless it goes by hand" {
  address = each("", "Pune")
  expect topics(planned(row("Anil Rao", address), "")) == ["address"]
  made = planned(row("Anil Rao", address), "", ["by-hand"])
  expect made.is_ready() and made.envelopes[0].address == address
}

test "the other list may have the missing address" {
  made = planned(row("Anil Rao", ""), row("Anil Rao", home), ["same"])
  expect made.is_ready() and made.envelopes[0].address == home
}

test "the families choose between two ways to speak of the family" {
  (first, second) = (row("Anil Rao & kids"), row("Anil Rao sah parivar"))
  expect topics(planned(first, second)) == ["family"]
  expect planned(first, second, ["2"]).envelopes[0].wording == "Anil Rao sah parivar"
}

test "an envelope goes to the preferred row's address, even if another is longer" {
  (own, other) = (each(elsewhere, "12 MG Road"), home)
  made = each(
    planned(row("Anil Rao", own), row("Anil Rao", other), ["same"], preferred: :first),
    planned(row("Anil Rao", other), row("Anil Rao", own), ["same"], preferred: :second),
  )
  expect made.is_ready() and made.envelopes[0].address == own
  expect made.envelopes[0].waits_for.is_empty()
}

test "an answer about the address outranks the preferred row" {
  made =
    planned(row("Anil Rao", home), row("Anil Rao", elsewhere), ["same", "2"], preferred: :first)
  expect made.envelopes[0].address == elsewhere and made.unused_answers.is_empty()
}

test "a preferred row without a full address leaves the address as it was" {
  first = row("Anil Rao", each("", "Pune", "to be given by hand"))
  (second, answers): (Text, List<Str>) = each(
    (row("Anil Rao", "New Delhi"), ["same"]),
    (row("Anil Rao", home) + row("Anil Rao", elsewhere), ["same", "same"]),
  )
  made = planned(first, second, answers, preferred: :first)
  expect topics(made) == ["address"] and made.envelopes == planned(first, second, answers).envelopes
}

test "neither of two preferred rows is followed" {
  first = row("Shri Anil Rao", home) + row("Dr. Anil Rao", elsewhere)
  (second, answers) = (row("Mr. Anil Rao", home), ["same"])
  made = planned(first, second, answers, preferred: :first)
  expect topics(made) == ["name", "address"]
  expect made.envelopes == planned(first, second, answers).envelopes
}

// Returns the wording of the first envelope, whichever list the preferred row is in.
fn preferred_wording(own: Str, others: Str, answers: [Str] = []) -> Text {
  made = each(
    planned(row(own), others, answers, preferred: :first),
    planned(others, row(own), answers, preferred: :second),
  )
  expect made.is_ready() and made.unused_answers.is_empty()
  made.envelopes[0].wording
}

test "an envelope has the preferred row's wording, word for word" {
  (own, other) = each(
    ("Anil Rao", "Dr. Anil Rao"),
    ("Mr Anil Rao with his family", "Mr. Anil Rao and family"),
    ("Anil Rao +2", "Shri Anil Rao sah parivar"),
    ("Smt. Sita Rao and Shri Anil Rao", "Mr. Anil Rao & Mrs. Sita Rao"),
    ("Anil Sen with family; Ravi Sen", "Anil Sen and family & Ravi Sen"),
    ("Mr. & Mrs. Anil Rao (with sons Ravi and Raj)", "Shri Anil Rao"),
  )
  expect preferred_wording(own, row(other)) == own
}

test "a preferred \"and wife\" stays, on the envelope and on its cards" {
  other = row("Anil Rao & Smt. Sita Rao", home, "Mehndi") + row("Anil Rao & Mr. Om Das")
  made = planned(row("Anil Rao and wife"), other, ["same"], preferred: :first)
  expect made.is_ready() and made.envelopes[0].wording == "Anil Rao and wife, Mr. Om Das"
  expect made.envelopes[0].cards[0].only_for == ["Anil Rao", "the wife"]
}

test "a guest or a family whom the preferred row leaves out is added to it" {
  (own, other, printed) = each(
    ("Shri Anil Rao", "Mr. Anil Rao & Mrs. Sita Rao", "Shri Anil Rao & Mrs. Sita Rao"),
    ("Shri Anil Rao", "Mr. Anil Rao +1", "Shri Anil Rao +1"),
    ("Shri Anil Rao", "Mr. Anil Rao and family", "Shri Anil Rao and family"),
    ("Anil Rao sah parivar", "Dr. Anil Rao & Om Das & kids", "Anil Rao & Om Das sah parivar"),
    ("Anil Rao +3", "Mr. Anil Rao & Sita Rao", "Anil Rao & Sita Rao +2"),
  )
  expect preferred_wording(own, row(other)) == printed
}

test "nothing is asked about those whom the preferred row leaves out" {
  others = row("Anil Rao & Mrs. Sita Rao & kids") + row("Smt. Sita Rao and family")
  expect preferred_wording("Shri Anil Rao", others) == "Shri Anil Rao & Mrs. Sita Rao & kids"
}

test "an answer about the family outranks the preferred row" {
  (first, second) = (row("Anil Rao & kids"), row("Dr. Anil Rao sah parivar"))
  made = planned(first, second, ["2"], preferred: :first)
  expect made.envelopes[0].wording == "Anil Rao sah parivar" and made.unused_answers.is_empty()
}

test "a preferred row's kids are still asked about, and follow the answer" {
  others = row("Mr. Amit Shah") + row("Rita Shah")
  expect topics(planned(row("Amit Shah and 2 kids"), others, ["own"], preferred: :first))
    == ["size"]
  expect preferred_wording("Amit Shah and 2 kids", others, ["own", "1"]) == "Amit Shah +1"
  expect preferred_wording("Amit Shah and 2 kids", others, ["own", "2"]) == "Amit Shah and 2 kids"
}

test "a bare number stays in a preferred row, but not in a row that's by itself" {
  size = each(2, 3)
  own = "Amit Shah +{size}"
  expect preferred_wording(own, row("Mr. Amit Shah") + row("Rita Shah & Om Shah"), ["own"]) == own
  alone = planned(row("Amit Shah +3"), row("Rita Shah"), ["own"], preferred: :first)
  expect alone.envelopes[0].wording == "Amit Shah +2"
}

test "a name that the families chose takes its place in the preferred row" {
  (own, other, printed) = each(
    ("Shri Anil Rao with sons Ravi and Raj", "Mr. Anil Rao", "Mr. Anil Rao with sons Ravi and Raj"),
    (
      "Sita Rao aur Shri Anil Rao & kids",
      "Mr. Anil Rao & Sita Rao",
      "Sita Rao aur Mr. Anil Rao & kids",
    ),
    ("Om Das and Shri Anil Rao +1", "Mr. Anil Rao", "Om Das and Mr. Anil Rao +1"),
    ("Om Das (with Shri Anil Rao)", "Mr. Anil Rao", "Om Das & Mr. Anil Rao"),
    ("Om Das with sons Shri Anil Rao", "Om Das and son Anil Rao", "Om Das & son Anil Rao"),
  )
  expect with_others_name(own, other) == printed
}

// The families have chosen the other row's wording of the one guest whom the rows disagree about.
fn with_others_name(own: Str, other: Str) -> Text {
  (side, first, second) = each((Side.first, own, other), (Side.second, other, own))
  choices = planned(row(first), row(second)).questions[0].choices
  choice = choices.first_where(one => one.meaning.ends_with("(b row 2)") == (side is :first))
    else panic("each row has a choice")
  made = planned(row(first), row(second), [choice.answer], preferred: side)
  expect made.is_ready() and made.unused_answers.is_empty()
  made.envelopes[0].wording
}

test "the preferred row's guests come first, each relative beside their own" {
  (own, other, printed) = each(
    ("Smt. Sita Rao", "Mr. Anil Rao & Mrs. Sita Rao", "Smt. Sita Rao & Mr. Anil Rao"),
    ("Anil Rao and Mr. Om Das", "Dr. Anil Rao and wife", "Anil Rao and wife & Mr. Om Das"),
  )
  expect preferred_wording(own, row(other)) == printed
}

test "a couple under one name stays in one piece, whichever row is preferred" {
  expect preferred_wording("Mr. Anil Rao and family", row("Mr. & Mrs. Anil Rao"))
    == "Mr. & Mrs. Anil Rao and family"
  expect preferred_wording("Mr. & Mrs. Anil Rao", row("Mr. Anil Rao, Mr. Om Das & Mr. Raj Sen"))
    == "Mr. & Mrs. Anil Rao, Mr. Om Das, Mr. Raj Sen"
}

test "a preferred \"and wife\" gives way to her name if another row's relative follows it" {
  first = row("Anil Rao and wife")
  second = row("Anil Rao & Smt. Sita Rao and brother Om")
  expect planned(first, second, ["same"], preferred: :first).envelopes[0].wording
    == "Anil Rao, Smt. Sita Rao & brother Om"
}

test "a name that the families chose keeps the one that it follows" {
  first = row("Shri Anil Rao +1")
  second = row("Smt. Sita Rao and husband Anil Rao")
  expect planned(first, second, ["same", "2"], preferred: :first).envelopes[0].wording
    == "Smt. Sita Rao and husband Anil Rao"
}

test "only a numbered choice that fits no question is refused, and only with --prefer" {
  (id, answer, is_choice) = each(
    ("name-0", "1", true),
    ("family-0", "2", true),
    ("address-0", "12", true),
    ("address-0", "by-hand", false),
    ("size-0", "2", false),
    ("person-0", "same", false),
    ("household-0", "1", false),
  )
  preferred: Side? = each(none, some(Side.first), some(Side.second))
  var job = Job(row("Anil Rao"), "")
  job.inquiry.add_answer(id, answer)
  if is_choice and preferred is not none {
    expect job.plan(preferred) fails Problems { messages: [message] } and message.contains(id)
  } else {
    expect job.plan(preferred).unused_answers == [id]
  }
}
