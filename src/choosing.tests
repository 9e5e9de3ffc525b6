import ./helpers { elsewhere, home, planned, preferring, row, topics }

test "if the honorifics or spellings differ, the families choose" {
  other = each("Dr. (Mrs.) Lakshmi Rao", "Smt. Laxmi Rao")
  (first, second) = (row("Smt. Lakshmi Rao"), row(other))
  draft = planned(first, second)
  expect topics(draft) == ["name"] and draft.envelopes[0].wording == "Smt. Lakshmi Rao"
  expect draft.questions[0].choices.map(choice => choice.meaning)
    == [`"Smt. Lakshmi Rao" (a row 2)`, "\"{other}\" (b row 2)"]
  chosen = planned(first, second, ["2"])
  expect chosen.is_ready() and chosen.envelopes[0].wording == other
}

test "nothing is asked if one list only says more" {
  made = planned(row("Mrs Sita Rao", "12 MG Road"), row("Dr. (Mrs.) Sita Rao", home), ["same"])
  expect made.is_ready()
  expect made.envelopes[0].wording == "Dr. (Mrs.) Sita Rao" and made.envelopes[0].address == home
}

test "a wife's name replaces \"and wife\"" {
  made = planned(row("Anil Rao and wife"), row("Anil Rao") + row("Smt. Sita Rao"), ["same"])
  expect made.is_ready()
    and made.envelopes.map(each => each.wording) == ["Anil Rao & Smt. Sita Rao"]
}

test "one guest at two addresses" {
  (first, second) = (row("Anil Rao", home), row("Anil Rao", elsewhere))
  expect topics(planned(first, second, ["same"])) == ["address"]
  expect planned(first, second, ["same", "2"]).envelopes[0].address == elsewhere
}

test "an envelope without a full address waits, unless it goes by hand" {
  address = each("", "Pune")
  expect topics(planned(row("Anil Rao", address), "")) == ["address"]
  made = planned(row("Anil Rao", address), "", ["by-hand"])
  expect made.is_ready() and made.envelopes[0].address == address
}

test "the other list may have the missing address" {
  made = planned(row("Anil Rao", ""), row("Anil Rao", home), ["same"])
  expect made.is_ready() and made.envelopes[0].address == home
}

test "two ways to speak of the family" {
  (first, second) = (row("Anil Rao & kids"), row("Anil Rao sah parivar"))
  expect topics(planned(first, second)) == ["family"]
  expect planned(first, second, ["2"]).envelopes[0].wording == "Anil Rao sah parivar"
}

test "an envelope goes to the preferred row's address, even if another is longer" {
  (own, other) = (each(elsewhere, "12 MG Road"), home)
  made = each(
    preferring(:first, row("Anil Rao", own), row("Anil Rao", other), ["same"]),
    preferring(:second, row("Anil Rao", other), row("Anil Rao", own), ["same"]),
  )
  expect made.is_ready() and made.envelopes[0].address == own
  expect made.envelopes[0].waits_for.is_empty()
}

test "an answer about the address outranks the preferred row" {
  made = preferring(:first, row("Anil Rao", home), row("Anil Rao", elsewhere), ["same", "2"])
  expect made.envelopes[0].address == elsewhere and made.unused_answers.is_empty()
}

test "a preferred row without a full address leaves the address as it was" {
  first = row("Anil Rao", each("", "Pune", "to be given by hand"))
  (second, answers): (Text, List<Str>) = each(
    (row("Anil Rao", "New Delhi"), ["same"]),
    (row("Anil Rao", home) + row("Anil Rao", elsewhere), ["same", "same"]),
  )
  made = preferring(:first, first, second, answers)
  expect topics(made) == ["address"] and made.envelopes == planned(first, second, answers).envelopes
}

test "neither of two preferred rows is followed" {
  first = row("Shri Anil Rao", home) + row("Dr. Anil Rao", elsewhere)
  (second, answers) = (row("Mr. Anil Rao", home), ["same"])
  made = preferring(:first, first, second, answers)
  expect topics(made) == ["name", "address"]
  expect made.envelopes == planned(first, second, answers).envelopes
}
