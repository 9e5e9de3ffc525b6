import ./helpers { elsewhere, home, planned, row }

fn wordings(first: Str, second: Str) -> List<Text> {
  planned(first, second).envelopes.map(envelope => envelope.wording)
}

test "a row on its own is printed as it was written" {
  text = each(
    "Smt. & Shri Anil Rao sah parivar",
    "Dr.(Mrs.) Sita Rao, IAS (with family)",
    "Anil & Sita Rao +2",
    "Anil Rao +1",
    "The Rao Family",
  )
  expect wordings(row(text), "") == [text]
  expect planned(row(text), "").envelopes[0].address == home
}

test "an honorific that only one list has is kept" {
  expect wordings(row("Anil Rao"), row("Dr. Anil Rao")) == ["Dr. Anil Rao"]
  expect wordings(row("Mrs. Sita Rao +1"), row("Dr. (Mrs.) Sita Rao")) == ["Dr. (Mrs.) Sita Rao +1"]
  expect wordings(row("Anil Rao & Smt. Sita Rao"), row("Shri Anil Rao with family"))
    == ["Shri Anil Rao & Smt. Sita Rao with family"]
}

test "an honorific is kept even if the other list has that word once" {
  (plain, fuller) =
    each(("Ms. Meena Kumari", "Ms. Kumari Meena Kumari"), ("Sri Ravi Rao", "Sri Sri Ravi Rao"))
  expect wordings(row(plain), row(fuller)) == [fuller]
}

test "a couple under one name stays in one piece" {
  expect wordings(row("Mr. Anil Rao"), row("Mr. & Mrs. Anil Rao")) == ["Mr. & Mrs. Anil Rao"]
}

test "two families on one envelope are printed once" {
  expect wordings(row("Anil Rao and family"), row("Anil Rao with his family"))
    == ["Anil Rao and family"]
}

test "a stated number goes down as its people are named" {
  expect wordings(row("Anil Rao +3"), row("Anil Rao & Sita Rao")) == ["Anil Rao & Sita Rao +2"]
  expect wordings(row("Anil Rao +2"), row("Anil, Sita & Ravi Rao")) == ["Anil Rao, Sita & Ravi Rao"]
}

test "a card says whom it's for, unless it's for everyone" {
  plan = planned(row("Sita Rao and family", home, "Wedding"), row("Sita Rao", home, "Mehndi"))
  expect plan.envelopes[0].cards == [
    Card { ceremony: "Mehndi", only_for: ["Sita Rao"] },
    Card { ceremony: "Wedding", only_for: [] },
  ]
  expect plan.inserts == [1, 0, 1]
}

test "a row that has every name and the family is printed as it was written" {
  text = "Mr. Anil Sen and family, Mr. Ravi Sen"
  other = each("Ravi Sen", "Mr. Anil Sen & family", "Mr. Anil Sen & Mr. Ravi Sen")
  expect wordings(row(text), row(other)) == [text] and wordings(row(other), row(text)) == [text]
}

test "names from several rows come first, and then the family, once" {
  expect wordings(row("Anil Das and family & Ravi Das with family"), row("Dr. Ravi Das and family"))
    == ["Anil Das & Dr. Ravi Das and family"]
  expect wordings(row("Anil Das +2 & Ravi Das +2"), row("Dr. Ravi Das"))
    == ["Anil Das & Dr. Ravi Das +4"]
  expect wordings(row("Anil Das and 2 kids & Ravi Das and 2 kids"), row("Dr. Ravi Das"))
    == ["Anil Das & Dr. Ravi Das and 4 kids"]
  expect wordings(row("Anil Das +2 +2 wife +2"), row("Dr. Anil Das")) == ["Dr. Anil Das +4 +2 wife"]
}
