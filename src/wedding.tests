test "ceremonies keep their order, and may have several names" {
  wedding = parse("# Cards\n\nceremony: Mehndi, Mehendi\nCeremony: Wedding")
  expect wedding.ceremonies == ["Mehndi", "Wedding"]
  expect wedding.ceremony_by_name.get(words.keys("MEHENDI")) == 0
}

test "the wedding file adds to the common words, and overrides them" {
  wedding = parse("ceremony: A\nman: Thakur\nhonorific: Baby\nfamily size: 2-3\nspelling: Road, Rd")
  expect wedding.honorifics.get("smt") == :woman and wedding.honorifics.get("thakur") == :man
  expect wedding.honorifics.get("baby") == :anyone
  expect wedding.family_size == Range { low: 2, high: 3 }
  expect wedding.spellings.apply(words.keys("Rd.")) == ["road"]
}

test "every mistake in the wedding file is reported" {
  text = """
    ceremony: Wedding, Shaadi
    ceremony: shaadi
    ceremony: All
    spelling: Lakshmi, Laxmi
    spelling: Luxmi, Laxmi
    spelling: Road,
    man: Rai Bahadur
    family size: 4-1
    colour: red
    Sangeet
    """
  messages: List<Text> = [
    `line 2: "shaadi" is already the name of another ceremony`,
    `line 3: a ceremony can't be named "all"`,
    `line 5: "Laxmi" is on an earlier line too, so make the two lines one`,
    `line 6: a word is missing`,
    `line 7: put a comma between the words of "Rai Bahadur"`,
    `line 8: expected a number or a range, such as 1-4`,
    `line 9: "colour" isn't a label that this file can have`,
    `line 10: expected a label and a colon, as in "ceremony: Sangeet"`,
  ]
  expect parse(text) fails Problems { messages: found } and found == messages
}

test "a ceremony can't be given twice" {
  expect parse("ceremony: Wedding\nceremony: Wedding") fails Problems { messages }
    and messages == [`line 2: "Wedding" is already the name of another ceremony`]
}

expect parse("") fails Problems { .. }
