fn read(text: Str) -> Party {
  parse(text, wedding.parse("ceremony: Wedding\nspelling: Lakshmi, Laxmi"))
}

// Shows each person as "wording=role:name".
fn people(text: Str) -> List<Text> {
  read(text).people.map(person => {
    role = match person.role {
      :named => ""
      :partner => "partner:"
      :companion(word) => "{word}:"
    }

    "{person.text}={role}{person.name.join(" ")}"
  })
}

test "honorifics stay in the wording, and out of the name" {
  expect people("Dr.(Mrs.) Laxmi Rao, IAS and Anil Rao garu")
    == ["Dr.(Mrs.) Laxmi Rao, IAS=lakshmi rao", "Anil Rao garu=anil rao"]
  expect read("Dr.(Mrs.) Laxmi Rao").people[0].bearer == :woman
  expect people("श्री राजेश शर्मा जी एवं श्रीमती सुनीता शर्मा")
    == ["श्री राजेश शर्मा जी=राजेश शर्मा", "श्रीमती सुनीता शर्मा=सुनीता शर्मा"]
}

test "a word that's an honorific can still be a surname" {
  expect people("Smt. Meena Kumari") == ["Smt. Meena Kumari=meena kumari"]
  expect people("Mr. Babu") == ["Mr. Babu=babu"]
}

test "a couple under one name is two people" {
  expect people("Mr. & Mrs. Anil Rao")
    == ["Mr. Anil Rao=anil rao", "Mrs. Anil Rao=partner:anil rao"]
  expect people("Smt. & Shri Anil Rao")
    == ["Smt. Anil Rao=partner:anil rao", "Shri Anil Rao=anil rao"]
  expect people("Anil Rao & Mrs.") == ["Anil Rao=anil rao", "Mrs.=partner:anil rao"]
  expect read("Dr. and Mrs. Anil Rao").people[0].bearer == :man
}

test "a given name takes the next person's surname" {
  expect people("Raj, Ravi & Sita Rao") == ["Raj=raj rao", "Ravi=ravi rao", "Sita Rao=sita rao"]
  expect people("Mr. Patel & Sita Rao") == ["Mr. Patel=patel", "Sita Rao=sita rao"]
}

test "one person who isn't named" {
  expect people("Anil Rao with his wife") == ["Anil Rao=anil rao", "his wife=wife:anil rao"]
  expect people(each("Anil Rao +1", "Anil Rao plus one"))[1].ends_with("=guest:anil rao")
  expect people("Anil Rao and son Ravi") == ["Anil Rao=anil rao", "son Ravi=ravi"]
}

test "a family after a name" {
  text = each(" and family", " & Fly.", " sah parivar", " (with family)", " (family)", " सपरिवार")
  party = read("Shri Anil Rao{text}")
  expect party.people.size == 1 and party.people_text == "Shri Anil Rao"
  expect party.family == Family { text, size: none }
}

test "a family of a stated size" {
  expect read("Anil Rao (+3)").family == Family { text: " (+3)", size: 3 }
  expect read("Anil Rao, 2 kids & 2 parents").family?.size == 4
  expect read("Anil Rao, 2 kids & parents").family is some(family) and family.size is none
}

test "a family with nobody named" {
  text = each("The Sharma Family", "Sharma parivar", "Family of Late Shri Anil Rao")
  expect read(text) == Party { family: Family { text: " & {text}", size: none } }
}

test "wording that can't be understood is refused" {
  text = each(
    "",
    " & ",
    "and family",
    "Mr. & Mrs.",
    "+2",
    "Anil Rao (4)",
    "Anil Rao +0",
    "Mr/Mrs Rao",
    "Late Shri Anil Rao & Smt. Sita Rao",
    "Mr. & Mrs. Anil and Sita Rao",
  )
  expect read(text) fails Mistake { .. }
}

table Token | text: Str {
  man       | "Mr."
  woman     | "Mrs."
  doctor    | "Dr."
  suffix    | "ji"
  given     | "Anil"
  surname   | "Rao"
  sign      | "&"
  comma     | ","
  bracket   | "("
  number    | "+2"
  family    | "family"
  wife      | "wife"
  filler    | "the"
}

test "no honorific or name is dropped from the wording" (tokens: List<Token>) {
  text = tokens.map(token => token.text).join(" ")
  party = read_row(text, wedding.parse("ceremony: Wedding")) catch Mistake(_) { return }
  family = party.phrases.map(phrase => phrase.text).join("")
  expect words.keys("{party.people_text}{family}").sorted() == words.keys(text).sorted()
  once = one_family(party.phrases)?.text else ""
  apart = words.keys(party.people.map(person => person.text).join(" ") + once)

  // Repeated numbers are added up, which wording.tests checks.
  expect words.keys(text).all(key => apart.has(key) or (key == "2" and family.count("2") > 1))
}

test "any text is read or refused" (text: Text) {
  _ = read(text) catch Mistake(_) { return }
}
