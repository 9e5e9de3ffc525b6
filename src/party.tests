import ./problems { Mistake }

fn read(text: Str) -> Party {
  parse(text, wedding.parse("ceremony: Wedding\nspelling: Lakshmi, Laxmi"))
}

// Shows each person as "wording=role:name".
fn people(text: Str) -> List<Text> {
  read(text).people.map(person => {
    role = match person.role {
      :named => ""
      :partner => "partner:"
      :companion(word) => "{word}:"
    }

    "{person.text}={role}{person.name.join(" ")}"
  })
}

test "honorifics stay in the wording, and out of the name" {
  expect people("Dr.(Mrs.) Laxmi Rao, IAS and Anil Rao garu")
    == ["Dr.(Mrs.) Laxmi Rao, IAS=lakshmi rao", "Anil Rao garu=anil rao"]
  expect read("Dr.(Mrs.) Laxmi Rao").people[0].bearer == :woman
  expect people("श्री राजेश शर्मा जी एवं श्रीमती सुनीता शर्मा")
    == ["श्री राजेश शर्मा जी=राजेश शर्मा", "श्रीमती सुनीता शर्मा=सुनीता शर्मा"]
}

test "letters after a name belong to it" {
  letters = each(", I.A.S.", " I.A.S.", ", Ph.D.", ", Ph. D., I.A.S. (Retd.)", " (I.P.S.)")
  expect people("Dr. Anil Rao{letters}") == ["Dr. Anil Rao{letters}=anil rao"]
  expect people("Dr. Anil Rao{letters} sah parivar") == ["Dr. Anil Rao{letters}=anil rao"]
}

test "initials before a name stay initials" {
  expect people("Anil Rao, I.P.S. Bedi") == ["Anil Rao=anil rao", "I.P.S. Bedi=i p s bedi"]

  // These two aren't a "Madam" and a "Babu".
  expect people("Mr. Rao, M. Adam") == ["Mr. Rao=rao", "M. Adam=m adam"]
  expect people("Mr. John B. Abu") == ["Mr. John B. Abu=john b abu"]
}

test "\"Jr.\" and \"Sr.\" are part of a name, but aren't its surname" {
  comma = each(",", "")
  expect people("Anil Rao{comma} Sr. & Anil Rao{comma} Jr., Ph.D.")
    == ["Anil Rao{comma} Sr.=anil rao sr", "Anil Rao{comma} Jr., Ph.D.=anil rao jr"]
  expect people("Sita & Anil Rao{comma} Jr.")[0] == "Sita=sita rao"
  expect people("Anil Rao, Sr. Mary").size == 2
}

test "a word that's an honorific can still be a surname" {
  expect people("Smt. Meena Kumari") == ["Smt. Meena Kumari=meena kumari"]
  expect people("Mr. Babu") == ["Mr. Babu=babu"]
}

test "a couple under one name is two people" {
  expect people("Mr. & Mrs. Anil Rao")
    == ["Mr. Anil Rao=anil rao", "Mrs. Anil Rao=partner:anil rao"]
  expect people("Smt. & Shri Anil Rao")
    == ["Smt. Anil Rao=partner:anil rao", "Shri Anil Rao=anil rao"]
  expect people("Anil Rao & Mrs.") == ["Anil Rao=anil rao", "Mrs.=partner:anil rao"]
  expect read("Dr. and Mrs. Anil Rao").people[0].bearer == :man
}

test "a given name takes the next person's surname" {
  expect people("Raj, Ravi & Sita Rao") == ["Raj=raj rao", "Ravi=ravi rao", "Sita Rao=sita rao"]
  expect people("Mr. Patel & Sita Rao") == ["Mr. Patel=patel", "Sita Rao=sita rao"]
}

test "a wife or a \"+1\" is one person, who goes by the name before them" {
  expect people("Anil Rao with his wife") == ["Anil Rao=anil rao", "his wife=wife:anil rao"]
  expect people(each("Anil Rao +1", "Anil Rao plus one"))[1].ends_with("=guest:anil rao")
  expect people("Anil Rao and son Ravi") == ["Anil Rao=anil rao", "son Ravi=ravi"]
}

test "a card speaks of a daughter-in-law with her hyphens" {
  expect read("Anil Rao and his Daughter-in-law").people[1].display_name() == "the daughter-in-law"
}

test "a family phrase after a name adds a family of unknown size" {
  text = each(" and family", " & Fly.", " sah parivar", " (with family)", " (family)", " सपरिवार")
  party = read("Shri Anil Rao{text}")
  expect party.people.size == 1 and wording_of(party.people) == "Shri Anil Rao"
  expect party.family == FamilyPhrase { text, size: none }
}

test "a number after a name gives the family's size" {
  expect read("Anil Rao (+3)").family == FamilyPhrase { text: " (+3)", size: 3 }
  expect read("Anil Rao, 2 kids & 2 parents").family?.size == 4
  expect read("Anil Rao, 2 kids & parents").family is some(family) and family.size is none
}

test "a row may be a family with nobody named" {
  text =
    each("The Sharma Family", "Sharma parivar", "Sharma Fly. Pune", "Family of Late Shri Anil Rao")
  expect read(text) == Party { family: FamilyPhrase { text: " & {text}", size: none } }
}

test "a word for several people only introduces the names that follow it" {
  text = each(
    "Mr. Anil Rao with sons Ravi and Raj",
    "Mr. Anil Rao and his two sons: Ravi & Raj",
    "Mr. Anil Rao & both his sons - Ravi, Raj",
    "Mr. Anil Rao (with sons Ravi and Raj)",
    "Mr. Anil Rao with twin sons Ravi and Raj",
    "Mr. Anil Rao with grown up sons Ravi and Raj",
    "Mr. Anil Rao (children Ravi, Raj)",
    "Mr. Anil Rao aur sons Ravi aur Raj",
    "Mr. Anil Rao with family friends Ravi and Raj",
    "Mr. Anil Rao with sons Ravi friends Raj",
  )
  expect people(text) == ["Mr. Anil Rao=anil rao", "Ravi=ravi", "Raj=raj"]
  expect read(text).family is none
}

test "those who are introduced can be a couple, but aren't half of the one before" {
  expect people("Ravi Rao with parents Mr. & Mrs. Anil Rao")
    == ["Ravi Rao=ravi rao", "Mr. Anil Rao=anil rao", "Mrs. Anil Rao=partner:anil rao"]
  expect people("Anil Rao & Mrs. with kids Ravi")
    == ["Anil Rao=anil rao", "Mrs.=partner:anil rao", "Ravi=ravi"]
  expect read("Mr. & Mrs. Rao with friends Anil Shah").people.size == 3
}

test "a guest before a word for several people is a guest, even after \"his\" or \"the\"" {
  guest = each(
    "his wife Smt. Sita Rao",
    "his niece Priya Shah",
    "his niece priya",
    "elder son Om",
    "the Hon'ble Justice Om Shah",
  )
  expect read("Anil Rao and {guest} - children Ravi, Raj").people.map(person => person.text)
    == ["Anil Rao", guest, "Ravi", "Raj"]
  party = read("Anil Rao and {guest} sah parivar")
  expect wording_of(party.people) == "Anil Rao and {guest}" and party.family?.text == " sah parivar"
}

test "a companion, or a titled guest who opens the row, is a guest before a word for several people" {
  expect people("Anil Rao and his wife - children Ravi")[1] == "his wife=wife:anil rao"
  expect wording_of(read("The Hon'ble Om Shah sah parivar").people) == "The Hon'ble Om Shah"
}

test "a description before a word for several people is refused if it could be a name" {
  text = each("his neighbour Priya Shah - children", "Lovely Singh sah parivar", "the ji family")
  expect read("Anil Rao and {text} Ravi") fails Mistake { message } and message.contains("a guest")
  expect read("Anil Rao and his college friends Ravi and Raj").people.size == 3
}

test "a family stays if the names don't follow it directly" {
  (lead, name) = each(
    ("and family,", "Mr. Ravi"),
    ("and family /", "Ravi"),
    ("(with family)", "Ravi"),
    ("& kids incl.", "Ravi"),
  )
  party = read("Anil Rao {lead} {name}")
  expect party.people.map(person => person.text) == ["Anil Rao", name]
  expect party.family is some(family) and family.size is none
}

test "not every word after a family is a name" {
  text = each(
    " & Family of Late Shri Raj Rao",
    " & Family of (Late) Col. (Retd.) Raj Rao",
    " and friends from Pune",
    " and family, c/o Om Das",
    " and family friends",
    " and kids too",
    " and family please",
    " and family Sir",
    " and family (all members)",
    " and family (if possible)",
    " parivar sahit",
  )
  party = read("Shri Anil Rao{text}")
  expect wording_of(party.people) == "Shri Anil Rao"
    and party.family == FamilyPhrase { text, size: none }
}

test "names in brackets after a word for several people are refused" {
  text = each(
    "Anil Rao and family (Ravi)",
    "Anil Rao with sons [Ravi and Raj]",
    "Anil Rao and 2 kids (Ravi, Raj)",
    "Anil Rao sah parivar (with wife and son Ravi)",
    "Anil Rao and family, (Mr. & Mrs. Ravi Rao)",
    "The Rao family (Ravi, Raj)",
    "Family of Late Shri Anil Rao (Ravi, Raj)",
  )
  expect read(text) fails Mistake { message } and message.contains("in brackets")
}

test "brackets that are part of a name, or hold a number, aren't refused" {
  expect read("Anil Rao with sons (Dr.) Ravi (Bunty) and Raj").people[1].text
    == "(Dr.) Ravi (Bunty)"
  expect read("Anil Rao and family & Dr. (Mrs.) Sita Rao (+2)").people.size == 2
}

test "wording that can't be understood is refused" {
  text = each(
    "",
    " & ",
    "and family",
    "Mr. & Mrs.",
    "+2",
    "Anil Rao (4)",
    "Anil Rao +0",
    "Anil Rao and 2 families",
    "Anil Rao and one family",
    "Mr/Mrs Rao",
    "Late Shri Anil Rao & Smt. Sita Rao",
    "Mr. & Mrs. Anil and Sita Rao",
  )
  expect read(text) fails Mistake { .. }
}

table Token | text: Str {
  man       | "Mr."
  woman     | "Mrs."
  doctor    | "Dr."
  suffix    | "ji"
  given     | "Anil"
  surname   | "Rao"
  sign      | "&"
  comma     | ","
  bracket   | "("
  number    | "+2"
  family    | "family"
  wife      | "wife"
  filler    | "the"
}

test "no honorific or name is dropped from the wording" (tokens: List<Token>) {
  text = tokens.map(token => token.text).join(" ")
  party = read_row(text, wedding.parse("ceremony: Wedding")) catch Mistake(_) { return }
  family = party.phrases.map(phrase => phrase.text).join("")

  // A word that introduces someone is in their joiner, and the first person's isn't printed.
  opening = party.people.first()?.joiner else ""
  expect words.keys("{opening}{wording_of(party.people)}{family}").sorted()
    == words.keys(text).sorted()
  once = one_family(party.phrases)?.text else ""
  apart = words.keys(party.people.map(person => "{person.joiner}{person.text}").join(" ") + once)

  // A joiner isn't always printed, so it mustn't hold an honorific or anyone's name.
  expect party.people.all(person => words.keys(person.joiner).all(key => key is "the" | "family"))

  // A repeated phrase takes its "the" with it, and its number is added up, as wording.tests checks.
  for key in words.keys(text) {
    is_repeated = party.phrases.size > 1 and key is "the" | "2" and words.keys(family).has(key)
    expect apart.has(key) or is_repeated
  }
}

test "any text is read or refused" (text: Text) {
  _ = read(text) catch Mistake(_) { return }
}

test "a cell of thousands of words doesn't take minutes" {
  expect read("%9A".repeat(2000)) fails Mistake { .. }
}

test "two people with nothing that joins them are refused, and not taken for one" {
  text = each(
    "Mr. Anil Rao / Mrs. Sita Rao",
    "Anil Rao / Sita Rao",
    "Mr. Anil Mrs. Sita Rao",
    "Anil Rao (wife Sita)",
    "Anil Rao - son Ravi sah parivar",
  )
  expect read(text) fails Mistake { message } and message.contains("put & between them")
}

test "a guest after \"तथा\", \"व\" or another relative's title is a guest" {
  text = each("श्री अनिल राव तथा श्रीमती सीता राव", "श्री व सौ. अनिल राव", "Rao Uncle, Aunty")
  expect read(text).people.size == 2
}

// The ways to write one guest. `has_title` is set if its first word shows that a guest starts here.
table Guest | text: Str                           | has_title: Bool {
  plain     | "Om Shah"                           | false
  middle    | "Raj Kumari Amrit Kaur"             | false
  described | "his neighbour Mr. Om Shah"         | false
  son_of    | "Ravi Rao s/o Shri Anil Rao"        | false
  in_words  | "Ravi Rao son of Shri Anil Rao"     | false
  noted     | "Om Shah (friend from Pune)"        | false
  owned     | "Om Shah's son Ravi"                | false
  mister    | "Mr. Anil"                          | true
  doctor    | "Dr./Prof. (Mrs.) Sita Rao, I.A.S." | true
  telugu    | "Shri Venkata Sri Rama Rao"         | true
  hindi     | "श्रीमती सीता राव"                   | true
  marathi   | "श्री व. पु. काळे"                     | false
  wife      | "wife Sita"                         | true
}

test "one guest is one guest, however they're written" {
  expect read(each(Guest.all).text).people.size == 1
}

test "a second guest who can be told from the first is counted, or the row is refused" {
  first = each("Anil Rao", "Mr. Rao", "Dr. Anil Rao ji", "Sunita Kumari Singh")
  second = each(Guest.all)
  between = each(" ", ". ", ": ", " - ", " (", "/", " / ", " | ", " n ", " & ", " तथा ", " व ")
  if not second.has_title and between.trim() is "" | "." | ":" | "-" | "(" | "n" { return }
  party = read("{first}{between}{second.text}") catch Mistake(_) { return }
  expect party.people.size == 2
}

test "words that may be no guest are refused, and not counted as one" {
  text = each(
    "Anil Rao and his wife, Sita",
    "Anil Rao and 2 kids, Ravi and Raj",
    "The Rao family, Pune",
    "Smt. Sita Rao & the late Shri Anil Rao",
    "Shri Anil Rao (Late) & Smt. Sita Rao",
    "Dr. Anil Rao, M.D.",
    "Anil Rao, CA",
    "Anil Rao, Sita Rao, etc.",
    "Anil Rao (no kids)",
  )
  expect read(text) fails Mistake { .. }
}

test "whose wife or son a guest is doesn't add a guest" {
  text = each("Smt. Sita Rao, W/o Late Shri Anil Rao", "Ravi Rao, son of Anil Rao")
  expect read(text).people.map(person => person.text) == [text]
}

// What can follow a guest's name, and how many it adds. Those that are `is_clear` have to be read.
table Sequel | text: Str                      | adds: Int | is_clear: Bool {
  son_of     | ", s/o Late Shri Om Rao"       | 0         | true
  care_of    | ", C/o Om Das"                 | 0         | true
  known      | ", I.A.S."                     | 0         | true
  advocate   | ", Advocate"                   | 0         | true
  unknown    | ", Architect"                  | 1         | true
  degree     | ", MBBS"                       | 0         | false
  dotted     | ", B.E."                       | 0         | false
  trade      | ", Adv."                       | 0         | false
  more       | " etc."                        | 0         | true
  and_more   | ", etc."                       | 0         | false
  late       | " & our beloved late Om Rao"   | 0         | false
  late_after | " & Om Rao (late)"             | 0         | false
  alone      | " without family"              | 0         | false
  wife       | " and wife, Smt. Sita Rao"     | 1         | false
  son        | " with 1 son, Ravi"            | 1         | false
  sons       | " with two sons, Ravi and Raj" | 2         | false
  surname    | " & Om Late"                   | 1         | true
  initials   | ", A.K. Rao"                   | 1         | true
  man        | " and wife, Mr. Om Das"        | 2         | true
  listed     | " and wife, son Ravi"          | 2         | true
  couple     | ", Col. & Mrs. Om Das"         | 2         | true
}

test "a row that's read has no more people than it invites" (drawn: List<Sequel>) {
  sequels = drawn.first_items(3)
  text = sequels.map(sequel => "; Anil Rao{sequel.text}").join("")
  party = read("Vijay Shah{text}") catch Mistake(_) {
    expect not sequels.all(sequel => sequel.is_clear)
    return
  }

  expect party.family is none
  expect party.people.size == 1 + sequels.sum(sequel => 1 + sequel.adds)
}

// Rows that end with a word for several people, in each of the ways that one is read.
const ending_in_several: List<Text> = [
  "Anil Rao and 2 kids",
  "Anil Rao with sons",
  "Anil Rao and his elder brothers",
  "Anil Rao (with family)",
  "Anil Rao sah parivar",
  "अनिल राव सपरिवार",
  "Anil Rao and his wife sah parivar",
  "Anil Rao and friends from Pune",
  "The Rao family",
  "Family of Late Shri Anil Rao",
]

// What can come next, and how many guests it adds, or none if nobody can tell.
table Next | text: Str              | adds: Int? {
  given    | ", Ravi and Raj"       | none
  town     | ", Pune"               | none
  doctor   | ", Dr. Om Das"         | none
  child    | ", Master Ravi"        | none
  family   | ", Om Das sah parivar" | none
  man      | ", Shri Om Das"        | 1
  woman    | ", Dr. (Mrs.) Das"     | 1
  couple   | ", Mr. & Mrs. Om Das"  | 2
  relative | ", cousin Ravi"        | 1
  sign     | " & Ravi, Raj"         | 2
  word     | ", and Ravi"           | 1
  others   | ", Das family"         | 0
}

test "after any word for several people, a comma and a name need a man's or a woman's title" {
  (several, next) = (each(ending_in_several), each(Next.all))
  if next.adds is some(adds) {
    expect read("{several}{next.text}").people.size == read(several).people.size + adds
  } else {
    expect read("{several}{next.text}") fails Mistake { message } and message.contains("the comma")
  }
}

test "a bare number is no word for several people, so a name can follow its comma" {
  expect read("Anil Rao {each("+2", "plus two")}, Ravi").people.size == 2
}

test "\"including\" leads to a name after a family, but not after a number" {
  expect read("Anil Rao and kids including Ravi").people.size == 2
  expect read("Anil Rao and two kids including Ravi") fails Mistake { .. }
}

test "a phrase that means \"with family\" invites the same people as \"and family\"" {
  phrase = each(
    "sah parivar",
    "Sah-Parivar",
    "SAPARIVAR",
    "sapariwar",
    "(sahkutumb)",
    "sah kutumb",
    "sahkutumb sahparivar",
    "सपरिवार",
    "सह परिवार",
    "सहकुटुंब",
    "सहकुटुंब सहपरिवार",
  )
  guests = each("Raj", "राज", "D'Souza", "Raj Rao", "Om Das, Raj", "Om & Sita", "Om Das & Mrs.")
  rest = each("", " from Pune", " & Vijay Shah", " including Ravi", " - Ravi and Karan")
  (text, usual) = ("{guests} {phrase}{rest}", "{guests} and family{rest}")

  if rest.starts_with(" -") {
    // A bracket keeps the family apart from the names after it.
    if not phrase.starts_with("(") { expect read(each(text, usual)) fails Mistake { .. } }
    return
  }

  expect people(text) == people(usual)
  expect (read(text).family is none) == (read(usual).family is none)
}

test "one word before \"parivar\" is the family's name, and \"all\" or \"also\" is never a guest" {
  family = each(
    "Sharma parivar",
    "शर्मा परिवार",
    "Sharma family saparivar",
    "all saparivar",
    "also saparivar",
  )
  expect people("Om Das, {family}") == ["Om Das=om das"]
}

// Rows that end with a guest.
table Remarked | text: Str {
  full         | "Priya Shah"
  given        | "Priya"
  titled       | "Dr. Priya Shah"
  lettered     | "Priya Shah, IAS"
  couple       | "Mr. & Mrs. Om Shah"
  sharing      | "Rahul & Priya Shah"
  described    | "Anil Rao and his neighbour Priya Shah"
  introduced   | "Anil Rao with sons Ravi and Raj"
}

table Around | opening: Str | closing: Str {
  round      | " ("         | ")"
  tight      | "("          | ")"
  square     | " ["         | "]"
  hyphen     | " - "        | ""
  dash       | "—"          | ""
}

table InRemark | text: Str {
  family       | "family"
  several      | "cousins"
  owner        | "sister's"
  owners       | "parents'"
  one          | "friend"
  unknown      | "teacher"
  name         | "Ravi"
  title        | "Dr."
  filler       | "her"
  qualifier    | "elder"
  from         | "from"
  of           | "of"
  with_all     | "sah parivar"
  joiner       | "with"
}

test "no remark takes away a guest who is named before it" (
  guests: Remarked,
  around: Around,
  drawn: (InRemark, List<InRemark>),
) {
  remark = ([drawn.0] + drawn.1.first_items(3)).map(word => word.text).join(" ")
  party = read("{guests.text}{around.opening}{remark}{around.closing}") catch Mistake(_) { return }
  for at, guest in read(guests.text).people {
    // After a comma, "IAS (teacher)" is one more guest, as any unknown word there is.
    expect party.people.get(at) is some(person)
      and person.text.starts_with(guest.text.trim_suffix(", IAS"))
  }
}

// Whom a row invites, whatever else it says of them.
fn invited(text: Str) -> (List<List<Text>>, Bool) {
  party = read(text)
  (party.people.map(person => person.own_words), party.family is not none)
}

table Whose | text: Str {
  father    | "father's"
  sister    | "sister's"
  son       | "elder son’s"
  friend    | "Anil's friend's"
  in_law    | "in-law's"
  parents   | "parents'"
  capitals  | "COUSIN'S"
}

test "a remark can still add a family, or lead to names" {
  text =
    each(" (with sister's family)", " (sister's family)", " and brother's wife", " - sons' kids")
  expect invited("Priya Shah{text}") == ([["priya", "shah"]], true)
  expect invited("Priya (friends from Pune)") == ([["priya"]], true)
  expect invited("Om Das and family - son's class teacher") == ([["om", "das"]], true)
  expect invited("Priya (children Ravi and Raj)") == ([["priya"], ["ravi"], ["raj"]], false)
  expect read("Om Das and his neighbour priya (children Ravi)").people.size == 3
}

test "a remark about whose friend a guest is changes nobody's invitation" (
  guests: Remarked,
  around: Around,
  whose: Whose,
) {
  what = each("friend", "class teacher", "side", "friend from Pune", "friend's mother")
  rest = each("", " and family", " sah parivar", "; Mr. Das")

  // Even with no remark, "his neighbour Priya Shah sah parivar" is a family's name.
  if guests is :described and rest == " sah parivar" { return }
  remark = "{around.opening}{whose.text} {what}{around.closing}"
  expect invited("{guests.text}{remark}{rest}") == invited("{guests.text}{rest}")
}

const words_for_family: List<Text> = [
  "family", "Fly.", "Parivar", "pariwar", "sah parivar", "saparivar", "sahkutumb", "परिवार",
  "सपरिवार",
]

test "after a guest, \"family\" and a word that may only describe them are refused" (
  guests: Remarked,
  around: Around,
) {
  phrase = "{each(words_for_family)}{each(" ", " - ", ": ")}"
  next = each("friend", "friend's son", "friend of Om", "doctor", "Jaipur", "Ravi and Raj", "पुणे")
  if phrase.ends_with(" - ") and next == "friend's son" { return }  // That's a remark of its own.
  for text in [
    "{guests.text} and {phrase}{next}",
    "{guests.text}{around.opening}{phrase}{next}{around.closing}",
  ] {
    expect read(text) fails Mistake { .. }
  }
}

test "\"family\" with only an honorific is refused in a remark" {
  expect read(
    "Anil Rao {each("(family pandit)", "- family Advocate", "(family Dr.) & Om Das")}"
  ) fails Mistake { .. }
  expect read("Anil Rao (family Dr. Om Das)").people.size == 2
}

test "a known word after \"family\" leaves it a family, and so does any if no guest comes before" {
  phrase = each(words_for_family)
  known = each("from Pune", "friends", "too", "c/o Om Das", "- sister's friends", "& kids")
  expect invited("Anil Rao and {phrase} {known}") == ([["anil", "rao"]], true)
  opening = each("Sharma family", "The Anil Rao family", "Sharma parivar", "Family", "The family")
  expect invited("{opening} {each("Pune", "friend")}") == ([], true)
}

// The ways to list some people who belong together, and the name that each of them has.
table Group | text: Str                         | names: Str {
  one       | "Om Shah"                         | "om shah"
  sharing   | "Anil & Sita Rao"                 | "anil rao,sita rao"
  three     | "Raj, Ravi and Mr. Amit Das"      | "raj das,ravi das,amit das"
  sign      | "Vijay Jain & Gita"               | "vijay jain,gita"
  word      | "Dr. Mohan Pai, and Rita"         | "mohan pai,rita"
  hindi     | "अनिल राव एवं सीता"                | "अनिल राव,सीता"
  sons      | "Ajay Sen and sons Dev & Ved Sen" | "ajay sen,dev sen,ved sen"
  kumari    | "Rahul & Priya Kumari"            | "rahul,priya kumari"
  kaur      | "Gurdeep, Simran KAUR"            | "gurdeep,simran kaur"
  devi      | "Ramu and Smt. Kamla Devi ji"     | "ramu,kamla devi"
  begum     | "Salim & Noor Begum"              | "salim,noor begum"
  bai       | "Ganesh, Kishan & Tara Bai"       | "ganesh,kishan,tara bai"
  in_hindi  | "राहुल और प्रिया कुमारी"             | "राहुल,प्रिया कुमारी"
  middle    | "Arun & Meena Kumari Singh"       | "arun singh,meena kumari singh"
}

test "every guest has their own surname or none, whoever else is in the row" (drawn: List<Group>) {
  groups = [Group.one] + drawn.first_items(4).list()
  party = read(groups.map(group => "{group.text}").join(each(", ", "; ")))
  expect party.people.map(person => person.name.join(" ")).join(",")
    == groups.map(group => "{group.names}").join(",")
}

test "a woman's last name isn't lent in a supplied spelling either" {
  known = wedding.parse("ceremony: Wedding\nspelling: {each("Kour, Kaur", "Kaur, Kour")}")
  expect parse("Gurdeep & Simran {each("Kaur", "Kour")}", known).people[0].name == ["gurdeep"]
}

test "a row's names without its \"+1\" are all there" (guests: Remarked, drawn: List<Sequel>) {
  sequels = drawn.filter(sequel => sequel.is_clear).first_items(3).list()
  one = each(" +1", " plus one", " (+1)")
  party = read("{guests.text}{one}" + sequels.map(sequel => "; Om Das{sequel.text}{one}").join(""))
  names = party.people.filter(person => not person.is_plus_one())
  expect wording_of(names) == wording_of(party.people).replace(one, "")
}
