import sim
import ./helpers { Job, elsewhere, planned, row }
import ./lists { Side }
import ./problems { Problems }
import ./report
import ./words

table Scrap | text: Str {
  name      | "Mr. Anil Rao"
  given     | "Ravi"
  partner   | "& Mrs."
  suffix    | ", IAS"
  sign      | "&"
  word      | "with"
  opening   | "("
  closing   | ")"
  family    | "and family"
  sons      | "with sons"
  parivar   | "sah parivar"
  number    | "+2"
  kids      | "and 2 kids"
  wife      | "and wife"
}

test "any row that has its household to itself is printed word for word" (scraps: List<Scrap>) {
  text = each("Shri Raj Rao", "The Rao family")
    + scraps.first_items(6).map(scrap => " {scrap.text}").join("")
  made = planned(row(text), "") catch Problems(_) { return }
  expect made.envelopes.map(envelope => envelope.wording) == [text]
}

test "any preferred row that has everyone on its envelope is printed word for word" (
  scraps: List<Scrap>,
) {
  text = "Shri Raj Rao" + scraps.first_items(6).map(scrap => " {scrap.text}").join("")
  _ = planned(row(text), "") catch Problems(_) { return }

  // The scraps may run on into the name, and then the other row is about someone else.
  made = planned(row("Dr. Raj Rao"), row(text), preferred: :second)
  expect made.envelopes.last()?.wording == text
}

table Following | text: Str            | word: Str | size: Int {
  nobody        | ""                   | ""        | 0
  family        | " and family"        | "family"  | 0
  with_family   | " with their family" | "family"  | 0
  parivar       | " sah parivar"       | "parivar" | 0
  two           | " +2"                | ""        | 2
  four          | " +4"                | ""        | 4
  kids          | " and 2 kids"        | "kids"    | 2
}

test "an envelope from two rows has the names, and then each family phrase once" (
  drawn: [Following; 3],
) {
  first = "Anil Das{drawn[0].text} & Ravi Das{drawn[1].text} & Raj Das{drawn[2].text}"
  text = planned(row(first), row("Dr. Ravi Das")).envelopes[0].wording
  keys = words.keys(text.strip_prefix("Anil Das, Dr. Ravi Das & Raj Das") else panic("{text}"))
  for word in ["family", "parivar"] {
    expect keys.count(key => key == word) == min(drawn.count(one => one.word == word), 1)
  }

  expect keys.count(key => key == "kids") <= 1 and text.count("+2") <= 1 and text.count("+4") <= 1

  // Saying a number only once mustn't leave anyone out.
  expect keys.sum(key => key.to_int() else 0) == drawn.sum(one => one.size)
}

// Some of these can be a part of the name too.
table Title | before: Str | after: Str {
  sri       | "Sri "      | ""
  doctor    | "Dr. "      | ""
  sir       | "Sir "      | ""
  ji        | ""          | " ji"
  sir_after | ""          | " Sir"
  letters   | ""          | ", IAS"
}

fn with_titles(drawn: [Title]) -> Text {
  titles = drawn.first_items(3)
  "{titles.map(title => title.before).join("")}Ravi Rao{titles.map(title => title.after).join("")}"
}

test "a guest's wording is only given up unasked for one that has all of its honorifics" (
  first: List<Title>,
  second: List<Title>,
) {
  written = [with_titles(first), with_titles(second)]
  rows = (row("Anil Shah & {written[0]}"), row("{written[1]} & Om Das"))
  draft = planned(rows.0, rows.1)
  answers: List<List<Str>> = if draft.is_ready() { [[]] } else { [["1"], ["2"]] }
  printed = answers.map(answer => planned(rows.0, rows.1, answer).envelopes[0].wording)
  expect printed.all(text => written.any(name => text.contains(name)))
  for keys in written.map(name => words.keys(name)) {
    expect printed.any(text => keys.all(key => times(words.keys(text), key) >= times(keys, key)))
  }
}

fn times(keys: [Text], key: Text) -> Int { keys.count(other => other == key) }

// `words` has one for each place in a row, so that no word can stand in for another. The kinds
// that aren't `is_kept` only join or introduce people, and may be left out.
table Kind  | words: Str                                     | is_kept: Bool {
  man       | "Mr. Shri Thiru Sardar Janab Shriman Sh. Sree" | true
  woman     | "Mrs. Smt. Ms. Miss Sau. Tmt. Selvi Lady"      | true
  title     | "Dr. Prof. Adv. Er. Pt. Rev. Col. Capt."       | true
  suffix    | "ji garu Saheb IAS IPS PhD Mama Kaka"          | true
  name      | "Anil Rao Sita Jain Om Das Gita Sen"           | true
  companion | "wife son daughter mother father brother sister husband" | true
  family    | "family sons parivar kids children parents relatives friends" | false
  filler    | "the his her their the his her their"          | false
  qualifier | "two elder twin dear two elder twin dear"      | false
  joiner    | "& , and with & , and with"                    | false
  sign      | "( - +2 ) : including ( +1"                    | false
}

test "no honorific or name is dropped from an envelope that's made from two rows" (
  drawn: List<Kind>,
) {
  kinds = drawn.first_items(8)
  written =
    List.filled_by(kinds.size, at => "{kinds[at].words.split(' ').get(at) else panic("8 words")}")

  // The other row has more to say of the first guest, so neither can be printed as it is.
  other = each("Justice Vijay Shah", "Justice Vijay Shah & Major Uday Nair")
  made = planned(row("Vijay Shah & {written.join(" ")}"), row(other)) catch Problems(found) {
    expect found.messages[0].starts_with("row 2: ")
    return
  }

  [envelope] = made.envelopes else panic("the rows share a guest")
  printed = words.keys(envelope.wording)
  expect words.keys(other).all(key => printed.has(key))
  for at, kind in kinds {
    if kind.is_kept { expect printed.has(words.keys(written[at])[0]) }
  }
}

test "a wife stays with her own husband on an envelope that's made from two rows" {
  (first, second, printed) = each(
    ("Anil Rao & Mr. Ravi Rao", "Anil Rao and wife", "Anil Rao and wife & Mr. Ravi Rao"),
    ("Anil Rao & Om Das", "Anil Rao and wife Sita", "Anil Rao, wife Sita & Om Das"),
    ("Mr. Om Das & Mr. Anil Rao", "Anil Rao & Mrs.", "Mr. Om Das & Mr. Anil Rao & Mrs."),
    ("Mr. & Mrs. Anil Rao", "Anil Rao and son", "Mr. & Mrs. Anil Rao and son"),
  )
  expect planned(row(first), row(second)).envelopes[0].wording == printed
}

test "a guest keeps the surname that their row shares" {
  made = planned(row("Anil & Sita Rao"), row("Ravi Shah & Dr. Sita Rao"))
  expect made.envelopes[0].wording == "Anil Rao, Ravi Shah & Dr. Sita Rao"
  expect planned(row("Anil & Sita Rao"), row("Dr. Sita Rao")).envelopes[0].wording
    == "Anil & Dr. Sita Rao"
}

// Each man has a relative for each of the two rows, so a relative's word shows whose they are.
table Man | given: Str | surname: Str | first: Str        | second: Str {
  anil    | "Anil"     | "Rao"        | "wife"            | "son Karan"
  ravi    | "Ravi"     | "Rao"        | "his sister Gita" | "mother"
  om      | "Om"       | "Das"        | "Mrs."            | "elder daughter"
  vijay   | "Vijay"    | "Das"        | "niece"           | "friend"
}

data Listed { man: Man, has_title: Bool, has_relative: Bool, shares_surname: Bool }

fn Man.relative(self, is_first: Bool) -> Str {
  if is_first { @first } else { @second }
}

fn men_in_a_row(listed: [Listed], is_first: Bool) -> Text {
  List
    .filled_by(listed.size, at => {
      Listed { man, has_title, has_relative, shares_surname } = listed[at]
      can_share = not (has_title or has_relative) and listed.get(at + 1)?.man.surname == man.surname
      "{if has_title { "Dr. " } else { "" }}{man.given}"
        + (if can_share and shares_surname { "" } else { " {man.surname}" })
        + if has_relative { " and {man.relative(is_first)}" } else { "" }
    })
    .join("; ")
}

test "on any envelope, a relative comes after their own guest, and a name before its own surname" (
  shared: Man,
  drawn: [(Listed, List<Listed>); 2],
) {
  rows = drawn.map(((own, others)) => {
    all = others.first_items(2) + [Listed { ..own, man: shared }] + others.last_items(2)
    all.group_by(one => one.man).map((_, same) => same[0])
  })

  // A bare "Mrs." has to end its row, or it would take the next name.
  if rows[0][..rows[0].size - 1].any(one => one.man is :om and one.has_relative) { return }
  made = planned(row(men_in_a_row(rows[0], true)), row(men_in_a_row(rows[1], false)))
  [envelope] = made.envelopes else panic("the rows share a guest")
  printed = words.keys(envelope.wording)
  for side, listed in rows {
    for one in listed {
      at = printed.find(one.man.given.lower_ascii()) else panic("{envelope.wording}")
      expect printed[at..].first_where(key => key is "rao" | "das") == one.man.surname.lower_ascii()
      if not one.has_relative { continue }
      end = printed[at + 1..].find_where(key => Man.all.any(man => man.name == key))
      own = printed[at + 1..].first_items(end else printed.size)
      expect words.keys(one.man.relative(side == 0)).all(key => own.has(key))
    }
  }
}

// Each of these has a name that's a part of another's, or of their host's. None is a full name.
table Nested | text: Str {
  short      | "Ravi"
  long       | "Ravindra"
  inside     | "Vi"
  ending     | "Ravi ji"
  titled     | "Dr. Ravi"
  relative   | "son Ravi"
  father     | "Ravi and son"
  given      | "Mohan"
  surname    | "Rao"
}

// A row with a family before its other names may be printed whole, in place of the others.
fn expect_all_printed(listed: [List<Nested>], titled_row: Int, has_family: Bool) {
  host = if has_family { "Mr. Mohan Rao and family" } else { "Mr. Mohan Rao" }
  others = listed.map(names => names.map(name => " & {name.text}").join(""))
  rows = List.filled_by(listed.size, at => {
    row("{if at == titled_row { host } else { "Mohan Rao" }}{others[at]}")
  })

  var job = Job(rows[0], rows[1..].join(""))
  var made = job.plan()
  while not made.is_ready() {
    made = job.answer(made.questions, List.filled(made.questions.size, "different"[..]))
  }

  [envelope] = made.envelopes else panic("the rows share a guest")
  printed = words.keys(envelope.wording).sorted()
  expect printed == words.keys("{host}{others.join("")}").sorted()
  expect report.text(made).contains("1. {envelope.wording}\n")
}

test "of any two guests, each is printed, even if one's name is in the other's" {
  (first, second) = (each(Nested.all), each(Nested.all))
  listed: List<List<Nested>> = each([[first], [second]], [[first, second], []])
  expect_all_printed(listed, each(0, 1), each(false, true))
}

test "an envelope has the words of all of its guests, as often as they have them" (
  drawn: [List<Nested>; 3],
  has_family: Bool,
) {
  expect_all_printed(drawn.map(names => names.first_items(3).list()), Sim.below(3), has_family)
}

table Extra | text: Str {
  nobody    | ""
  one       | " +1"
  in_words  | " plus one"
  bracketed | " (+1)"
  three     | " +3"
  kids      | " and 2 kids"
}

test "an envelope from two rows has one bare number, for all who aren't named" {
  guests = each("Amit Shah", "Mr. & Mrs. Amit Shah", "Om Das with sons Amit Shah")
  (first, second) = (each(Extra.all), each(Extra.all))
  rows = (row("{guests}{first.text}"), row("{guests}{second.text}"))

  // One of the kids is unnamed, and a choice of phrase would leave the other's number unprinted.
  asked = helpers.topics(planned(rows.0, rows.1))
  if asked.has("family") { return }
  answers: List<Str> = if asked.has("size") { ["1"] } else { [] }
  made = each(
    planned(rows.0, rows.1, answers),
    planned(rows.0, rows.1, answers, preferred: each(Side.all)),
  )
  rest = made.envelopes[0].wording.strip_prefix(guests) else panic("{made.envelopes[0].wording}")
  numbers = words.keys(rest).filter_map(key => if key == "one" { 1 } else { key.to_int() })
  expect made.is_ready() and numbers.size <= 1
  expect planned(row(guests), "").everyone.low + numbers.sum() == made.everyone.low
}

test "two who are \"+1\" are added up too, unless a row has them so" {
  (first, second) = (row("Amit Shah +1"), row("Amit Shah +1 and family", elsewhere))
  expect planned(first, second, ["same", "different"]).envelopes[0].wording
    == "Amit Shah +2 and family"
  text = each("Amit Shah +1 +1", "Amit Shah +1 +2", "Amit Shah +1 & Om Das +2")
  expect planned(row(text), row("Amit Shah")).envelopes[0].wording == text
}

test "a \"+1\" stays with its guest if no number is beside it" {
  expect planned(row("Amit Shah +1 & Om Das +2"), row("Dr. Amit Shah")).envelopes[0].wording
    == "Dr. Amit Shah +1 & Om Das +2"
}
