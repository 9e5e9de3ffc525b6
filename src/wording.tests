import ./helpers { planned, row }
import ./problems { Problems }
import ./words

table Scrap | text: Str {
  name      | "Mr. Anil Rao"
  given     | "Ravi"
  partner   | "& Mrs."
  suffix    | ", IAS"
  sign      | "&"
  word      | "with"
  opening   | "("
  closing   | ")"
  family    | "and family"
  sons      | "with sons"
  parivar   | "sah parivar"
  number    | "+2"
  kids      | "and 2 kids"
  wife      | "and wife"
}

test "any row that has its household to itself is printed word for word" (scraps: List<Scrap>) {
  text = each("Shri Raj Rao", "The Rao family")
    + scraps.first_items(6).map(scrap => " {scrap.text}").join("")
  made = planned(row(text), "") catch Problems(_) { return }
  expect made.envelopes.map(envelope => envelope.wording) == [text]
}

table Following | text: Str            | word: Str | size: Int {
  nobody        | ""                   | ""        | 0
  family        | " and family"        | "family"  | 0
  with_family   | " with their family" | "family"  | 0
  parivar       | " sah parivar"       | "parivar" | 0
  two           | " +2"                | ""        | 2
  four          | " +4"                | ""        | 4
  kids          | " and 2 kids"        | "kids"    | 2
}

test "an envelope from two rows has the names, and then each family phrase once" (
  drawn: [Following; 3],
) {
  first = "Anil Das{drawn[0].text} & Ravi Das{drawn[1].text} & Raj Das{drawn[2].text}"
  text = planned(row(first), row("Dr. Ravi Das")).envelopes[0].wording
  keys = words.keys(text.strip_prefix("Anil Das, Dr. Ravi Das & Raj Das") else panic("{text}"))
  for word in ["family", "parivar"] {
    expect keys.count(key => key == word) == min(drawn.count(one => one.word == word), 1)
  }

  expect keys.count(key => key == "kids") <= 1 and text.count("+2") <= 1 and text.count("+4") <= 1

  // Saying a number only once mustn't leave anyone out.
  expect keys.sum(key => key.to_int() else 0) == drawn.sum(one => one.size)
}

// Some of these can be a part of the name too.
table Title | before: Str | after: Str {
  sri       | "Sri "      | ""
  doctor    | "Dr. "      | ""
  sir       | "Sir "      | ""
  ji        | ""          | " ji"
  sir_after | ""          | " Sir"
  letters   | ""          | ", IAS"
}

fn with_titles(drawn: [Title]) -> Text {
  titles = drawn.first_items(3)
  "{titles.map(title => title.before).join("")}Ravi Rao{titles.map(title => title.after).join("")}"
}

test "a guest's wording is only given up unasked for one that has all of its honorifics" (
  first: List<Title>,
  second: List<Title>,
) {
  written = [with_titles(first), with_titles(second)]
  rows = (row("Anil Shah & {written[0]}"), row("{written[1]} & Om Das"))
  draft = planned(rows.0, rows.1)
  answers: List<List<Str>> = if draft.is_ready() { [[]] } else { [["1"], ["2"]] }
  printed = answers.map(answer => planned(rows.0, rows.1, answer).envelopes[0].wording)
  expect printed.all(text => written.any(name => text.contains(name)))
  for keys in written.map(name => words.keys(name)) {
    expect printed.any(text => keys.all(key => times(words.keys(text), key) >= times(keys, key)))
  }
}

fn times(keys: [Text], key: Text) -> Int { keys.count(other => other == key) }
