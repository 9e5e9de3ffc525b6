import ./helpers { elsewhere, home, planned, read_rows, row, topics }

fn matches(first: Str, second: Str) -> List<List<Int>> {
  certain_matches(mentions_in(read_rows(first, second))).groups
}

test "a full name at one address is one person, in any supplied spelling" {
  (one, other) = each(
    ("Smt. Lakshmi Rao", "Mrs. Laxmi Rao"),
    ("Shri Lakshmi Rao", "lakshmi RAO"),
    ("Shri Lakshmi Rao", "Dr. Lakshmi Rao ji"),
  )
  expect matches(row(one), row(other, "12, M.G. Rd Pune")) == [[0, 1]]
}

test "a surname, with or without an initial, isn't a full name" {
  name = each(
    "Mr. Rao",
    "Shri A. Rao",
    "Rao ji",
    "Mr. Mehta-Shah",
    "Mr. D'Souza",
    "Mr. Roy Chowdhury",
    "Rao Mamaji",
  )
  expect matches(row(name), row(name)).size == 2
}

test "initials that run together, a remark or a word for a relative don't make a full name" {
  name = each(
    "Mr. AK Rao",
    "श्री आर. शर्मा",
    "Mr. Sen Gupta Jr.",
    "nephew Mr. Rao",
    "niece Priya",
    "Mr. Rao only",
    "Mr. Rao (Infosys)",
    "Mr. Rao s/o Anil Rao",
  )
  expect matches(row(name), row(name)).size == 2
}

test "a word from the next guest doesn't make a surname a full name" {
  text = each("Mr. Rao along with Sita", "Rao & his wife Sita")
  expect matches(row(text), row(text)).size == 4
}

// Words that can stand around a surname, and don't say which of the family is meant.
table Around | before: Str | after: Str {
  the        | "The "      | ""
  his        | "his "      | ""
  elder      | "elder "    | ""
  brother    | "brother "  | ""
  uncle      | "Uncle "    | ""
  honorable  | "Hon'ble "  | ""
  mister     | "Mr. "      | ""
  initial    | "A. "       | ""
  junior     | ""          | " Jr."
  ji         | ""          | " ji"
  letters    | ""          | ", IAS"
  advocate   | ""          | " Advocate"
}

test "no known words around a surname make it a full name" (drawn: List<Around>) {
  around = drawn.first_items(4)
  name = "{around.map(one => one.before).join("")}Rao{around.map(one => one.after).join("")}"
  expect matches(row(name), row(name)).size == 2
}

// Each of these is drawn by its position in one of the lists below.
data Written { lead: u8, initials: u8, surname: u8, ending: u8, rest: u8 }

const leads = "|Mr. |cousin |his neighbour |neighbour Mr. |our dear colleague Dr. |son-in-law Shri "
const initials = "|A.K. |AK |ak |KVS |APJ |ए. के. |आर. "
const surnames = "Rao|Sen Gupta|Roy Chowdhury|D'Souza"
const endings = "| Jr.| ji| AK| only| from Pune| (Infosys)| s/o Anil Rao|, IAS (Retd.)"
const rests = "| along with wife| together with Sita| & his wife Sita| & neighbour Dr. Om"

fn one_of(choices: Str, drawn: u8) -> Str {
  all = choices.split('|').list()
  all[Int(drawn) % all.size]
}

fn Written.text(self, given: Str) -> Text {
  "{one_of(leads, @lead)}{given}{one_of(initials, @initials)}{one_of(surnames, @surname)}"
    + "{one_of(endings, @ending)}{one_of(rests, @rest)}"
}

test "two who are written alike are one just if they have a given name" (written: Written) {
  (without, named) = (row(written.text("")), row(written.text(each("Ravi ", "Om "))))
  expect matches(without, without)[0].size == 1
  expect matches(named, named)[0].size == 2
}

test "two people's relatives at one address aren't one, though the families are asked" {
  relative = each("his wife Sita", "elder son", "his brother Mr. Rao", "Aunty Rao")
  (first, second) = (row("Anil Shah and {relative}"), row("Om Das and {relative}"))
  expect matches(first, second).size == 4
  expect planned(first, second).questions
    .any(question => question.text.count("{relative} in ") == 2)
}

test "known words don't spoil a full name" {
  name = each("Meena Kumari", "Sunita Kumari Singh", "The Hon'ble Anil Rao", "Uncle Anil Rao Jr.")
  expect matches(row(name), row(name)) == [[0, 1]]
}

test "a surname of two words is one word of a full name" {
  expect matches(row("Col. (Retd.) Anil Sen Gupta"), row("Anil Sengupta")) == [[0, 1]]
}

test "a full name merges nobody without the same full address" {
  (here, there) = each((home, elsewhere), (home, ""), ("", ""), ("Pune", "Pune"))
  expect matches(row("Anil Rao", here), row("Anil Rao", there)).size == 2
}

test "honorifics tell namesakes apart" {
  expect matches(row("Shri Kiran Shah"), row(each("Smt. Kiran Shah", "Master Kiran Shah"))).size
    == 2
  expect matches(
    row("Mr. Kiran Shah") + row("Mrs. Kiran Shah"),
    row("Kiran Shah") + row("Shri Kiran Shah"),
  ) == [[0, 3], [1], [2]]
}

test "two people in one row are never one" {
  expect matches(row("Kiran Shah & Kiran Shah"), row("Kiran Shah")).size == 3
}

test "a couple under one name stays two people" {
  expect matches(row("Mr. & Mrs. Anil Rao"), row("Smt. & Shri Anil Rao")) == [[0, 3], [1, 2]]
}

test "\"Jr.\" keeps a father and son apart, with or without a comma" {
  expect matches(row("Anil Rao") + row("Anil Rao Jr."), row("Anil Rao, Jr.")) == [[0], [1, 2]]
}

test "a man who comes with his wife isn't the Mrs. who has his name" {
  expect matches(row("Anil Rao and wife"), row("Mrs. Anil Rao")).size == 3
}

test "nobody is taken for their own spouse, however the row speaks of the two" {
  title = each("", "Dr. ")
  (spouse, other) = each(
    ("and wife", "Mrs."),
    ("with his wife Sita", "Smt."),
    ("& Mrs.", "Mrs."),
    ("(with wife)", "Dr. (Mrs.)"),
    ("and her husband", "Mr."),
    ("and husband Om", "Shri"),
  )
  first = row("{title}Kiran Rao {spouse}{each("", " and family", " with sons Om and Raj")}")
  expect matches(first, row("{other} Kiran Rao"))[0].size == 1
  expect matches(first, row("Kiran Rao"))[0].size == 2
}

// The ways to write one name, and whom each shows it to be. Their first mention has the name.
table Namesake | text: Str                   | shown: Bearer | is_titled: Bool {
  bare         | "Kiran Rao"                 | :anyone       | false
  doctor       | "Dr. Kiran Rao ji"          | :anyone       | false
  family       | "Kiran Rao and family"      | :anyone       | false
  mister       | "Shri Kiran Rao"            | :man          | true
  couple       | "Mr. & Mrs. Kiran Rao"      | :man          | true
  husband      | "Kiran Rao and wife"        | :man          | false
  missus       | "Mrs. Kiran Rao"            | :woman        | true
  both         | "Dr. (Smt.) Kiran Rao"      | :woman        | true
  wife         | "Kiran Rao and her husband" | :woman        | false
  master       | "Master Kiran Rao"          | :child        | true
  baby         | "Baby Kiran Rao"            | :child        | true
}

test "namesakes are one unless they differ, or only one is shown to be a woman or a child" (
  drawn: List<Namesake>,
) {
  listed = drawn.first_items(5)
  mentions = mentions_in(read_rows(listed.map(one => row(one.text)).join(""), ""))
  guests = certain_matches(mentions)
  firsts = List.filled_by(mentions.size, at => at).filter(at => mentions[at].position == 0)
  kinds = Set.of(listed.map(one => one.shown).filter(shown => shown is not :anyone))
  has_wife_or_child = listed.any(one => one.is_titled and one.shown is not :man)
  for a, first in listed {
    for b, second in listed[..a] {
      are_one = match (first.shown, second.shown) {
        (:anyone, :anyone) => kinds.size <= 1
        (:anyone, _) | (_, :anyone) => kinds.size == 1 and not has_wife_or_child
        else => first.shown == second.shown
      }

      expect guests.together(firsts[a], firsts[b]) == are_one
    }
  }
}

test "the families are asked about a bare name and a woman's or a child's, in any order" {
  bare = row(each("Kiran Rao", "Dr. Kiran Rao"))
  titled = row("{each("Mrs.", "Kumari", "श्रीमती", "Master", "Chi.")} Kiran Rao")
  (first, second) = each((bare, titled), (titled, bare), (bare + titled, ""))
  expect topics(planned(first, second)) == ["person"]
  expect planned(first, second, ["same"]).everyone.describe() == "1"
  expect planned(first, second, ["different"]).everyone.describe() == "2"
}

test "a father's mother isn't merged with his son's" {
  made = planned(row("Anil Rao and mother"), row("Master Anil Rao and mother"))
  expect made.everyone.describe() == "2 to 4"
}

test "two who aren't named are one just if those whom they come with are" (drawn: List<Namesake>) {
  companion = each(" +1", " and mother")
  rows = drawn.first_items(5).map(one => row("{one.text}{companion}"))
  mentions = mentions_in(read_rows(rows.join(""), ""))
  guests = certain_matches(mentions)
  ends = List
    .filled_by(mentions.size, at => at)
    .chunks_by(at => mentions[at].row)
    .map(own => (own[0], own[own.size - 1]))
  for (host, unnamed) in ends {
    for (other_host, other) in ends {
      expect guests.together(unnamed, other) == guests.together(host, other_host)
    }
  }
}

// The parts of an address. One `is_house` if it has a digit that isn't in a PIN code.
table Line | text: Str        | is_house: Bool {
  area     | "Andheri West"   | false
  pin      | "Mumbai 400058"  | false
  spaced   | "Pune - 411 038" | false
  joined   | "Pune411038."    | false
  hindi    | "पुणे ४११ ०३८"     | false
  street   | "12 MG Road"     | true
  block    | "B-7"            | true
  flat     | "101"            | true
  flats    | "101/102"        | true
  tower    | "1204 12"        | true
  plot     | "Plot 41103"     | true
  survey   | "4110381"        | true
  before   | "305 411 038"    | true
  numeral  | "मकान १२"        | true
}

test "namesakes are merged just if their address has a house number, and else are asked about" {
  (first, second) = (each(Line.all), each(Line.all))
  address = "{first.text}, {second.text}, India"
  listed = row("Mr. Anil Rao", address)
  is_house = first.is_house or second.is_house
  for made in [planned(listed, listed), planned(listed + listed, "")] {
    expect made.everyone.describe() == if is_house { "1" } else { "1 to 2" }
    expect topics(made) == if is_house { [] } else { ["person"] }
  }

  // It's still an address for everything else.
  expect topics(planned(listed, row("Mr. Om Das", address))) == ["household"]
}

test "a man who comes with his daughter's husband isn't the Mrs. who has his name" {
  made = planned(row("Anil Rao with daughter and her husband"), row("Mrs. Anil Rao"))
  expect made.envelopes.size == 2 and not made.is_ready()
}

test "a husband only shows a guest to be a woman if he can be nobody else's" {
  (between, may_be_wife) = each(
    ("", false),
    (" and son", false),
    (" with daughter", true),
    (", his sister", true),
    (" & niece & nephew", true),
    (" and cousin", true),
    (" +1", true),
  )
  husband = each("husband", "her husband", "her husband Om")
  guests = matches(row("Kiran Rao{between} and {husband}"), row("Mrs. Kiran Rao"))
  expect guests[0].size == if may_be_wife { 1 } else { 2 }
}

test "neighbours with the same remark aren't merged" {
  made = planned(row("Priya Shah (son's class teacher)"), row("Om Das (son's class teacher)"))
  expect made.envelopes.size == 2 and made.everyone.describe() == "2"
}
