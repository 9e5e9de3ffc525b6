import ./helpers { Job, elsewhere, home, planned, row }
import ./plan { Plan }
import ./problems

// Shows the counts for the Sangeet, the Wedding and any ceremony.
fn counts(made: Plan) -> Text {
  [made.headcounts[1], made.headcounts[2], made.everyone].map(range => range.describe()).join(", ")
}

fn with_son(answers: [Str]) -> Text {
  counts(
    planned(
      row("Anil Rao & Sita Rao and family", home, "Sangeet, Wedding"),
      row("Mr. Ravi Rao", home, "Wedding"),
      answers,
    )
  )
}

test "the son is counted once, if he's one of the family" {
  expect with_son([]) == "3 to 6, 3 to 7, 3 to 7"
  expect with_son([each("together", "own")]) == "3 to 6, 3 to 6, 3 to 6"
  expect with_son(["apart"]) == "3 to 6, 4 to 7, 4 to 7"
}

test "someone who may be on both lists counts as one or two" {
  (first, second) = (row("Anil Rao & Ravi Rao"), row("Mr. Rao"))
  expect counts(planned(first, second)) == "0, 2 to 3, 2 to 3"
  expect counts(planned(first, second, ["same"])) == "0, 2, 2"
}

test "a family on both lists is counted once" {
  expect counts(planned(row("Anil Rao and family", home, "Sangeet"), row("Anil Rao and family")))
    == "2 to 5, 2 to 5, 2 to 5"
}

test "stated numbers are exact" {
  made = planned(row("Mr. & Mrs. Anil Rao +3"), row("Ravi Shah and wife", elsewhere, "Sangeet"))
  expect counts(made) == "2, 5, 7" and made.suggestions.is_empty()
}

fn with_size(answer: Str) -> Plan {
  var job = Job(row("Anil Rao and family"), row("Anil Rao & Sita Rao"))
  job.answer(job.plan().suggestions, [answer])
}

test "the families can say how many more there are" {
  expect with_size("7").everyone.describe() == "9" and with_size("0").everyone.describe() == "2"
  expect with_size("2 to 3").everyone.describe() == "4 to 5"
    and with_size("2").suggestions.is_empty()
  expect with_size("many") fails problems.Problems { .. }
}

expect counts(planned("", "")) == "0, 0, 0"

test "everyone whom a row invites in words is counted" {
  (text, count) = each(
    ("Anil Rao plus two", "3"),
    ("Anil Rao and five kids", "6"),
    ("Anil Rao and brothers", "2 to 5"),
    ("Raj sah parivar", "2 to 5"),
    ("Anil Rao and his wife sah parivar", "3 to 6"),
    ("Anil Rao and 6 kids and family", "7 to 11"),
  )
  expect planned(row(text), "").everyone.describe() == count
}

test "a wife doesn't take the place of one of \"two kids\"" {
  made = planned(row("Amit Shah and two kids"), row("Amit Shah & Rita Shah"))
  expect not made.is_ready() and made.everyone.describe() == "3 to 4"
}

// What can follow a name, and how many it adds. The size of a family `is_open` if nothing says it.
table Addition | text: Str                   | size: Int | is_open: Bool {
  digit        | " +2"                       | 2         | false
  word         | " plus two"                 | 2         | false
  one          | " plus one"                 | 1         | false
  kids         | " and two kids"             | 2         | false
  described    | " and his five young sons"  | 5         | false
  brothers     | " with 3 brothers"          | 3         | false
  ten          | " & ten guests"             | 10        | false
  wife         | " and wife"                 | 1         | false
  named        | " with two sons Om and Raj" | 2         | false
  cousins      | " and cousins"              | 0         | true
  in_laws      | " and in-laws"              | 0         | true
  sons_family  | " and son sah parivar"      | 1         | true
  her_family   | " and his sister saparivar" | 1         | true
}

test "a row's headcount is the sum of what it says" (drawn: List<Addition>) {
  added = drawn.first_items(4)
  text = "Anil Rao{added.map(one => one.text).join("")}"
  total = 1 + added.sum(one => one.size)
  if added.any(one => one.is_open) {
    // The family may be just those who are numbered, or one to four more.
    numbered = added.filter(one => one.size > 1 and one is not :named).sum(one => one.size)
    fewest = if numbered == 0 { total + 1 } else { total }
    expect planned(row(text), "").everyone.describe() == "{fewest} to {total + 4}"
  } else {
    expect planned(row(text), "").everyone.describe() == "{total}"
  }
}
