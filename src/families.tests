import ./helpers { Job, elsewhere, home, planned, row, topics }
import ./plan { Plan }
import ./problems { Problems }

const with_kids = "Amit Shah and 2 kids"

fn summary(made: Plan) -> Text {
  "{made.envelopes.map(envelope => envelope.wording).join("; ")}: {made.everyone.describe()}"
}

test "a guest with an envelope of her own may be one of the kids, so both envelopes wait" {
  (first, second) = (row(with_kids), row("Rita Shah"))
  expect planned(first, second, ["apart"]).is_ready()
  held = planned(first, second, ["own"])
  expect topics(held) == ["size"] and held.envelopes.all(envelope => envelope.waits_for.size == 1)
  expect summary(held) == "Amit Shah and 2 kids; Rita Shah: 3 to 4"
  expect summary(planned(first, second, ["own", "1"])) == "Amit Shah +1; Rita Shah: 3"
}

test "the answer about a number of kids is one number" {
  answer = each("1-2", "2 to 2", "-1", "two", "99999999999999999999")
  expect planned(row(with_kids), row("Amit Shah & Rita Shah"), [answer]) fails Problems { .. }
}

test "kids whom two rows mention are asked about once" {
  (first, second) = (row("Amit Shah & Rita Shah and 2 kids"), row("Amit Shah & Om Shah & 2 kids"))
  expect topics(planned(first, second)) == ["size"]
  expect summary(planned(first, second, ["1"])) == "Amit Shah & Rita Shah, Om Shah +1: 4"
}

test "an answer can't take away a kid whom another row is sure of" {
  (first, second) = (row(with_kids), row("Amit Shah & Rita Shah and 2 kids"))
  expect planned(first, second, ["1"]) fails Problems { .. }
  expect summary(planned(first, second, ["2"])) == "Amit Shah & Rita Shah and 2 kids: 4"
}

test "while it's open who is who, the headcount allows for a guest who isn't one of the kids" {
  made = planned(row(with_kids, home, "Sangeet"), row("Amit Shah & Rita Shah", elsewhere))

  // The bound doesn't know that Rita only comes if the two Amits are one, so it's one too wide.
  expect topics(made) == ["person"] and made.headcounts[1].describe() == "3 to 5"
  expect planned(row(with_kids, home, "Sangeet"), row("Rita Shah")).headcounts[1].describe()
    == "3 to 4"
}

test "the headcount doesn't widen when an answer about the kids lapses" {
  var job = Job(
    row("Amit Shah and wife and 2 kids") + row("Mr. Om Shah"),
    row("Amit Shah & Mrs. Rita Shah"),
  )
  draft = job.plan()
  expect topics(draft) == ["person", "household", "size"]
  before = job.answer([draft.questions[2]], ["2"]).everyone
  after = job.answer([draft.questions[0]], ["same"])
  expect after.unused_answers == [draft.questions[2].id]
  expect before.low <= after.everyone.low and after.everyone.high <= before.high
}

const others: List<Text> = ["Mrs. Rita Shah", "Master Karan Shah", "Smt. Kanta Shah", "Om Shah"]

test "nobody takes the place of one of a number unless the families say so" {
  size = each(2..=3)
  named = each(1..=others.size)
  phrase = each(" and {size} kids", " with {size} friends", " +{size} guests")
  names = "Amit Shah & {others[..named].join(" & ")}"
  (first, second) = (row("Amit Shah{phrase}"), row(names))
  fewest = max(size - named, 0)

  draft = planned(first, second)
  expect summary(draft) == "{names}{phrase}: {1 + named + fewest} to {1 + named + size}"
  expect topics(draft) == ["size"] and draft.envelopes[0].waits_for == [draft.questions[0].id]

  for unnamed in 0..=size + 1 {
    if not (fewest <= unnamed <= size) {
      expect planned(first, second, ["{unnamed}"]) fails Problems { .. }
      continue
    }

    made = planned(first, second, ["{unnamed}"])
    printed = if unnamed == size { phrase } else if unnamed > 0 { " +{unnamed}" } else { "" }
    expect made.is_ready() and summary(made) == "{names}{printed}: {1 + named + unnamed}"
  }
}

test "one list's parents and the other's kids are one family, unless a row has both" {
  kids = row("Amit Shah and 2 kids")
  expect summary(planned(row("Amit Shah and 2 parents"), kids, ["1"]))
    == "Amit Shah and 2 parents: 3"
  both = "Amit Shah with 2 parents and 2 kids"
  expect summary(planned(row(both), kids, ["1"])) == "{both}: 5"
}
