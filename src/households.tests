import ./helpers { Job, elsewhere, home, planned, row, topics }
import ./plan { Plan }
import ./problems

// One list has a couple and family, and the other has their grown son at the same address.
fn with_son(answers: [Str]) -> Plan {
  planned(
    row("Anil Rao & Sita Rao and family", home, "Sangeet"),
    row("Mr. Ravi Rao", home, "Wedding"),
    answers,
  )
}

fn summary(made: Plan) -> List<Text> {
  made.envelopes.map(
    envelope => "{envelope.wording}: {envelope.cards.map(card => card.ceremony).join(" ")}"
  )
}

test "the son keeps his own envelope until the families say otherwise" {
  expect topics(with_son([])) == ["household"]
  expect with_son([]).questions[0].text.starts_with(`Is "Mr. Ravi Rao" (b row 2; `)
  expect summary(with_son([]))
    == ["Anil Rao & Sita Rao and family: Sangeet", "Mr. Ravi Rao: Wedding"]
  expect summary(with_son(["apart"])) == summary(with_son([]))
}

test "on his parents' envelope, a son keeps his own invitation" {
  made = with_son(["together"])
  expect summary(made) == ["Anil Rao & Sita Rao, Mr. Ravi Rao and family: Sangeet Wedding"]
  expect made.envelopes[0].cards.map(card => card.only_for) == [[], ["Mr. Ravi Rao"]]
}

test "on an envelope of his own, a son keeps the family's invitation" {
  expect summary(with_son(["own"]))
    == ["Anil Rao & Sita Rao and family: Sangeet", "Mr. Ravi Rao: Sangeet Wedding"]
}

test "a son's own envelope waits while his family's invitations could still change" {
  first = row("Anil Rao and family") + row("Ravi Rao")
  second = row("Anil Rao and family", elsewhere, "Mehndi")
  var job = Job(first, second)
  held = job.answer([job.plan().questions[1]], ["own"])
  expect topics(held) == ["person"] and held.envelopes.all(envelope => envelope.waits_for.size == 1)
}

test "any of the three answers settles a household" {
  expect with_son([each("together", "own", "apart")]).is_ready()
}

test "nothing is asked about a shared surname, or two rows that one family meant" {
  expect planned(row("Anil Rao and family"), row("Ravi Rao", elsewhere)).is_ready()
  expect planned(row("Anil Rao") + row("Ravi Rao"), "").is_ready()
}

test "who is who is asked before who lives with whom" {
  expect topics(planned(row("Anil Rao"), row("A. Rao"))) == ["person"]
  expect topics(planned(row("Anil Rao"), row("A. Rao"), ["different"])) == ["household"]
}

test "a household that's in both lists is asked about once" {
  (first, second) = (row("Anil Rao and family"), row("Anil Rao") + row("Ravi Rao"))
  expect topics(planned(first, second)) == ["household"]
  expect planned(first, second, ["apart"]).is_ready()
}

test "two families with nobody named can be made one" {
  made = planned(row("The Rao family"), row("Rao family"), ["together"])
  expect summary(made) == ["The Rao family: Wedding"]
}

test "the families can choose the wording of a family with nobody named" {
  made = planned(row("The Rao family"), row("Family of Late Shri Anil Rao"), ["together", "2"])
  expect made.is_ready() and summary(made) == ["Family of Late Shri Anil Rao: Wedding"]
}

test "an answer that a shared guest contradicts is refused" {
  (first, second) = (row("Anil Rao"), row("Ravi Rao"))
  var job = Job(first + row("Anil Rao & Ravi Rao"), second)
  asked = planned(first, second).questions[..1].list()
  expect job.answer(asked, [each("own", "apart")]) fails problems.Problems { messages }
    and messages[0].contains("a shared guest")
}

test "a note in place of an address is treated just as \"By hand\" is" {
  before = each("", "Card ", "To be given (", "Shanti Niwas, Udupi-")
  note = each("by hand", "BY HAND", "by-hand", "To Follow")
  after = each("", ".", ") via Om uncle")
  (written, short) = (strangers_at("{before}{note}{after}"), strangers_at("By hand"))
  expect topics(written) == topics(short) and not topics(written).has("household")
  expect written.everyone == short.everyone
}

test "an address isn't taken for \"by hand\" if it has a digit, or only a part of those words" {
  address = each(
    "12 MG Road, Pune (by hand)",
    "Udupi 576101, by hand",
    "मकान १२, rest to follow",
    "Derby Hand Press, Udupi",
    "By Handloom House, Udupi",
    "Hand Post, by Temple Road",
  )
  expect topics(strangers_at(address)).has("household")
    and not topics(strangers_at(address)).has("address")
}

fn strangers_at(address: Str) -> Plan {
  planned(
    row("Anil Rao and family", address) + row("Om Das", address),
    row("Vijay Shah", address) + row("Om Das", address) + row("A. Rao", address),
  )
}

test "a son at an alike address keeps it, unless he joins his parents' envelope" {
  flat = "Flat 3, 12 MG Road"
  (first, second) = (row("Anil Rao and family"), row("Ravi Rao", flat))
  separate = planned(first, second, [each("own", "apart")])
  expect separate.is_ready()
    and separate.envelopes.map(envelope => envelope.address) == [home, flat]
  expect topics(planned(first, second, ["together"])) == ["address"]
  expect planned(first, second, ["together", "2"]).envelopes[0].address == flat
}

test "one list's rows at alike addresses are only asked about if one has a family" {
  son = row("Ravi Rao", "Flat 3, 12 MG Road")
  expect planned(row("Anil Rao") + son, "").is_ready()
  expect topics(planned(row("Anil Rao and family") + son, "")) == ["household"]
}

test "every two linked rows are asked about, even in one list and with no family" {
  rows = row("Anil Rao", link: "x")
    + row("Om Das", each(home, elsewhere), link: "x")
    + row("Vijay Shah", "", link: "x")
  made = planned(rows, "")
  expect topics(made) == ["household", "household", "household", "address"]
  expect made.questions[..3].map(question => question.rows) == [[0, 1], [0, 2], [1, 2]]
}

test "two links don't tie their rows to each other" {
  (first, second) = (row("Anil Rao", link: "x"), row("Om Das", link: "y"))
  expect planned(first + second, "").is_ready()
}

test "a link is no part of a question's id" {
  linked = planned(row("Anil Rao and family", link: "x"), row("Ravi Rao", link: "x"))
  plain = planned(row("Anil Rao and family"), row("Ravi Rao"))
  expect linked.questions == plain.questions and linked.suggestions == plain.suggestions
}
