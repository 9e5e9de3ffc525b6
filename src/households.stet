// Settles which rows share an envelope, and whom an "and family" covers.
import ./grouping { Grouping, Pair }
import ./identity { Identities }
import ./lists { Row }
import ./people { Mention }
import ./questions { Answers, Choice, Inquiry, Question }

// Both groupings are of rows. `undecided` has the rows that may yet turn out to be one household.
pub data Households { households: Grouping, envelopes: Grouping, undecided: List<Pair> }

table Arrangement | answer: Str | meaning: Str {
  together        | "together"  | "one household, with one envelope"
  own             | "own"       | "one family, counted once and invited together, but separate envelopes"
  apart           | "apart"     | "separate households, with separate envelopes"
}

data Doubt { pair: Pair, question: Question, decision: Arrangement? }

// `after` joins `before`'s groups of rows only where the families gave this answer about two rows.
pub spec fn joins_only_on(
  answer: Str,
  rows: [Row],
  answers: Answers,
  before: Grouping,
  after: Grouping,
) -> Bool {
  any pairs: List<Pair> {
    after.is_joined_from(before, pairs)
      and every pair in pairs { was_answered(answer, rows, answers, pair) }
  }
}

spec fn was_answered(answer: Str, rows: [Row], answers: Answers, pair: Pair) -> Bool {
  rows.get(pair.a) is some(a)
    and rows.get(pair.b) is some(b)
    and answers.get(question_id(a, b)) == answer
}

pub fn settle(
  rows: [Row],
  mentions: [Mention],
  near: Set<Pair>,
  known: Identities,
  edit inquiry: Inquiry,
) -> Households {
  claim if succeeds {
    result.envelopes.keeps_together(known.sharing)
      and result.households.keeps_together(result.envelopes)
  }

  // A shared address alone never puts two rows on one envelope, or in one household.
  claim if succeeds {
    joins_only_on("together", rows, old inquiry.answers, known.sharing, result.envelopes)
      and joins_only_on("own", rows, old inquiry.answers, result.envelopes, result.households)
  }

  var found = List<Doubt>()
  for pair in near.keys().sorted_by(pair => (pair.a, pair.b)) {
    invariant every doubt in found {
      if doubt.decision is some(decision) {
        was_answered(decision.answer, rows, inquiry.answers, doubt.pair)
      }
    }

    if not is_worth_asking(rows[pair.a], rows[pair.b]) { continue }
    question = same_household(rows, pair)
    found.push(Doubt {
      pair,
      question,
      decision: inquiry.decision(question).map(at => Arrangement.all[at]),
    })
  }

  envelopes = known.sharing.joined(pairs_decided(found, :together))
  households = envelopes.joined(pairs_decided(found, :own))
  for doubt in found { check_answer(doubt, households, envelopes) }

  // If two rows may share a guest, that's asked first, since "same" would settle this too.
  var undecided = known.undecided.map(pair => identity.rows_of(mentions, pair))
  var covered =
    Set.of((undecided + pairs_decided(found, :apart)).map(pair => households.between(pair)))
  for doubt in found {
    if households.together(doubt.pair.a, doubt.pair.b) { continue }
    if covered.add(households.between(doubt.pair)) {
      inquiry.leave_open(doubt.question)
      undecided.push(doubt.pair)
    }
  }

  Households { households, envelopes, undecided }
}

// A family that gave two rows to one address wants two envelopes, though "and family" might still
// count someone twice, and a link says that the printer wants to be asked.
fn is_worth_asking(a: Row, b: Row) -> Bool {
  is_linked = a.link_key() is some(link) and b.link_key() == link
  a.side != b.side or a.has_family() or b.has_family() or is_linked
}

fn pairs_decided(found: [Doubt], decision: Arrangement) -> List<Pair> {
  found.filter(doubt => doubt.decision == decision).map(doubt => doubt.pair)
}

fn check_answer(doubt: Doubt, households: Grouping, envelopes: Grouping) {
  Pair { a, b } = doubt.pair
  if doubt.decision == :own and envelopes.together(a, b) {
    fail questions.contradiction(
      doubt.question,
      "a shared guest or another answer makes one envelope of them",
    )
  }

  if doubt.decision == :apart and households.together(a, b) {
    fail questions.contradiction(
      doubt.question,
      "a shared guest or another answer makes one household of them",
    )
  }
}

fn same_household(rows: [Row], pair: Pair) -> Question {
  (a, b) = if rows[pair.a].has_family() { (pair.a, pair.b) } else { (pair.b, pair.a) }
  text = if rows[a].has_family() and not rows[b].has_family() {
    "Is {rows[b].describe()} part of the family in {rows[a].describe()}?"
  } else {
    "Are {rows[pair.a].describe()} and {rows[pair.b].describe()} one household?"
  }

  Question {
    id: question_id(rows[pair.a], rows[pair.b]),
    text,
    choices: Arrangement.all.map(each => Choice { answer: each.answer, meaning: each.meaning }),
    rows: [pair.a, pair.b],
  }
}

fn question_id(a: Row, b: Row) -> Text {
  questions.id("household", [a.fingerprint, b.fingerprint].sorted())
}
