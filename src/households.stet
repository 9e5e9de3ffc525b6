// Settles which rows share an envelope, and whom an "and family" covers.
import ./grouping { Grouping, Link }
import ./identity { Identities }
import ./lists { Row }
import ./people { Mention }
import ./questions { Answers, Choice, Inquiry, Question }

// Both groupings are of rows. `undecided` links the rows that may yet turn out to be one household.
pub data Households { households: Grouping, envelopes: Grouping, undecided: List<Link> }

table Arrangement | answer: Str | meaning: Str {
  together        | "together"  | "one household, with one envelope"
  own             | "own"       | "one family, counted once and invited together, but separate envelopes"
  apart           | "apart"     | "separate households, with separate envelopes"
}

data Doubt { link: Link, question: Question, decision: Arrangement? }

// `after` joins `before`'s groups of rows only where the families gave this answer about two rows.
pub spec fn joins_only_on(
  answer: Str,
  rows: [Row],
  answers: Answers,
  before: Grouping,
  after: Grouping,
) -> Bool {
  any links: List<Link> {
    after.is_joined_from(before, links)
      and every link in links { was_answered(answer, rows, answers, link) }
  }
}

spec fn was_answered(answer: Str, rows: [Row], answers: Answers, link: Link) -> Bool {
  rows.get(link.a) is some(a)
    and rows.get(link.b) is some(b)
    and answers.get(question_id(a, b)) == answer
}

pub fn settle(
  rows: [Row],
  mentions: [Mention],
  near: Set<Link>,
  known: Identities,
  edit inquiry: Inquiry,
) -> Households {
  claim if succeeds {
    result.envelopes.keeps_together(known.sharing)
      and result.households.keeps_together(result.envelopes)
  }

  // A shared address alone never puts two rows on one envelope, or in one household.
  claim if succeeds {
    joins_only_on("together", rows, old inquiry.answers, known.sharing, result.envelopes)
      and joins_only_on("own", rows, old inquiry.answers, result.envelopes, result.households)
  }

  var found = List<Doubt>()
  for link in near.keys().sorted_by(link => (link.a, link.b)) {
    invariant every doubt in found {
      if doubt.decision is some(decision) {
        was_answered(decision.answer, rows, inquiry.answers, doubt.link)
      }
    }

    if not is_worth_asking(rows[link.a], rows[link.b]) { continue }
    question = same_household(rows, link)
    found.push(Doubt {
      link,
      question,
      decision: inquiry.decision(question).map(at => Arrangement.all[at]),
    })
  }

  envelopes = known.sharing.joined(links_decided(found, :together))
  households = envelopes.joined(links_decided(found, :own))
  for doubt in found { check_answer(doubt, households, envelopes) }

  // If two rows may share a guest, that's asked first, since "same" would settle this too.
  var undecided = known.undecided.map(link => identity.rows_of(mentions, link))
  var covered =
    Set.of((undecided + links_decided(found, :apart)).map(link => households.between(link)))
  for doubt in found {
    if households.together(doubt.link.a, doubt.link.b) { continue }
    if covered.add(households.between(doubt.link)) {
      inquiry.leave_open(doubt.question)
      undecided.push(doubt.link)
    }
  }

  Households { households, envelopes, undecided }
}

// A family that gave two rows to one address wants two envelopes, though "and family" might still
// count someone twice, and a link says that the printer wants to be asked.
fn is_worth_asking(a: Row, b: Row) -> Bool {
  is_linked = a.link() is some(link) and b.link() == link
  a.side != b.side or a.has_family() or b.has_family() or is_linked
}

fn links_decided(found: [Doubt], decision: Arrangement) -> List<Link> {
  found.filter(doubt => doubt.decision == decision).map(doubt => doubt.link)
}

fn check_answer(doubt: Doubt, households: Grouping, envelopes: Grouping) {
  Link { a, b } = doubt.link
  if doubt.decision == :own and envelopes.together(a, b) {
    fail questions.contradiction(
      doubt.question,
      "a shared guest or another answer makes one envelope of them",
    )
  }

  if doubt.decision == :apart and households.together(a, b) {
    fail questions.contradiction(
      doubt.question,
      "a shared guest or another answer makes one household of them",
    )
  }
}

fn same_household(rows: [Row], link: Link) -> Question {
  (a, b) = if rows[link.a].has_family() { (link.a, link.b) } else { (link.b, link.a) }
  text = if rows[a].has_family() and not rows[b].has_family() {
    "Is {rows[b].describe()} part of the family in {rows[a].describe()}?"
  } else {
    "Are {rows[link.a].describe()} and {rows[link.b].describe()} one household?"
  }

  Question {
    id: question_id(rows[link.a], rows[link.b]),
    text,
    choices: Arrangement.all.map(each => Choice { answer: each.answer, meaning: each.meaning }),
    rows: [link.a, link.b],
  }
}

fn question_id(a: Row, b: Row) -> Text {
  questions.id("household", [a.fingerprint, b.fingerprint].sorted())
}
