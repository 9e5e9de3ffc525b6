// Settles who is who, from the certain matches and the families' answers, and asks about the rest.
part proofs/identity

import ./doubts { Match }
import ./grouping { Grouping, Pair }
import ./lists { Row }
import ./people { Mention }
import ./problems { Problems }
import ./questions { Answers, Choice, Inquiry, Question }

pub data Identities {
  guests: Grouping,           // of mentions
  sharing: Grouping,          // of the rows that have a guest in common
  undecided: List<Pair>,      // the mentions that may yet turn out to be one guest
  possible_guests: Grouping,  // what `guests` would be if every doubt, now or later, joined its two
}

// `pair` has the first mention of each guest, and `raised_by` the two that were found to be alike.
data Doubt { pair: Pair, raised_by: Pair, is_indirect: Bool, question: Question, verdict: Verdict }

// What the families have said about a doubt.
type Verdict = same | different | unanswered

// Comparing every two of more mentions than this would be slow.
const most_compared_ahead = 100

// The families have answered "same" to the question about these two mentions.
spec fn is_confirmed(rows: [Row], mentions: [Mention], answers: Answers, pair: Pair) -> Bool {
  mentions.get(pair.a) is some(a)
    and mentions.get(pair.b) is some(b)
    and answers.get(question_id(rows, a, b)) == "same"
}

// Two mentions are one guest only if a chain leads from one to the other, where each step is
// between namesakes at one address, or was confirmed by the families. So until they say "same" of
// someone, it takes the whole name and the address.
pub spec fn merges_with_reason(
  rows: [Row],
  mentions: [Mention],
  answers: Answers,
  guests: Grouping,
) -> Bool {
  any certain: Grouping {
    people.only_joins_namesakes(mentions, certain) and any confirmed: List<Pair> {
      guests.is_joined_from(certain, confirmed)
        and every pair in confirmed { is_confirmed(rows, mentions, answers, pair) }
    }
  }
}

// A guest's mentions are all in rows of one group.
pub spec fn splits_no_guest(of_rows: Grouping, mentions: [Mention], guests: Grouping) -> Bool {
  guests.group_of.size == mentions.size and every a, first in mentions {
    every b, second in mentions {
      if guests.together(a, b) {
        of_rows.group_of.get(first.row) == of_rows.group_of.get(second.row)
      }
    }
  }
}

// Two rows are in one group only if a chain of shared guests leads from one to the other.
pub spec fn joins_only_by_guests(of_rows: Grouping, mentions: [Mention], guests: Grouping) -> Bool {
  any alone: Grouping {
    alone.is_separate() and any pairs: List<Pair> {
      of_rows.is_joined_from(alone, pairs)
        and every pair in pairs { have_one_guest(mentions, guests, pair) }
    }
  }
}

spec fn have_one_guest(mentions: [Mention], guests: Grouping, rows: Pair) -> Bool {
  any a, first in mentions {
    any b, second in mentions {
      first.row == rows.a
        and second.row == rows.b
        and guests.group_of.get(a) == guests.group_of.get(b)
    }
  }
}

pub fn settle(
  rows: [Row],
  mentions: [Mention],
  near: Set<Pair>,
  trusts_addresses: Bool,
  edit inquiry: Inquiry,
) -> Identities {
  claim if succeeds { result.guests.group_of.size == mentions.size }
  claim if succeeds {
    result.sharing.group_of.size == rows.size
      and splits_no_guest(result.sharing, mentions, result.guests)
      and joins_only_by_guests(result.sharing, mentions, result.guests)
  }

  claim if succeeds {
    merges_with_reason(rows, mentions, old inquiry.answers, result.guests)
  }

  certain = people.certain_matches(mentions)
  matches = doubts.possible_matches(rows, mentions, near, trusts_addresses)
  first = find_doubts(rows, mentions, matches, certain, inquiry.answers)
  so_far = certain.joined(pairs_with(first, :same))
  sharing = rows_sharing_guests(rows.size, mentions, so_far)

  // Rows that share a guest raise more doubts, but no answer to one of those joins any more rows.
  spec early = first
  found = add_doubts_within(first, rows, mentions, sharing, certain, inquiry.answers)
  confirmed = pairs_with(found, :same)
  guests = certain.joined(confirmed)
  prove every pair in confirmed { is_confirmed(rows, mentions, old inquiry.answers, pair) }
  proof same_rows_share(
    mentions,
    sharing,
    certain,
    so_far,
    guests,
    pairs_with(early, :same),
    confirmed,
  )

  for doubt in found { inquiry.accept(doubt.question) }
  check_answers(rows, mentions, guests, found)

  ruled_out = Set.of(pairs_with(found, :different).map(pair => guests.between(pair)))
  settled = Settled { mentions, guests, ruled_out }
  (undecided, may_share) = ask_the_rest(settled, found, sharing, edit inquiry)
  possible = guests.joined(undecided)
  possible_guests = possible.joined(later_doubts(settled, may_share, possible))
  Identities { guests, sharing, undecided, possible_guests }
}

fn pairs_with(found: [Doubt], verdict: Verdict) -> List<Pair> {
  found.filter_map(doubt => if doubt.verdict == verdict { doubt.pair } else { none })
}

// Adds the doubts between rows that share a guest, and puts them all in the order of the lists.
fn add_doubts_within(
  take found: List<Doubt>,
  rows: [Row],
  mentions: [Mention],
  sharing: Grouping,
  certain: Grouping,
  answers: Answers,
) -> List<Doubt> {
  proved require splits_no_guest(sharing, mentions, certain)
  claim every doubt in old found { result.has(doubt) }
  claim every doubt in result {
    (old found).has(doubt)
      or (follows_answers(rows, mentions, answers, doubt)
        and doubts.is_within(mentions, sharing, doubt.pair))
  }

  seen = Set.of(found.map(doubt => certain.between(doubt.pair)))
  more = doubts.matches_within(mentions, sharing)
    .filter(each => not seen.has(certain.between(each.pair)))
  found.append(find_doubts(rows, mentions, more, certain, answers))
  found.sort_by(doubt => (doubt.raised_by.a, doubt.raised_by.b))
  found
}

// Who is who, once the answers are applied. `ruled_out` has the guests who were said to be two.
data Settled { mentions: [Mention], guests: read Grouping, ruled_out: Set<Pair> }

// One answer can settle several doubts.
fn Settled.covers(self, pair: Pair) -> Bool {
  @ruled_out.has(@guests.between(pair)) or share_a_row(@mentions, @guests, pair)
}

// Asks about the doubts that aren't settled. Returns the mentions that may yet be one guest, and
// groups the rows that may yet share one.
fn ask_the_rest(
  settled: Settled,
  found: [Doubt],
  sharing: Grouping,
  edit inquiry: Inquiry,
) -> (List<Pair>, Grouping) {
  remaining = List
    .filled_by(found.size, at => at)
    .filter(at => found[at].verdict is :unanswered and not settled.covers(found[at].pair))

  // An indirect doubt waits while its rows may yet share a guest, and lapses once they can't.
  direct = remaining.filter(at => not found[at].is_indirect)
  may_share = sharing.joined(direct.map(at => rows_of(settled.mentions, found[at].pair)))
  var asked = Set<Pair>(), undecided = List<Pair>()
  for at in remaining {
    doubt = found[at]
    Pair { a, b } = rows_of(settled.mentions, doubt.pair)
    if may_share.together(a, b) { undecided.push(doubt.pair) }
    if doubt.is_indirect and not sharing.together(a, b) { continue }
    if asked.add(settled.guests.between(doubt.pair)) { inquiry.leave_open(doubt.question) }
  }

  (undecided, may_share)
}

// The headcount has to allow for the doubts that would arise if these rows came to share a guest.
// Returns those that `possible` doesn't cover. In a very large group, any two may be one guest.
fn later_doubts(settled: Settled, may_share: Grouping, possible: Grouping) -> List<Pair> {
  doubts.mentions_by_group(settled.mentions, may_share).flat_map(members => {
    if members.size > most_compared_ahead { return members.map(b => Pair { a: members[0], b }) }
    doubts
      .pairs_among(settled.mentions, members, pair => not possible.together(pair.a, pair.b))
      .filter(pair => not settled.covers(pair))
  })
}

pub fn rows_of(mentions: [Mention], pair: Pair) -> Pair {
  Pair { a: mentions[pair.a].row, b: mentions[pair.b].row }
}

// A guest can only be on one envelope, and a row is never split, so these rows go together.
fn rows_sharing_guests(row_count: Size, mentions: [Mention], guests: Grouping) -> Grouping {
  proved require guests.group_of.size == mentions.size
  claim result.group_of.size == row_count and splits_no_guest(result, mentions, guests)
  claim joins_only_by_guests(result, mentions, guests)

  pairs = List.filled_by(mentions.size, at => {
    Pair { a: mentions[at].row, b: mentions[guests.groups[guests.group_of[at]][0]].row }
  })

  sharing = Grouping.separate(row_count).joined(pairs)
  prove every at, mention in mentions {
    sharing.together(pairs[at].a, pairs[at].b)
      and pairs[at].a == mention.row
      and pairs[at].b == mentions[guests.groups[guests.group_of[at]][0]].row
  }

  sharing
}

spec fn follows_answers(rows: [Row], mentions: [Mention], answers: Answers, doubt: Doubt) -> Bool {
  if doubt.verdict is :same { is_confirmed(rows, mentions, answers, doubt.pair) }
}

spec fn are_about_same_guests(guests: Grouping, one: Pair, other: Pair) -> Bool {
  guests.group_of.get(one.a) is some(a)
    and guests.group_of.get(one.b) is some(b)
    and guests.group_of.get(other.a) is some(x)
    and guests.group_of.get(other.b) is some(y)
    and ((a == x and b == y) or (a == y and b == x))
}

fn find_doubts(
  rows: [Row],
  mentions: [Mention],
  matches: [Match],
  certain: Grouping,
  answers: Answers,
) -> List<Doubt> {
  claim every doubt in result { follows_answers(rows, mentions, answers, doubt) }
  claim every doubt in result {
    any each in matches { are_about_same_guests(certain, each.pair, doubt.pair) }
  }

  // A guest may be in several rows, of which only one is linked.
  direct =
    Set.of(matches.filter(each => not each.is_indirect).map(each => certain.between(each.pair)))
  var found = List<Doubt>(), seen = Set<Pair>()
  for possible in matches {
    groups = certain.between(possible.pair)
    if not seen.add(groups) or share_a_row(mentions, certain, possible.pair) { continue }
    pair = Pair { a: certain.groups[groups.a][0], b: certain.groups[groups.b][0] }
    question = same_person(rows, mentions[pair.a], mentions[pair.b])
    found.push(Doubt {
      pair,
      raised_by: possible.pair,
      is_indirect: not direct.has(groups),
      verdict: verdict_on(question, answers),
      question,
    })
  }

  found
}

// An answer that's neither "same" nor "different" is refused later, by `Inquiry.accept`.
fn verdict_on(question: Question, answers: Answers) -> Verdict {
  answer = answers.get(question.id) else return :unanswered
  if answer == "same" { :same } else { :different }
}

// If two guests are in one row, they're either two people or already one.
fn share_a_row(mentions: [Mention], guests: Grouping, pair: Pair) -> Bool {
  rows = Set.of(guests.groups[guests.group_of[pair.a]].map(at => mentions[at].row))
  guests.groups[guests.group_of[pair.b]].any(at => rows.has(mentions[at].row))
}

fn check_answers(rows: [Row], mentions: [Mention], guests: Grouping, found: [Doubt]) {
  for doubt in found {
    if doubt.verdict is :different and guests.together(doubt.pair.a, doubt.pair.b) {
      fail questions.contradiction(doubt.question, "other answers make them one person")
    }
  }

  for guest, members in guests.groups {
    for at in 1..members.size {
      row = mentions[members[at]].row
      if mentions[members[at - 1]].row != row { continue }
      ids = found
        .filter(doubt => doubt.verdict is :same and guests.group_of[doubt.pair.a] == guest)
        .map(doubt => doubt.question.id)
      message = "the answers to {ids.join(", ")} make two people in {rows[row].place} into one"
      fail Problems { messages: [message] }
    }
  }
}

fn same_person(rows: [Row], a: Mention, b: Mention) -> Question {
  Question {
    id: question_id(rows, a, b),
    text: "Is {describe(rows, a)} the same person as {describe(rows, b)}?",
    choices: [
      Choice { answer: "same", meaning: "one guest, with the invitations from both rows" },
      Choice { answer: "different", meaning: "two guests" },
    ],
    rows: [a.row, b.row],
  }
}

fn question_id(rows: [Row], a: Mention, b: Mention) -> Text {
  questions.id(
    "person",
    [a, b].map(each => "{rows[each.row].fingerprint}\t{each.position}").sorted(),
  )
}

fn describe(rows: [Row], mention: Mention) -> Text {
  row = rows[mention.row]
  if mention.person.text == row.text {
    row.describe()
  } else {
    "{mention.person.display_name()} in {row.describe()}"
  }
}
