// Settles who is who, from the certain matches and the families' answers, and asks about the rest.
import ./doubts { Match }
import ./grouping { Grouping, Pair }
import ./lists { Row }
import ./people { Mention }
import ./problems { Problems }
import ./questions { Answers, Choice, Inquiry, Question }

pub data Identities {
  guests: Grouping,           // of mentions
  sharing: Grouping,          // of the rows that have a guest in common
  undecided: List<Pair>,      // the mentions that may yet turn out to be one guest
  possible_guests: Grouping,  // what `guests` would be if every doubt, now or later, joined its two
}

// `pair` has the first mention of each guest, and `raised_by` the two that were found to be alike.
data Doubt { pair: Pair, raised_by: Pair, is_indirect: Bool, question: Question }

// Comparing every two of more mentions than this would be slow.
const most_compared_ahead = 100

// The families have answered "same" to the question about these two mentions.
spec fn is_confirmed(rows: [Row], mentions: [Mention], answers: Answers, pair: Pair) -> Bool {
  mentions.get(pair.a) is some(a)
    and mentions.get(pair.b) is some(b)
    and answers.get(question_id(rows, a, b)) == "same"
}

// Two mentions are one guest only if a chain leads from one to the other, where each step is
// between namesakes at one address, or was confirmed by the families.
pub spec fn merges_with_reason(
  rows: [Row],
  mentions: [Mention],
  answers: Answers,
  guests: Grouping,
) -> Bool {
  any certain: Grouping {
    people.only_joins_namesakes(mentions, certain) and any confirmed: List<Pair> {
      guests.is_joined_from(certain, confirmed)
        and every pair in confirmed { is_confirmed(rows, mentions, answers, pair) }
    }
  }
}

// A guest's mentions are all in rows of one group.
pub spec fn splits_no_guest(of_rows: Grouping, mentions: [Mention], guests: Grouping) -> Bool {
  guests.group_of.size == mentions.size and every a, first in mentions {
    every b, second in mentions {
      if guests.together(a, b) {
        of_rows.group_of.get(first.row) == of_rows.group_of.get(second.row)
      }
    }
  }
}

// Two rows are in one group only if a chain of shared guests leads from one to the other.
pub spec fn joins_only_by_guests(of_rows: Grouping, mentions: [Mention], guests: Grouping) -> Bool {
  any alone: Grouping {
    alone.is_separate() and any pairs: List<Pair> {
      of_rows.is_joined_from(alone, pairs)
        and every pair in pairs { have_one_guest(mentions, guests, pair) }
    }
  }
}

spec fn have_one_guest(mentions: [Mention], guests: Grouping, rows: Pair) -> Bool {
  any a, first in mentions {
    any b, second in mentions {
      first.row == rows.a
        and second.row == rows.b
        and guests.group_of.get(a) == guests.group_of.get(b)
    }
  }
}

pub fn settle(
  rows: [Row],
  mentions: [Mention],
  near: Set<Pair>,
  trusts_addresses: Bool,
  edit inquiry: Inquiry,
) -> Identities {
  claim if succeeds { result.guests.group_of.size == mentions.size }
  claim if succeeds {
    result.sharing.group_of.size == rows.size
      and splits_no_guest(result.sharing, mentions, result.guests)
      and joins_only_by_guests(result.sharing, mentions, result.guests)
  }

  claim if succeeds {
    merges_with_reason(rows, mentions, old inquiry.answers, result.guests)
  }

  certain = people.certain_matches(mentions)
  var same = List<Doubt>(), different = List<Doubt>(), unanswered = List<Doubt>()
  matches = doubts.possible_matches(rows, mentions, near, trusts_addresses)
  for doubt in all_doubts(rows, mentions, matches, certain, inquiry.answers) {
    invariant every each in same { is_confirmed(rows, mentions, inquiry.answers, each.pair) }

    match inquiry.decision(doubt.question) {
      some(0) => same.push(doubt)
      some(_) => different.push(doubt)
      none => unanswered.push(doubt)
    }
  }

  confirmed = same.map(doubt => doubt.pair)
  guests = certain.joined(confirmed)
  prove every pair in confirmed { is_confirmed(rows, mentions, old inquiry.answers, pair) }
  check_answers(rows, mentions, guests, same, different)

  // One answer can settle several doubts.
  ruled_out = Set.of(different.map(doubt => guests.between(doubt.pair)))
  remaining = unanswered.filter(doubt => {
    not (ruled_out.has(guests.between(doubt.pair)) or share_a_row(mentions, guests, doubt.pair))
  })

  // An indirect doubt waits while its rows may yet share a guest, and lapses once they can't.
  sharing = rows_sharing_guests(rows.size, mentions, guests)
  direct = remaining.filter(doubt => not doubt.is_indirect)
  may_share = sharing.joined(direct.map(doubt => rows_of(mentions, doubt.pair)))
  var asked = Set<Pair>(), undecided = List<Pair>()
  for doubt in remaining {
    Pair { a, b } = rows_of(mentions, doubt.pair)
    if may_share.together(a, b) { undecided.push(doubt.pair) }
    if doubt.is_indirect and not sharing.together(a, b) { continue }
    if asked.add(guests.between(doubt.pair)) { inquiry.leave_open(doubt.question) }
  }

  possible = guests.joined(undecided)
  later = later_doubts(mentions, may_share, possible, pair => {
    ruled_out.has(guests.between(pair)) or share_a_row(mentions, guests, pair)
  })

  Identities { guests, sharing, undecided, possible_guests: possible.joined(later) }
}

// Adds the doubts between rows that share a guest. No answer to one of those joins any more rows.
fn all_doubts(
  rows: [Row],
  mentions: [Mention],
  matches: [Match],
  certain: Grouping,
  answers: Answers,
) -> List<Doubt> {
  proved require certain.group_of.size == mentions.size
  claim every doubt in result { asks_about_its_pair(rows, mentions, doubt) }

  var found = find_doubts(rows, mentions, matches, certain)
  same = found.filter_map(doubt => if answers.get(doubt.question.id) == "same" {
    doubt.pair
  } else {
    none
  })

  sharing = rows_sharing_guests(rows.size, mentions, certain.joined(same))
  seen = Set.of(found.map(doubt => certain.between(doubt.pair)))
  more = doubts.matches_within(mentions, sharing)
    .filter(each => not seen.has(certain.between(each.pair)))
  found.append(find_doubts(rows, mentions, more, certain))
  found.sort_by(doubt => (doubt.raised_by.a, doubt.raised_by.b))
  found
}

// The headcount has to allow for the doubts that would arise if these rows came to share a guest.
// Returns those that `possible` doesn't cover. In a very large group, any two may be one guest.
fn later_doubts(
  mentions: [Mention],
  may_share: Grouping,
  possible: Grouping,
  is_settled: fn(Pair) -> Bool,
) -> List<Pair> {
  var pairs = List<Pair>()
  for members in doubts.mentions_by_group(mentions, may_share) {
    if members.size > most_compared_ahead {
      pairs.extend(members.map(b => Pair { a: members[0], b }))
      continue
    }

    alike = doubts.pairs_among(mentions, members, pair => not possible.together(pair.a, pair.b))
    pairs.extend(alike.filter(pair => not is_settled(pair)))
  }

  pairs
}

pub fn rows_of(mentions: [Mention], pair: Pair) -> Pair {
  Pair { a: mentions[pair.a].row, b: mentions[pair.b].row }
}

// A guest can only be on one envelope, and a row is never split, so these rows go together.
fn rows_sharing_guests(row_count: Size, mentions: [Mention], guests: Grouping) -> Grouping {
  proved require guests.group_of.size == mentions.size
  claim result.group_of.size == row_count and splits_no_guest(result, mentions, guests)
  claim joins_only_by_guests(result, mentions, guests)

  pairs = List.filled_by(mentions.size, at => {
    Pair { a: mentions[at].row, b: mentions[guests.groups[guests.group_of[at]][0]].row }
  })

  sharing = Grouping.separate(row_count).joined(pairs)
  prove every at, mention in mentions {
    sharing.together(pairs[at].a, pairs[at].b)
      and pairs[at].a == mention.row
      and pairs[at].b == mentions[guests.groups[guests.group_of[at]][0]].row
  }

  sharing
}

spec fn asks_about_its_pair(rows: [Row], mentions: [Mention], doubt: Doubt) -> Bool {
  mentions.get(doubt.pair.a) is some(a)
    and mentions.get(doubt.pair.b) is some(b)
    and doubt.question.id == question_id(rows, a, b)
    and doubt.question.choices.first() is some(choice)
    and choice.answer == "same"
}

fn find_doubts(
  rows: [Row],
  mentions: [Mention],
  matches: [Match],
  certain: Grouping,
) -> List<Doubt> {
  claim every doubt in result { asks_about_its_pair(rows, mentions, doubt) }

  // A guest may be in several rows, of which only one is linked.
  direct =
    Set.of(matches.filter(each => not each.is_indirect).map(each => certain.between(each.pair)))
  var found = List<Doubt>(), seen = Set<Pair>()
  for possible in matches {
    groups = certain.between(possible.pair)
    if not seen.add(groups) or share_a_row(mentions, certain, possible.pair) { continue }
    pair = Pair { a: certain.groups[groups.a][0], b: certain.groups[groups.b][0] }
    found.push(Doubt {
      pair,
      raised_by: possible.pair,
      is_indirect: not direct.has(groups),
      question: same_person(rows, mentions[pair.a], mentions[pair.b]),
    })
  }

  found
}

// If two guests are in one row, they're either two people or already one.
fn share_a_row(mentions: [Mention], guests: Grouping, pair: Pair) -> Bool {
  rows = Set.of(guests.groups[guests.group_of[pair.a]].map(at => mentions[at].row))
  guests.groups[guests.group_of[pair.b]].any(at => rows.has(mentions[at].row))
}

fn check_answers(
  rows: [Row],
  mentions: [Mention],
  guests: Grouping,
  same: [Doubt],
  different: [Doubt],
) {
  for doubt in different {
    if guests.together(doubt.pair.a, doubt.pair.b) {
      fail questions.contradiction(doubt.question, "other answers make them one person")
    }
  }

  for guest, members in guests.groups {
    for at in 1..members.size {
      row = mentions[members[at]].row
      if mentions[members[at - 1]].row != row { continue }
      ids = same
        .filter(doubt => guests.group_of[doubt.pair.a] == guest)
        .map(doubt => doubt.question.id)
      message = "the answers to {ids.join(", ")} make two people in {rows[row].place} into one"
      fail Problems { messages: [message] }
    }
  }
}

fn same_person(rows: [Row], a: Mention, b: Mention) -> Question {
  Question {
    id: question_id(rows, a, b),
    text: "Is {describe(rows, a)} the same person as {describe(rows, b)}?",
    choices: [
      Choice { answer: "same", meaning: "one guest, with the invitations from both rows" },
      Choice { answer: "different", meaning: "two guests" },
    ],
    rows: [a.row, b.row],
  }
}

fn question_id(rows: [Row], a: Mention, b: Mention) -> Text {
  questions.id(
    "person",
    [a, b].map(each => "{rows[each.row].fingerprint}\t{each.position}").sorted(),
  )
}

fn describe(rows: [Row], mention: Mention) -> Text {
  row = rows[mention.row]
  if mention.person.text == row.text {
    row.describe()
  } else {
    "{mention.person.display_name()} in {row.describe()}"
  }
}
