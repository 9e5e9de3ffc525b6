// Finds what's worth asking about. Nothing here merges anyone.
import ./address { Address }
import ./alike
import ./grouping { Grouping, Pair }
import ./lists { Row }
import ./party { Person }
import ./people { Mention }
import ./words

// Returns the pairs of rows that are linked, or whose addresses are the same or alike, or where
// one's address continues the other's.
pub fn neighbours(rows: [Row]) -> Set<Pair> {
  claim every b, second in rows {
    every a, first in rows[..b] {
      if first.link_key() is some(link) and second.link_key() == link { result.has(Pair { a, b }) }
    }
  }

  var rows_at = Map<Text, List<Int>>(), pairs = alike.pairs(rows.map(row => row.address))
  for at, row in rows {
    if row.address.key() is some(key) { rows_at.get_or_insert(key, []).push(at) }
  }

  for at, row in rows {
    for key in row.address.keys {
      others = rows_at.get(key) else continue
      for other in others {
        if other != at { pairs.add(Pair.ordered(at, other)) }
      }
    }
  }

  pairs.extend(lists.linked_rows(rows).flat_map(linked => every_two(linked)))
  pairs
}

fn every_two(items: [Int]) -> List<Pair> {
  claim every a in items {
    every b in items {
      if a < b { result.has(Pair { a, b }) }
    }
  }

  items.flat_map(b => items.filter(a => a < b).map(a => Pair { a, b }))
}

// Returns the pairs of rows that have a name in common, wherever they live. A family that lists a
// name at two addresses is taken to know two people of that name.
fn rows_with_namesakes(rows: [Row], mentions: [Mention]) -> Set<Pair> {
  var by_name = Map<List<Text>, List<Int>>(), pairs = Set<Pair>()
  for at, mention in mentions {
    for name in names_of(mention.person) { by_name.get_or_insert(name, []).push(at) }
  }

  for _, namesakes in by_name {
    for done, later in namesakes {
      for earlier in namesakes[..done] {
        (a, b) = (mentions[later], mentions[earlier])
        is_deliberate =
          rows[a.row].side == rows[b.row].side and a.address is not none and b.address is not none
        if a.row != b.row and not is_deliberate { pairs.add(Pair.ordered(a.row, b.row)) }
      }
    }
  }

  pairs
}

// Says whether a printer who trusts the addresses takes these rows' namesakes for different guests,
// so long as the rows aren't neighbours.
fn are_two_houses(a: Row, b: Row) -> Bool {
  is_a_house(a.address)
    and is_a_house(b.address)
    and (names_in_common(a, b) < 2 or names_in_common(b, a) < 2)
}

fn is_a_house(address: Address) -> Bool { address.key() is not none and address.has_house_number() }

// Counts the different names in a row that the other has too. The "Mrs. Rao" beside "Anil Rao" adds
// none.
fn names_in_common(row: Row, other: Row) -> Int {
  names = row.party.people
    .filter(person => other.party.people.any(each => have_one_name(person, each)))
    .map(person => person.name)
  Set.of(names).count(name => not names.any(full => full.size > 1 and full.last_items(1) == name))
}

fn have_one_name(a: Person, b: Person) -> Bool {
  a.role is :named
    and b.role is :named
    and not a.own_words.is_empty()
    and (a.own_words == b.own_words or names_of(a).has_any(names_of(b)))
}

// Two mentions that may be one person. If `is_indirect`, there's only reason to think so once their
// rows are known to share another guest, as with the wives of two namesakes in different towns, and
// with the namesakes themselves if the addresses are trusted.
pub data Match { pair: Pair, is_indirect: Bool }

// `near` has the pairs of rows that are neighbours.
pub fn possible_matches(
  rows: [Row],
  mentions: [Mention],
  near: Set<Pair>,
  trusts_addresses: Bool,
) -> List<Match> {
  // Trusting the addresses neither drops nor puts off a doubt about neighbours.
  claim every a, first in mentions {
    every b, second in mentions {
      if near.has(Pair { a: first.row, b: second.row })
          and may_be_one(first.person, second.person) {
        result.has(Match { pair: Pair { a, b }, is_indirect: false })
      }
    }
  }

  in_row = mentions_by(mentions, rows.size, row => row)
  var matches = List<Match>()
  pairs = near.union(rows_with_namesakes(rows, mentions))
  for related in pairs {
    invariant every a, first in mentions {
      every b, second in mentions {
        if near.has(Pair { a: first.row, b: second.row })
            and not _rest.has(Pair { a: first.row, b: second.row })
            and may_be_one(first.person, second.person) {
          matches.has(Match { pair: Pair { a, b }, is_indirect: false })
        }
      }
    }

    is_trusted = trusts_addresses and are_two_houses(rows[related.a], rows[related.b])
    matches.append(
      matches_between(mentions, in_row[related.a], in_row[related.b], near.has(related), is_trusted)
    )
  }

  matches.sorted_by(each => (each.pair.a, each.pair.b))
}

// Sorts the mentions into `count` lists, by their rows.
fn mentions_by(mentions: [Mention], count: Size, list_of: fn(Int) -> Int) -> List<List<Int>> {
  claim every at, mention in mentions {
    result.get(list_of(mention.row)) is some(own) and own.has(at)
  }

  claim every list, own in result {
    every at in own {
      mentions.get(at) is some(mention) and list_of(mention.row) == list
    }
  }

  var sorted = List.filled(count, List<Int>())
  for at, mention in mentions { sorted[list_of(mention.row)].push(at) }
  sorted
}

pub fn mentions_by_group(mentions: [Mention], of_rows: Grouping) -> List<List<Int>> {
  claim every at, mention in mentions {
    of_rows.group_of.get(mention.row) is some(group)
      and result.get(group) is some(own)
      and own.has(at)
  }

  claim every group, own in result {
    every at in own {
      mentions.get(at) is some(mention) and of_rows.group_of.get(mention.row) == group
    }
  }

  mentions_by(mentions, of_rows.groups.size, row => of_rows.group_of[row])
}

// Takes the mentions of two rows.
fn matches_between(
  mentions: [Mention],
  ones: [Int],
  others: [Int],
  is_near: Bool,
  is_trusted: Bool,
) -> List<Match> {
  claim every a in ones {
    every b in others {
      if is_near
          and mentions.get(a) is some(first)
          and mentions.get(b) is some(second)
          and may_be_one(first.person, second.person) {
        result.has(Match { pair: Pair { a, b }, is_indirect: false })
      }
    }
  }

  var matches = List<Match>()
  for a in ones {
    for b in others {
      (first, second) = (mentions[a].person, mentions[b].person)
      if not may_be_one(first, second) { continue }
      are_namesakes = names_of(first).has_any(names_of(second))
      matches.push(Match {
        pair: Pair { a, b },
        is_indirect: not (is_near or (are_namesakes and not is_trusted)),
      })
    }
  }

  matches
}

// These two mentions are in rows of one group.
pub spec fn is_within(mentions: [Mention], of_rows: Grouping, pair: Pair) -> Bool {
  mentions.get(pair.a) is some(a)
    and mentions.get(pair.b) is some(b)
    and of_rows.group_of.get(a.row) == of_rows.group_of.get(b.row)
}

// Compares the people of every two rows in one group, wherever they live and whichever list has
// them.
pub fn matches_within(mentions: [Mention], of_rows: Grouping) -> List<Match> {
  claim every b, second in mentions {
    every a, first in mentions[..b] {
      if of_rows.group_of.get(first.row) == of_rows.group_of.get(second.row)
          and first.row != second.row
          and may_be_one(first.person, second.person) {
        result.has(Match { pair: Pair { a, b }, is_indirect: true })
      }
    }
  }

  claim every each in result { is_within(mentions, of_rows, each.pair) }

  mentions_by_group(mentions, of_rows)
    .flat_map(members => pairs_among(mentions, members, _ => true))
    .map(pair => Match { pair, is_indirect: true })
}

// Returns every two of these mentions that are from different rows, and may be one person. Only
// those that are `is_wanted` are compared.
pub fn pairs_among(mentions: [Mention], members: [Int], is_wanted: fn(Pair) -> Bool) -> List<Pair> {
  claim every b in members {
    every a in members {
      if a < b
          and mentions.get(a) is some(first)
          and mentions.get(b) is some(second)
          and first.row != second.row
          and is_wanted(Pair { a, b })
          and may_be_one(first.person, second.person) {
        result.has(Pair { a, b })
      }
    }
  }

  claim every pair in result { members.has(pair.a) and members.has(pair.b) }

  var pairs = List<Pair>()
  for b in members {
    for a in members {
      if a >= b or mentions[a].row == mentions[b].row or not is_wanted(Pair { a, b }) { continue }
      if may_be_one(mentions[a].person, mentions[b].person) { pairs.push(Pair { a, b }) }
    }
  }

  pairs
}

// Returns a named person's name with and without its description, if it has more than one word.
fn names_of(person: Person) -> Set<List<Text>> {
  if person.role is not :named { return Set() }
  Set.of([person.name, person.own_words].filter(name => name.size > 1))
}

pub fn may_be_one(a: Person, b: Person) -> Bool {
  // With the very same name, even "Mr." and "Mrs." may be a slip of the pen.
  if a.role == b.role and a.name == b.name and people.is_full_name(a.name) { return true }
  if a.bearer.rules_out(b.bearer) { return false }
  match (a.role, b.role) {
    (:named, :named) | (:partner, :partner) => may_have_one_name(a, b)
    (:partner, _) | (_, :partner) => a.bearer is not :child and b.bearer is not :child
    else => true
  }
}

// "His son Ravi" may be "Ravi Rao", and "his elder son" may have any name.
fn may_have_one_name(a: Person, b: Person) -> Bool {
  are_names_alike(a.name, b.name)
    or a.own_words.is_empty()
    or b.own_words.is_empty()
    or are_names_alike(a.own_words, b.own_words)
}

// Names are alike if they start with the same word, as a married name may, or if each word of the
// shorter one is like a word of the longer.
fn are_names_alike(a: [Text], b: [Text]) -> Bool {
  if a[0] == b[0] and a[0].char_count() > 1 { return true }
  (shorter, longer) = if a.size <= b.size { (a, b) } else { (b, a) }
  var unmatched = longer.filter(word => not shorter.has(word))
  for word in shorter.filter(each => not longer.has(each)) {
    at = unmatched.find_where(other => words.are_alike(word, other)) else return false
    _ = unmatched.remove(at)
  }

  true
}
