// Words an envelope. All of its text is taken from the lists as it was written.
part proofs/wording

import ./counts { bare_number }
import ./envelopes { Envelope, Guest }
import ./lists { Row }
import ./ordering
import ./overlaps { Overlaps }
import ./party { Person }
import ./people { Mention }
import ./vocabulary { essential_words }
import ./wedding { Wedding }

// Returns the mentions whose wording could be printed for a guest, best first. One is left out only
// if another has all of its words, so "Dr. Anil Rao" replaces "Anil Rao" but not "Shri Anil Rao".
pub fn name_choices(found: Overlaps, guest: Guest, wedding: Wedding) -> List<Int> {
  claim every at in result { guest.mentions.has(at) }

  // Taking names from the row with the most people keeps "Mr. & Mrs. Anil Rao" in one piece.
  ranked = guest.mentions.sorted_by(at => -found.rows[found.mentions[at].row].party.people.size)
  fullest(
    ranked,
    (a, b) => says_all_of(found.mentions[a].person, found.mentions[b].person, wedding),
  )
}

fn says_all_of(person: Person, other: Person, wedding: Wedding) -> Bool {
  if other.role is :companion(_) { return true }

  // A word can be there twice, as in "Sri Sri" and "Kumari Meena Kumari".
  (keys, others) = (wedding.name_keys(person.text), wedding.name_keys(other.text))
  others.all(key => keys.count(word => word == key) >= others.count(word => word == key))
}

// Returns the rows whose address could be printed. There are none if no row has a full address.
pub fn address_choices(found: Overlaps, envelope: Envelope) -> List<Int> {
  claim every at in envelope.rows {
    if found.rows.get(at) is some(row) and not row.address.keys.is_empty() { not result.is_empty() }
  }

  rows = envelope.rows.filter(row => found.rows[row].address.key() is not none)
  fullest(rows, (a, b) => found.rows[a].address.includes(found.rows[b].address))
}

// Leaves out each item that another includes. Of two that include each other, the first stays.
fn fullest(items: [Int], includes: fn(Int, Int) -> Bool) -> List<Int> {
  claim result.is_empty() == items.is_empty()
  claim every item in result { items.has(item) }

  var kept = List<Int>()
  for item in items {
    if kept.any(other => includes(other, item)) { continue }
    kept.retain(other => not includes(item, other))
    kept.push(item)
  }

  kept
}

// Returns the different ways in which the rows speak of the family, such as " and family", each
// with the first row that has it. `unnamed` is the families' answer about an "and 2 kids".
pub fn family_choices(found: Overlaps, envelope: Envelope, unnamed: Int?) -> List<(Int, Text)> {
  phrases = envelope.rows.filter_map(row => (row, try family_phrase(found, row, unnamed)))
  phrases.group_by(((_, phrase)) => essential_words(phrase)).map((_, same) => same[0])
}

// A preferred row keeps its "+3", unless the envelope has more names than the row does.
pub fn preferred_phrase(found: Overlaps, envelope: Envelope, row: Int, unnamed: Int?) -> Text? {
  party = found.rows[row].party
  family = try party.family
  if party.people.size == envelope.guests.size and not family.says_who { return family.text }
  family_phrase(found, row, unnamed)
}

fn family_phrase(found: Overlaps, row: Int, unnamed: Int?) -> Text? {
  family = try found.rows[row].party.family
  size = family.size else return family.text

  // "+3" becomes "+2" once one of the three is named, but "3 kids" only if the families say so.
  left = if family.says_who { unnamed else size } else { size - found.named_besides(row) }
  if left >= size { family.text } else if left > 0 { plus(left) } else { none }
}

spec fn has_total(text: [u8]) -> Bool {
  any total: Int { total >= 2 and text.contains(plus(total)) }
}

fn plus(number: Int) -> Text { " +{number}" }

// The wording has each mention's text as it was written, and not only as a part of another's, as
// "Ravi" is in "Ravindra". Each has a piece of the wording to itself, unless that's all of its
// row's names, as in "Mr. & Mrs. Anil Rao", or the wording is a whole row that has each of these
// names as often. A "+1" may be counted in a larger number instead.
pub spec fn prints_each(text: [u8], found: Overlaps, rows: [Int], names: [Int]) -> Bool {
  has_a_piece_for_each(text, found, names) or any at in rows {
    found.rows.get(at) is some(row) and text == row.text and names_just(row, found, names)
  }
}

spec fn has_a_piece_for_each(text: [u8], found: Overlaps, names: [Int]) -> Bool {
  any pieces: List<Piece> {
    has_in_turn(text, pieces) and any is_added_up: Bool {
      (not is_added_up or has_total(text))
        and every at in names { has_piece(pieces, found, at, is_added_up) }
    }
  }
}

spec fn names_just(row: Row, found: Overlaps, names: [Int]) -> Bool {
  every at in names { 0 <= at < found.mentions.size }
    and is_permutation(
      row.party.people.map(person => person.text),
      names.map(at => found.mentions[at].person.text),
    )
}

// `names` has the mention to print for each guest, and `family` may be empty. `followed` is the
// preferred row, if the envelope follows one.
pub fn compose(
  found: Overlaps,
  envelope: Envelope,
  names: [Int],
  family: Str,
  followed: Int?,
) -> Text {
  claim prints_each(result, found, envelope.rows, names)

  texts = names.map(at => found.mentions[at].person.text).sorted()
  whole = envelope.rows.first_where(row => {
    has_exactly(found.rows[row], texts, family)
      and (followed is none or (followed == row and found.rows[row].family_text() == family))
  })

  if whole is some(row) and (followed is not none or not has_names_first(found.rows[row])) {
    prove names_just(found.rows[row], found, names) by {
      permutation_transitive(
        found.rows[row].party.people.map(person => person.text),
        texts,
        names.map(at => found.mentions[at].person.text),
      )
    }

    return found.rows[row].text
  }

  names_first(found, names, family, followed, is_as_written: whole is not none)
}

// Says whether a row has these names, which are sorted, and this family.
fn has_exactly(row: Row, names: [Text], family: Str) -> Bool {
  claim if result {
    is_permutation(row.party.people.map(person => person.text), names)
  }

  row.party.people.map(person => person.text).sorted() == names
    and essential_words(row.family_text()) == essential_words(family)
}

// Says whether a row is no more than its names and then its family, so that nothing is moved or
// lost when it's put together from those.
fn has_names_first(row: Row) -> Bool { row.text == "{row.party.people_text}{row.family_text()}" }

fn names_first(
  found: Overlaps,
  names: [Int],
  family: Str,
  followed: Int?,
  is_as_written: Bool,
) -> Text {
  claim has_a_piece_for_each(result, found, names)

  if names.is_empty() { return family.trim_prefix(" & ") }

  // A row whose names are all printed together keeps its own wording.
  order = ordering.arrange(found, ordering.row_first(found, names, followed))
  unbroken = ordering.unbroken_rows(found, order)
  total = if is_as_written { none } else { total_of_numbers(found, order, family) }
  is_added_up = total is not none
  var pieces = List<Piece>(), whole_rows = Set<Int>()
  for done, at in order {
    invariant every earlier in order[..done] { has_piece(pieces, found, earlier, is_added_up) }
    invariant every whole in whole_rows { has_row_piece(pieces, found, whole, is_added_up) }

    Mention { row, person, .. } = found.mentions[at]
    if is_added_up and person.is_plus_one { continue }
    party = found.rows[row].party
    joiner = if done == 0 { none } else { joiner_in(found, followed, order[done - 1], at) }
    if not unbroken.has(row) {
      next = order.get(done + 1).map(other => found.mentions[other].person)
      pieces.push(Piece {
        source: :mention(at),
        text: person.text,
        joiner: if person.is_unnamed() { person.joiner } else { joiner },
        surname: missing_surname(person, next),
      })
    } else if whole_rows.add(row) {
      pieces.push(Piece {
        source: :row(row),
        text: if is_added_up { party.names_text } else { party.people_text },
        joiner,
        people: party.people.count(each => not (is_added_up and each.is_plus_one)),
      })
    }
  }

  text = join(pieces)
  ending: Text = if total is some(number) {
    plus(number) + if bare_number(family) is none { family } else { "" }
  } else {
    family
  }

  proof more_text_keeps_pieces(text, ending, pieces)
  prove not is_added_up or has_total(text + ending)
  prove every at in names { has_piece(pieces, found, at, is_added_up) }
  text + ending
}

// If two bare numbers would be side by side, as in "+1 +2", returns the total of all of them.
fn total_of_numbers(found: Overlaps, order: [Int], family: Str) -> Int? {
  claim if result is some(total) { total >= 2 }

  numbers =
    order.map(at => Int(found.mentions[at].person.is_plus_one)) + [bare_number(family) else 0]
  if any at in 1..numbers.size { numbers[at - 1] > 0 and numbers[at] > 0 } {
    numbers.sum()
  } else {
    none
  }
}

// Returns the words that join two guests in the followed row, if they suit the names to be printed.
fn joiner_in(found: Overlaps, followed: Int?, before: Int, at: Int) -> Text? {
  own = try found.mention_in(followed, at)
  if found.mention_in(followed, before) != own - 1 { return none }

  // A " +" needs its number, a bracket needs its pair, and "with sons" can't lead to "son Ravi".
  person = found.mentions[own].person
  if person.is_unnamed() or person.joiner.has('(') or person.joiner.has(')') { return none }
  if own != at and found.mentions[at].person.relative_of is not none { return none }
  person.joiner
}

// The Anil of "Anil & Sita Rao" needs his " Rao", unless the next name has it too.
fn missing_surname(person: Person, next: Person?) -> Text {
  is_shared = next is some(other)
    and not other.is_unnamed()
    and other.own_words.last() == person.own_words.last()
  if is_shared or person.shared_surname.is_empty() { "" } else { " {person.shared_surname}" }
}

spec fn has_piece(pieces: [Piece], found: Overlaps, at: Int, is_added_up: Bool) -> Bool {
  found.mentions.get(at) is some(mention)
    and ((is_added_up and mention.person.is_plus_one)
      or has_row_piece(pieces, found, mention.row, is_added_up)
      or any piece in pieces {
        piece.source == :mention(at) and piece.text == mention.person.text
      })
}

spec fn has_row_piece(pieces: [Piece], found: Overlaps, at: Int, is_added_up: Bool) -> Bool {
  found.rows.get(at) is some(row) and any piece in pieces {
    piece.source == :row(at)
      and piece.text == if is_added_up { row.party.names_text } else { row.party.people_text }
  }
}

// The text has these pieces one after another, so no two of them overlap.
spec fn has_in_turn(text: [u8], pieces: [Piece]) -> Bool {
  last = pieces.last() else return true
  any start in 0..=text.size {
    text[start..].starts_with(last.text) and has_in_turn(text[..start], pieces[..pieces.size - 1])
  }
}

// `joiner` is set if the piece makes no sense without its own, as in " +1", or if a preferred row
// has one for it.
data Piece { source: Source, text: Text, joiner: Text? = none, surname: Text = "", people: Int = 1 }

// Whom a piece stands for. Two guests who are both "Ravi" need a piece each.
type Source = mention(Int) | row(Int)

fn join(pieces: [Piece]) -> Text {
  claim has_in_turn(result, pieces)

  last_joiner = if pieces.all(piece => piece.people == 1) { " & " } else { ", " }
  var text = ""
  for at, piece in pieces {
    // Each piece is added after all the earlier ones, even if its text is there already.
    invariant has_in_turn(text, pieces[..at])

    usual = if at == pieces.size - 1 { last_joiner } else { ", " }
    joiner = if at == 0 { "" } else { piece.joiner else usual }
    proof piece_is_added(text, joiner, pieces, at)
    text.add(joiner)
    text.add(piece.text)
    text.add(piece.surname)
  }

  text
}
