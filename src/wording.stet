// Words an envelope, from the names and the family phrase that choosing.stet has chosen. Those are
// printed as the lists have them. What's added is only a "," or an "&" between names, a surname
// that a row shares, and a total such as "+2" in place of bare numbers.
part proofs/wording

import ./counts { bare_number, plus }
import ./envelopes { Envelope }
import ./lists { Row }
import ./ordering
import ./overlaps { Overlaps }
import ./party { Person }
import ./people { Mention }
import ./vocabulary { essential_words }

// `joiner` is set if the piece makes no sense without its own, as in " +1", or if a preferred row
// has one for it.
data Piece { source: Source, text: Text, joiner: Text? = none, surname: Text = "", people: Int = 1 }

// Whom a piece stands for. Two guests who are both "Ravi" need a piece each.
type Source = mention(Int) | row(Int)

// The wording has each mention's text as it was written, and not only as a part of another's, as
// "Ravi" is in "Ravindra". Each has a piece of the wording to itself, unless that's all of its
// row's names, as in "Mr. & Mrs. Anil Rao", or the wording is a whole row that has each of these
// names as often. A "+1" may be counted in a larger number instead.
pub spec fn prints_each(text: [u8], found: Overlaps, rows: [Int], names: [Int]) -> Bool {
  has_a_piece_for_each(text, found, names) or any at in rows {
    found.rows.get(at) is some(row) and text == row.text and names_just(row, found, names)
  }
}

spec fn has_a_piece_for_each(text: [u8], found: Overlaps, names: [Int]) -> Bool {
  opaque
  any pieces: List<Piece> {
    has_in_turn(text, pieces)
      and (every at in names { has_piece(pieces, found, at) }
        or (has_total(text) and every at in names { has_piece_unless_plus_one(pieces, found, at) }))
  }
}

// The text has these pieces one after another, so no two of them overlap.
spec fn has_in_turn(text: [u8], pieces: [Piece]) -> Bool {
  last = pieces.last() else return true
  any start in 0..=text.size {
    text[start..].starts_with(last.text) and has_in_turn(text[..start], pieces[..pieces.size - 1])
  }
}

spec fn has_piece(pieces: [Piece], found: Overlaps, at: Int) -> Bool {
  found.mentions.get(at) is some(mention)
    and (has_text(pieces, :mention(at), mention.person.text)
      or (found.rows.get(mention.row) is some(row)
        and has_text(pieces, :row(mention.row), shares_of(row.party.people))))
}

spec fn has_piece_unless_plus_one(pieces: [Piece], found: Overlaps, at: Int) -> Bool {
  found.mentions.get(at) is some(mention)
    and (mention.person.is_plus_one()
      or has_text(pieces, :mention(at), mention.person.text)
      or (found.rows.get(mention.row) is some(row)
        and has_text(
          pieces,
          :row(mention.row),
          shares_of(row.party.people.filter(person => not person.is_plus_one())),
        )))
}

spec fn has_text(pieces: [Piece], source: Source, text: [u8]) -> Bool {
  any piece in pieces { piece.source == source and piece.text == text }
}

spec fn shares_of(people: [Person]) -> [u8] { people.flat_map(person => person.share.bytes) }

spec fn has_total(text: [u8]) -> Bool {
  any total: Int { total >= 2 and text.contains(plus(total)) }
}

spec fn names_just(row: Row, found: Overlaps, names: [Int]) -> Bool {
  every at in names { 0 <= at < found.mentions.size }
    and is_permutation(
      row.party.people.map(person => person.text),
      names.map(at => found.mentions[at].person.text),
    )
}

// `names` has the mention to print for each guest, and `family` may be empty. `followed` is the
// preferred row, if the envelope follows one.
pub fn compose(
  found: Overlaps,
  envelope: Envelope,
  names: [Int],
  family: Str,
  followed: Int?,
) -> Text {
  claim prints_each(result, found, envelope.rows, names)

  texts = names.map(at => found.mentions[at].person.text).sorted()
  whole = envelope.rows.first_where(row => {
    has_exactly(found.rows[row], texts, family)
      and (followed is none or (followed == row and found.rows[row].family_text() == family))
  })

  if whole is some(row) and (followed is not none or not has_names_first(found.rows[row])) {
    prove names_just(found.rows[row], found, names) by {
      permutation_transitive(
        found.rows[row].party.people.map(person => person.text),
        texts,
        names.map(at => found.mentions[at].person.text),
      )
    }

    return found.rows[row].text
  }

  names_first(found, names, family, followed, is_as_written: whole is not none)
}

// Says whether a row has these names, which are sorted, and this family.
fn has_exactly(row: Row, names: [Text], family: Str) -> Bool {
  claim if result {
    is_permutation(row.party.people.map(person => person.text), names)
  }

  row.party.people.map(person => person.text).sorted() == names
    and essential_words(row.family_text()) == essential_words(family)
}

// Says whether a row is no more than its names and then its family, so that nothing is moved or
// lost when it's put together from those.
fn has_names_first(row: Row) -> Bool {
  row.text == "{party.wording_of(row.party.people)}{row.family_text()}"
}

// If a row has just these names and this family, they stay `is_as_written`, even as "+1 +2".
fn names_first(
  found: Overlaps,
  names: [Int],
  family: Str,
  followed: Int?,
  is_as_written: Bool,
) -> Text {
  claim has_a_piece_for_each(result, found, names)

  if names.is_empty() { return family.trim_prefix(" & ") }
  order = ordering.arrange(found, ordering.row_first(found, names, followed))
  pieces = pieces_for(found, order, followed)
  if not is_as_written and total_of_numbers(found, order, family) is some(total) {
    phrase = if bare_number(family) is none { family } else { "" }
    named = without_plus_ones(found, pieces)
    text = join(named, plus(total) + phrase)
    prove has_total(text) and every at in names { has_piece_unless_plus_one(named, found, at) }
    return text
  }

  join(pieces, family)
}

// Returns a piece for each of these mentions, except that a row whose names are all printed
// together keeps its own wording.
fn pieces_for(found: Overlaps, order: [Int], followed: Int?) -> List<Piece> {
  claim every at in order { has_piece(result, found, at) }

  unbroken = ordering.unbroken_rows(found, order)
  var pieces = List<Piece>(), whole_rows = Set<Int>()
  for done, at in order {
    invariant every earlier in order[..done] { has_piece(pieces, found, earlier) }
    invariant every whole in whole_rows {
      found.rows.get(whole) is some(row)
        and has_text(pieces, :row(whole), shares_of(row.party.people))
    }

    Mention { row, person, .. } = found.mentions[at]
    joiner = if done == 0 { none } else { joiner_in(found, followed, order[done - 1], at) }
    if not unbroken.has(row) {
      next = order.get(done + 1).map(other => found.mentions[other].person)
      pieces.push(Piece {
        source: :mention(at),
        text: person.text,
        joiner: if person.is_unnamed() { person.joiner } else { joiner },
        surname: missing_surname(person, next),
      })
    } else if whole_rows.add(row) {
      pieces.push(row_piece(row, found.rows[row].party.people, joiner))
    }
  }

  pieces
}

fn row_piece(row: Int, people: [Person], take joiner: Text?) -> Piece {
  claim result.source == :row(row) and result.text == shares_of(people)

  Piece { source: :row(row), text: party.wording_of(people), joiner, people: people.size }
}

fn without_plus_ones(found: Overlaps, pieces: [Piece]) -> List<Piece> {
  claim every at in 0..found.mentions.size {
    if has_piece(pieces, found, at) { has_piece_unless_plus_one(result, found, at) }
  }

  pieces.filter_map(piece => match piece.source {
    :mention(at) => if found.mentions[at].person.is_plus_one() { none } else { piece }
    :row(at) => row_piece(
      at,
      found.rows[at].party.people.filter(person => not person.is_plus_one()),
      piece.joiner,
    )
  })
}

// If two bare numbers would be side by side, as in "+1 +2", returns the total of all of them.
fn total_of_numbers(found: Overlaps, order: [Int], family: Str) -> Int? {
  claim if result is some(total) { total >= 2 }

  numbers =
    order.map(at => Int(found.mentions[at].person.is_plus_one())) + [bare_number(family) else 0]
  if any at in 1..numbers.size { numbers[at - 1] > 0 and numbers[at] > 0 } {
    numbers.sum()
  } else {
    none
  }
}

// Returns the words that join two guests in the followed row, if they suit the names to be printed.
fn joiner_in(found: Overlaps, followed: Int?, before: Int, at: Int) -> Text? {
  own = try found.mention_in(followed, at)
  if found.mention_in(followed, before) != own - 1 { return none }

  // A " +" needs its number, a bracket needs its pair, and "with sons" can't lead to "son Ravi".
  person = found.mentions[own].person
  if person.is_unnamed() or person.joiner.has('(') or person.joiner.has(')') { return none }
  if own != at and found.mentions[at].person.relative_of is not none { return none }
  person.joiner
}

// The Anil of "Anil & Sita Rao" needs his " Rao", unless the next name has it too.
fn missing_surname(person: Person, next: Person?) -> Text {
  is_shared = next is some(other)
    and not other.is_unnamed()
    and other.own_words.last() == person.own_words.last()
  if is_shared or person.shared_surname.is_empty() { "" } else { " {person.shared_surname}" }
}

fn join(pieces: [Piece], ending: Str) -> Text {
  claim has_in_turn(result, pieces) and result.ends_with(ending)

  last_joiner = if pieces.all(piece => piece.people == 1) { " & " } else { ", " }
  var text = ""
  for at, piece in pieces {
    // Each piece is added after all the earlier ones, even if its text is there already.
    invariant has_in_turn(text, pieces[..at])

    usual = if at == pieces.size - 1 { last_joiner } else { ", " }
    joiner = if at == 0 { "" } else { piece.joiner else usual }
    proof piece_is_added(text, joiner, pieces, at)
    text.add(joiner)
    text.add(piece.text)
    text.add(piece.surname)
  }

  text + ending
}
