// Chooses what to print where the rows of one envelope disagree, and asks the families which is
// right. Until they answer, the draft has the first choice. An envelope that follows a preferred
// row has that row's choice, unasked, but an answer still stands.
import ./counts { plus }
import ./envelopes { Envelope, Guest }
import ./lists { Side }
import ./overlaps { Overlaps }
import ./party { Person }
import ./problems
import ./questions { Choice, Inquiry, Question }
import ./vocabulary { essential_words }
import ./wedding { Wedding }

// The rows are from both lists, and this is the only one from the preferred list.
pub spec fn is_only_preferred(found: Overlaps, rows: [Int], preferred: Side?, row: Int) -> Bool {
  rows.has(row)
    and preferred == found.rows.get(row)?.side
    and preferred is not none
    and rows.count(at => preferred == found.rows.get(at)?.side) == 1
    and rows.size > 1
}

// Returns the envelope's row from the preferred list, if it has just one, and others besides.
pub fn row_to_follow(found: Overlaps, envelope: Envelope, preferred: Side?) -> Int? {
  claim every row: Int {
    (result == row) == is_only_preferred(found, envelope.rows, preferred, row)
  }

  side = try preferred
  [row] = envelope.rows.filter(row => found.rows[row].side == side) else return none
  if envelope.rows.size > 1 { row } else { none }
}

// Returns the mention whose wording is printed for each guest.
pub fn names(
  found: Overlaps,
  envelope: Envelope,
  wedding: Wedding,
  followed: Int?,
  edit inquiry: Inquiry,
) -> List<Int> {
  claim if succeeds {
    result.size == envelope.guests.size
      and every at, guest in envelope.guests { guest.mentions.has(result[at]) }
  }

  claim if succeeds and followed is not none { inquiry.open == old inquiry.open }

  chosen = envelope.guests.map(guest => name(found, guest, wedding, followed, edit inquiry))

  // Another row's "and mother" or "husband Anil" needs a name to follow, and "wife" is none.
  hosts = chosen
    .filter(each => followed != found.mentions[each.wanted].row)
    .filter_map(each => found.host_of(each.wanted))
  chosen.map(each => {
    needs_name = found.mentions[each.wanted].person.is_unnamed()
      and hosts.any(host => found.guests.together(host, each.wanted))
    if needs_name { each.usual } else { each.wanted }
  })
}

// Two mentions of a guest. The `usual` one would be printed if no row were followed.
data Name { usual: Int, wanted: Int }

fn name(
  found: Overlaps,
  guest: Guest,
  wedding: Wedding,
  followed: Int?,
  edit inquiry: Inquiry,
) -> Name {
  claim if succeeds {
    guest.mentions.has(result.usual) and guest.mentions.has(result.wanted)
  }

  choices = name_choices(found, guest, wedding)
  options = choices.map(at => {
    mention = found.mentions[at]
    Option { text: mention.person.text, row: mention.row }
  })

  text = "How should this guest's name be printed?"
  answer = pick(found, "name", text, options, is_asked: followed is none, edit inquiry)
  usual = choices[answer else 0]
  own = guest.mentions.first_where(at => followed == found.mentions[at].row)
    else return Name { usual, wanted: usual }

  // If the words are the same, either row may have a "Mr. & Mrs. Anil Rao" to keep in one piece.
  is_own = if found.mentions[own].person.text == found.mentions[usual].person.text {
    found.rows[found.mentions[own].row].party.people.size > 1
  } else {
    answer is none
  }

  Name { usual, wanted: if is_own { own } else { usual } }
}

// Returns the mentions whose wording could be printed for a guest, best first. One is left out only
// if another has all of its words, so "Dr. Anil Rao" replaces "Anil Rao" but not "Shri Anil Rao".
fn name_choices(found: Overlaps, guest: Guest, wedding: Wedding) -> List<Int> {
  claim every at in result { guest.mentions.has(at) }

  // Taking names from the row with the most people keeps "Mr. & Mrs. Anil Rao" in one piece.
  ranked = guest.mentions.sorted_by(at => -found.rows[found.mentions[at].row].party.people.size)
  fullest(
    ranked,
    (a, b) => says_all_of(found.mentions[a].person, found.mentions[b].person, wedding),
  )
}

fn says_all_of(person: Person, other: Person, wedding: Wedding) -> Bool {
  if other.role is :companion(_) { return true }

  // A word can be there twice, as in "Sri Sri" and "Kumari Meena Kumari".
  (keys, others) = (wedding.name_keys(person.text), wedding.name_keys(other.text))
  others.all(key => keys.count(word => word == key) >= others.count(word => word == key))
}

pub fn family(
  found: Overlaps,
  envelope: Envelope,
  unnamed: Int?,
  followed: Int?,
  edit inquiry: Inquiry,
) -> Text {
  claim if succeeds and followed is not none { inquiry.open == old inquiry.open }

  options = family_choices(found, envelope, unnamed).map(((row, text)) => Option { text, row })
  own = if followed is some(row) { preferred_phrase(found, envelope, row, unnamed) } else { none }

  if options.is_empty() { return own else "" }
  text = "How should the envelope for {found.rows[options[0].row].describe()} speak of the family?"
  answer = pick(found, "family", text, options, is_asked: followed is none, edit inquiry)

  // A family that only the other list invites has to stay on the envelope.
  if answer is some(at) { options[at].text } else { own else options[0].text }
}

// Returns the different ways in which the rows speak of the family, such as " and family", each
// with the first row that has it. `unnamed` is the families' answer about an "and 2 kids".
fn family_choices(found: Overlaps, envelope: Envelope, unnamed: Int?) -> List<(Int, Text)> {
  phrases = envelope.rows.filter_map(row => (row, try family_phrase(found, row, unnamed)))
  phrases.group_by(((_, phrase)) => essential_words(phrase)).map((_, same) => same[0])
}

// A preferred row keeps its "+3", unless the envelope has more names than the row does.
fn preferred_phrase(found: Overlaps, envelope: Envelope, row: Int, unnamed: Int?) -> Text? {
  party = found.rows[row].party
  family = try party.family
  if party.people.size == envelope.guests.size and not family.says_who { return family.text }
  family_phrase(found, row, unnamed)
}

fn family_phrase(found: Overlaps, row: Int, unnamed: Int?) -> Text? {
  family = try found.rows[row].party.family
  size = family.size else return family.text

  // "+3" becomes "+2" once one of the three is named, but "3 kids" only if the families say so.
  left = if family.says_who { unnamed else size } else { size - found.named_besides(row) }
  if left >= size { family.text } else if left > 0 { plus(left) } else { none }
}

pub fn address(found: Overlaps, envelope: Envelope, followed: Int?, edit inquiry: Inquiry) -> Text {
  // A preferred row's full address isn't asked about, and only an answer can replace it.
  claim if succeeds
      and followed is some(row)
      and envelope.rows.has(row)
      and found.rows.get(row) is some(own)
      and not own.address.keys.is_empty() {
    inquiry.open == old inquiry.open
      and (result == own.address.text
        or any id, _ in inquiry.answers { id.starts_with("address-") })
  }

  options =
    address_choices(found, envelope).map(row => Option { text: found.rows[row].address.text, row })
  if options.is_empty() { return short_address(found, envelope, edit inquiry) }
  text = "Where should the envelope for \"{found.rows[options[0].row].text}\" go?"
  own = if followed is some(row) and found.rows[row].address.key() is not none { row } else { none }
  answer = pick(found, "address", text, options, is_asked: own is none, edit inquiry)
  if answer is none and own is some(row) { return found.rows[row].address.text }
  options[answer else 0].text
}

// Returns the rows whose address could be printed. There are none if no row has a full address.
fn address_choices(found: Overlaps, envelope: Envelope) -> List<Int> {
  claim every at in envelope.rows {
    if found.rows.get(at) is some(row) and not row.address.keys.is_empty() { not result.is_empty() }
  }

  rows = envelope.rows.filter(row => found.rows[row].address.key() is not none)
  fullest(rows, (a, b) => found.rows[a].address.includes(found.rows[b].address))
}

fn short_address(found: Overlaps, envelope: Envelope, edit inquiry: Inquiry) -> Text {
  at = envelope.rows.max_by(row => found.rows[row].address.text.size)
    else panic("an envelope has a row")
  row = found.rows[at]
  question = Question {
    id: questions.id("address", [row.fingerprint]),
    text: "{row.describe()} has no full address. Can it be added to the list?",
    choices: [Choice { answer: "by-hand", meaning: "no, print it as it is" }],
    rows: [at],
  }

  if inquiry.decision(question) is none { inquiry.leave_open(question) }
  row.address.text
}

// A question's id changes with its options. The families would then be asked again, but a preferred
// row would be printed unasked, even if it's what they turned down.
pub fn refuse_unused_choices(inquiry: Inquiry) {
  problems.refuse_any(
    inquiry.unused().filter(id => is_a_choice(id, inquiry.answers[id])).map(id => {
      "the answer to {id} fits no question, so --prefer could override it; remove it, and settle that envelope without --prefer"
    })
  )
}

fn is_a_choice(id: Str, answer: Str) -> Bool {
  ["name-", "family-", "address-"].any(topic => id.starts_with(topic))
    and answer.to_int() is not none
}

// Leaves out each item that another includes. Of two that include each other, the first stays.
fn fullest(items: [Int], includes: fn(Int, Int) -> Bool) -> List<Int> {
  claim result.is_empty() == items.is_empty()
  claim every item in result { items.has(item) }

  var kept = List<Int>()
  for item in items {
    if kept.any(other => includes(other, item)) { continue }
    kept.retain(other => not includes(item, other))
    kept.push(item)
  }

  kept
}

// Something that could be printed, and the row that it's from.
data Option { text: Text, row: Int }

// Returns the option that the families chose, if there are several and they've answered.
fn pick(
  found: Overlaps,
  topic: Str,
  text: Str,
  options: [Option],
  is_asked: Bool,
  edit inquiry: Inquiry,
) -> Int? {
  if options.size == 1 { return none }

  // The id covers the options in order, so that a number can't come to mean another one.
  question = Question {
    id: questions.id(
      topic,
      options.map(option => "{found.rows[option.row].fingerprint}\t{option.text}"),
    ),
    text,
    choices: List.filled_by(options.size, at => {
      place = found.rows[options[at].row].place
      Choice { answer: "{at + 1}", meaning: "\"{options[at].text.trim()}\" ({place})" }
    }),
    rows: options.map(option => option.row),
  }

  answer = inquiry.decision(question)
  if answer is none and is_asked { inquiry.leave_open(question) }
  answer
}
