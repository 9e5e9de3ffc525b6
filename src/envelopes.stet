// Puts each guest on an envelope, combines their invitations, and counts the insert cards.
part proofs/envelopes

import ./lists { Row }
import ./overlaps { Overlaps }

pub data Guest { mentions: List<Int>, ceremonies: Set<Int> }

// `family_ceremonies` is empty unless one of the rows has an "and family".
pub data Envelope { rows: List<Int>, guests: List<Guest>, family_ceremonies: Set<Int> }

// An envelope gets one card for each ceremony that anyone on it is invited to.
pub fn Envelope.needs_card(self, ceremony: Int) -> Bool {
  @family_ceremonies.has(ceremony) or @guests.any(guest => guest.ceremonies.has(ceremony))
}

// How many guests, on all the envelopes, a mention became.
spec fn appearances(envelopes: [Envelope], mention: Int) -> Int {
  envelopes.sum(envelope => envelope.guests.count(guest => guest.mentions.has(mention)))
}

// A row of this row's household invites its family to the ceremony.
pub spec fn is_family_invited(found: Overlaps, row: Int, ceremony: Int) -> Bool {
  any at, other in found.rows {
    found.households.group_of.get(at) == found.households.group_of.get(row)
      and other.party.family is not none
      and other.ceremonies.has(ceremony)
  }
}

// A row that names this guest invites them to the ceremony, or their household's family is invited.
pub spec fn is_invited(found: Overlaps, guest: [Int], ceremony: Int) -> Bool {
  any at in guest {
    found.mentions.get(at) is some(mention)
      and found.rows.get(mention.row) is some(row)
      and (row.ceremonies.has(ceremony) or is_family_invited(found, mention.row, ceremony))
  }
}

// The guest is one whole person, all of whose rows are on this envelope. They have the invitations
// that the lists give them, and no others.
spec fn belongs(found: Overlaps, guest: Guest, rows: [Int]) -> Bool {
  found.guests.groups.has(guest.mentions)
    and every at in guest.mentions {
      found.mentions.get(at) is some(mention) and rows.has(mention.row)
    }
    and every ceremony: Int {
      guest.ceremonies.has(ceremony) == is_invited(found, guest.mentions, ceremony)
    }
}

// The envelope has its household's family invitations if one of its rows has a family, and
// otherwise none.
spec fn has_its_family(found: Overlaps, envelope: Envelope) -> Bool {
  every ceremony: Int {
    envelope.family_ceremonies.has(ceremony) == any at in envelope.rows {
      found.rows.get(at) is some(row)
        and row.party.family is not none
        and is_family_invited(found, at, ceremony)
    }
  }
}

pub spec fn is_filled(found: Overlaps, envelope: Envelope) -> Bool {
  found.envelopes.groups.has(envelope.rows)
    and has_its_family(found, envelope)
    and every guest in envelope.guests { belongs(found, guest, envelope.rows) }
}

pub spec fn are_filled(found: Overlaps, envelopes: [Envelope]) -> Bool {
  envelopes.size == found.envelopes.groups.size and every at, envelope in envelopes {
    envelope.rows == found.envelopes.groups[at] and is_filled(found, envelope)
  }
}

// The mention is a guest on the envelope that its row is on.
pub spec fn is_placed(found: Overlaps, envelopes: [Envelope], at: Int) -> Bool {
  found.mentions.get(at) is some(mention)
    and found.envelopes.group_of.get(mention.row) is some(own)
    and envelopes.get(own) is some(envelope)
    and any guest in envelope.guests { guest.mentions.has(at) }
}

// One of these rows has someone who is invited, by the row itself or by its household's family.
pub spec fn need_card(found: Overlaps, rows: [Int], ceremony: Int) -> Bool {
  any at in rows {
    found.rows.get(at) is some(row)
      and (row.party.people.size > 0 or row.party.family is not none)
      and (row.ceremonies.has(ceremony) or is_family_invited(found, at, ceremony))
  }
}

pub fn fill(found: Overlaps) -> List<Envelope> {
  // Everyone that a list names is on exactly one envelope, once.
  claim every mention in 0..found.mentions.size { appearances(result, mention) == 1 }

  // It's their own row's envelope, and they and the families have just what they were invited to.
  claim every mention in 0..found.mentions.size { is_placed(found, result, mention) }
  claim are_filled(found, result)

  // So an envelope needs a card just when the lists say that it does.
  claim every envelope in result {
    every ceremony: Int {
      envelope.needs_card(ceremony) == need_card(found, envelope.rows, ceremony)
    }
  }

  by_household = found.households.groups.map(rows => family_ceremonies(found.rows, rows))
  prove every row, household in found.households.group_of {
    every ceremony: Int {
      by_household[household].has(ceremony) == is_family_invited(found, row, ceremony)
    }
  }

  var envelopes = found.envelopes.groups.map(rows => {
    has_family = rows.any(row => found.rows[row].has_family())
    shared = by_household[found.households.group_of[rows[0]]]
    Envelope { rows, guests: [], family_ceremonies: if has_family { shared } else { Set() } }
  })

  prove every envelope in envelopes { has_its_family(found, envelope) }

  for done, mentions in found.guests.groups {
    invariant every mention, guest in found.guests.group_of {
      appearances(envelopes, mention) == if guest < done { 1 } else { 0 }
    }

    invariant every mention, guest in found.guests.group_of {
      if guest < done { is_placed(found, envelopes, mention) }
    }

    invariant are_filled(found, envelopes)

    row = found.mentions[mentions[0]].row
    guest = invite(found, mentions, by_household[found.households.group_of[row]])
    prove every at in mentions { found.envelopes.together(found.mentions[at].row, row) }
    prove every at in mentions { found.households.together(found.mentions[at].row, row) }
    prove belongs(found, guest, found.envelopes.groups[found.envelopes.group_of[row]])
    envelopes[found.envelopes.group_of[row]].guests.push(guest)
  }

  prove every at, envelope in envelopes {
    every ceremony: Int {
      envelope.needs_card(ceremony) == need_card(found, envelope.rows, ceremony)
    }
  } by {
    needs_what_its_rows_do(found, envelopes, at)
  }

  envelopes
}

fn family_ceremonies(rows: [Row], household: [Int]) -> Set<Int> {
  claim every ceremony: Int {
    result.has(ceremony) == any at in household {
      rows.get(at) is some(row) and row.party.family is not none and row.ceremonies.has(ceremony)
    }
  }

  var ceremonies = Set<Int>()
  for row in household {
    if rows[row].has_family() { ceremonies.add_all(rows[row].ceremonies) }
  }

  ceremonies
}

fn invite(found: Overlaps, mentions: [Int], with_family: Set<Int>) -> Guest {
  claim result.mentions == mentions
  claim every ceremony: Int {
    result.ceremonies.has(ceremony)
      == (with_family.has(ceremony) or any at in mentions {
        found.mentions.get(at) is some(mention)
          and found.rows.get(mention.row) is some(row)
          and row.ceremonies.has(ceremony)
      })
  }

  var ceremonies = copy with_family
  for mention in mentions {
    ceremonies.add_all(found.rows[found.mentions[mention].row].ceremonies)
  }

  Guest { mentions, ceremonies }
}

// Returns the number of cards to print for each ceremony.
pub fn count_inserts(envelopes: [Envelope], ceremony_count: Size) -> List<Int> {
  claim result.size == ceremony_count
  claim every ceremony, cards in result {
    cards == envelopes.count(envelope => envelope.needs_card(ceremony))
  }

  List.filled_by(
    ceremony_count,
    ceremony => envelopes.count(envelope => envelope.needs_card(ceremony)),
  )
}
