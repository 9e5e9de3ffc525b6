// Puts each guest on an envelope, combines their invitations, and counts the insert cards.
import ./lists { Row }
import ./overlaps { Overlaps }

pub data Guest { mentions: List<Int>, ceremonies: Set<Int> }

// `family_ceremonies` is empty unless one of the rows has an "and family".
pub data Envelope { rows: List<Int>, guests: List<Guest>, family_ceremonies: Set<Int> }

// An envelope gets one card for each ceremony that anyone on it is invited to.
pub fn Envelope.needs_card(self, ceremony: Int) -> Bool {
  @family_ceremonies.has(ceremony) or @guests.any(guest => guest.ceremonies.has(ceremony))
}

// How many guests, on all the envelopes, a mention became.
spec fn appearances(envelopes: [Envelope], mention: Int) -> Int {
  envelopes.sum(envelope => envelope.guests.count(guest => guest.mentions.has(mention)))
}

spec fn keeps_invitations(found: Overlaps, guest: Guest) -> Bool {
  every at in guest.mentions {
    found.mentions.get(at) is some(mention)
      and found.rows.get(mention.row) is some(row)
      and every ceremony in row.ceremonies { guest.ceremonies.has(ceremony) }
  }
}

pub fn fill(found: Overlaps) -> List<Envelope> {
  // Everyone that a list names is on exactly one envelope, once.
  claim every mention in 0..found.guests.group_of.size { appearances(result, mention) == 1 }

  // They keep each invitation that any row gave them.
  claim every envelope in result {
    every guest in envelope.guests { keeps_invitations(found, guest) }
  }

  by_household = found.households.groups.map(rows => family_ceremonies(found.rows, rows))
  var envelopes = found.envelopes.groups.map(rows => {
    has_family = rows.any(row => found.rows[row].has_family())
    shared = by_household[found.households.group_of[rows[0]]]
    Envelope { rows, guests: [], family_ceremonies: if has_family { shared } else { Set() } }
  })

  for done, mentions in found.guests.groups {
    invariant every mention, guest in found.guests.group_of {
      appearances(envelopes, mention) == if guest < done { 1 } else { 0 }
    }

    invariant every envelope in envelopes {
      every guest in envelope.guests { keeps_invitations(found, guest) }
    }

    row = found.mentions[mentions[0]].row
    guest = invite(found, mentions, by_household[found.households.group_of[row]])
    envelopes[found.envelopes.group_of[row]].guests.push(guest)
  }

  envelopes
}

fn family_ceremonies(rows: [Row], household: [Int]) -> Set<Int> {
  var ceremonies = Set<Int>()
  for row in household {
    if rows[row].has_family() { ceremonies.add_all(rows[row].ceremonies) }
  }

  ceremonies
}

fn invite(found: Overlaps, mentions: [Int], with_family: Set<Int>) -> Guest {
  claim result.mentions == mentions and keeps_invitations(found, result)

  var ceremonies = copy with_family
  for mention in mentions {
    ceremonies.add_all(found.rows[found.mentions[mention].row].ceremonies)
  }

  Guest { mentions, ceremonies }
}

// Returns the number of cards to print for each ceremony.
pub fn count_inserts(envelopes: [Envelope], ceremony_count: Size) -> List<Int> {
  claim result.size == ceremony_count
  claim every ceremony, cards in result {
    cards == envelopes.count(envelope => envelope.needs_card(ceremony))
  }

  List.filled_by(
    ceremony_count,
    ceremony => envelopes.count(envelope => envelope.needs_card(ceremony)),
  )
}
