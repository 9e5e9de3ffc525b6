// Lemmas for the claims in plan.stet.
part of plan

proof fn guest_is_served(
  printed: Printed,
  found: Overlaps,
  envelope: Envelope,
  names: [Int],
  wedding: Wedding,
  at: Int,
) {
  require 0 <= at < envelope.guests.size, names.size == envelope.guests.size
  require envelopes.is_filled(found, envelope), envelope.guests[at].mentions.has(names[at])
  require cards.are_those_needed(printed.cards, envelope, wedding.ceremonies)
  require every card in printed.cards {
    any ceremony, title in wedding.ceremonies {
      card.ceremony == title and cards.says_whom(card.only_for, ceremony, found, envelope, names)
    }
  }

  claim serves(printed, found, names, envelope.guests[at].mentions, wedding.ceremonies)

  guest = envelope.guests[at]
  prove every ceremony, title in wedding.ceremonies {
    every card in printed.cards {
      if card.ceremony == title {
        cards.says_whom(card.only_for, ceremony, found, envelope, names)
          and envelope.needs_card(ceremony)
      }
    }
  }

  prove every ceremony in 0..wedding.ceremonies.size {
    guest.ceremonies.has(ceremony) == envelopes.is_invited(found, guest.mentions, ceremony)
  }

  prove every row in envelope.rows {
    found.households.together(row, found.mentions[names[at]].row)
  }

  prove every ceremony in 0..wedding.ceremonies.size {
    if envelope.family_ceremonies.has(ceremony) { guest.ceremonies.has(ceremony) }
  }

  prove every ceremony, title in wedding.ceremonies {
    if guest.ceremonies.has(ceremony) {
      any card in printed.cards {
        card.ceremony == title and cards.is_for(card, found, names[at])
      }
    }
  }

  prove every ceremony, title in wedding.ceremonies {
    if not guest.ceremonies.has(ceremony) {
      every card in printed.cards { card.ceremony != title or not card.only_for.is_empty() }
    }
  }
}

proof fn everyone_is_served(
  printed: [Printed],
  found: Overlaps,
  filled: [Envelope],
  ceremonies: [Text],
) {
  require envelopes.are_filled(found, filled), printed.size == filled.size
  require every mention in 0..found.mentions.size { envelopes.is_placed(found, filled, mention) }
  require every at, envelope in filled { is_printed(printed[at], found, envelope, ceremonies) }
  claim every at, own in found.envelopes.groups {
    serves_everyone(printed[at], found, own, ceremonies)
  }
}

proof fn cards_add_up(printed: [Printed], found: Overlaps, filled: [Envelope], ceremonies: [Text]) {
  require printed.size == filled.size
  require every at, envelope in filled { is_printed(printed[at], found, envelope, ceremonies) }
  claim every ceremony, title in ceremonies {
    filled.count(envelope => envelope.needs_card(ceremony))
      == printed.sum(envelope => cards_for(envelope, title))
  }
}
