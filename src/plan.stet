// The whole job: from the rows of both lists to what the printer needs.
part proofs/plan

import ./cards { Card }
import ./choosing
import ./envelopes { Envelope }
import ./families
import ./headcount
import ./lists { Row, Side }
import ./overlaps { Overlaps }
import ./questions { Inquiry, Question }
import ./range { Range }
import ./wedding { Wedding }
import ./wording

pub data Printed {
  wording: Text,
  address: Text,
  cards: List<Card>,
  places: List<Text>,
  waits_for: List<Text> = [],  // the ids of the questions that could change it
}

pub data Plan {
  ceremonies: List<Text>,
  envelopes: List<Printed>,
  inserts: List<Int>,       // for each ceremony
  headcounts: List<Range>,  // for each ceremony
  everyone: Range,          // at one ceremony or more
  assumed_family: Range,
  questions: List<Question>,
  suggestions: List<Question>,  // Answers to these would narrow the headcount.
  unused_answers: List<Text>,
  overlaps: ProofOnly<Overlaps>,  // who was taken to be who, for the claims to speak of
}

pub fn Plan.is_ready(self) -> Bool { @questions.is_empty() }

// The envelope's wording has one mention of everyone in these rows, and its cards serve them all.
spec fn serves_everyone(
  envelope: Printed,
  found: Overlaps,
  rows: [Int],
  ceremonies: [Text],
) -> Bool {
  any names: List<Int> {
    wording.prints_each(envelope.wording, found, rows, names)
      and every at, mention in found.mentions {
        if rows.has(mention.row) {
          serves(envelope, found, names, found.guests.groups[found.guests.group_of[at]], ceremonies)
        }
      }
  }
}

// The guest is one of the `names` that are printed. Under that name, they have a card for each of
// their invitations, and a card for any other ceremony says that it's only for certain guests.
spec fn serves(
  envelope: Printed,
  found: Overlaps,
  names: [Int],
  guest: [Int],
  ceremonies: [Text],
) -> Bool {
  any name in guest {
    names.has(name) and every ceremony, title in ceremonies {
      if envelopes.is_invited(found, guest, ceremony) {
        any card in envelope.cards { card.ceremony == title and cards.is_for(card, found, name) }
      } else {
        every card in envelope.cards { card.ceremony != title or not card.only_for.is_empty() }
      }
    }
  }
}

spec fn cards_for(envelope: Printed, title: Text) -> Int {
  envelope.cards.count(card => card.ceremony == title)
}

spec fn Plan.lists_each_row_once(self) -> Bool {
  @envelopes.size == @overlaps.envelopes.groups.size
    and every at, rows in @overlaps.envelopes.groups { has_places(@envelopes[at], @overlaps, rows) }
}

spec fn has_places(envelope: Printed, found: Overlaps, rows: [Int]) -> Bool {
  envelope.places.size == rows.size and every at, place in envelope.places {
    found.rows.get(rows[at]) is some(row) and row.place == place
  }
}

pub fn make(
  take rows: List<Row>,
  wedding: Wedding,
  take inquiry: Inquiry,
  trusts_addresses: Bool = false,
  preferred: Side? = none,
) -> Plan {
  claim if succeeds {
    identical(result.overlaps.rows, old rows) and result.ceremonies == wedding.ceremonies
  }

  // A shared surname or address alone never merges two people, or their envelopes.
  claim if succeeds { result.overlaps.merges_only_as_told((old inquiry).answers) }
  claim if succeeds {
    result.overlaps.joins_rows_only_as_told((old inquiry).answers)
  }

  // Each row is on exactly one envelope.
  claim if succeeds { result.lists_each_row_once() }

  // That envelope has the text and the cards of everyone whom the row names.
  claim if succeeds {
    every at, own in result.overlaps.envelopes.groups {
      serves_everyone(result.envelopes[at], result.overlaps, own, result.ceremonies)
    }
  }

  // An envelope lists one card for a ceremony if it needs one, and otherwise none.
  claim if succeeds {
    every at, own in result.overlaps.envelopes.groups {
      every ceremony, title in result.ceremonies {
        cards_for(result.envelopes[at], title)
          == Int(envelopes.need_card(result.overlaps, own, ceremony))
      }
    }
  }

  // The cards under the envelopes add up to the quantities to print.
  claim if succeeds {
    result.inserts.size == result.ceremonies.size and every ceremony, title in result.ceremonies {
      result.inserts[ceremony] == result.envelopes.sum(envelope => cards_for(envelope, title))
    }
  }

  // --prefer can't take the place of a choice that the families made, but that wasn't used.
  claim if succeeds and preferred is not none {
    every id in result.unused_answers {
      not ((id.starts_with("name-") or id.starts_with("family-") or id.starts_with("address-"))
        and (old inquiry).answers.get(id) is some(answer)
        and answer.to_int() is not none)
    }
  }

  found = overlaps.find(rows, trusts_addresses, edit inquiry)
  filled = envelopes.fill(found)
  unnamed =
    found.households.groups.map(household => families.ask_unnamed(found, household, edit inquiry))
  var printed = filled.map(envelope => {
    household = found.households.group_of[envelope.rows[0]]
    prepare(found, envelope, unnamed[household], wedding, preferred, edit inquiry)
  })

  hold(edit printed, found, inquiry.open)
  proof everyone_is_served(printed, found, filled, wedding.ceremonies)
  proof cards_add_up(printed, found, filled, wedding.ceremonies)

  sizes = families.by_household(found, unnamed, wedding.family_size, edit inquiry)
  if preferred is not none { choosing.refuse_unused_choices(inquiry) }
  all = List.filled_by(wedding.ceremonies.size, ceremony => ceremony)
  Plan {
    ceremonies: wedding.ceremonies,
    envelopes: printed,
    inserts: envelopes.count_inserts(filled, wedding.ceremonies.size),
    headcounts: all.map(ceremony => headcount.count(found, filled, sizes, Set.of([ceremony]))),
    everyone: headcount.count(found, filled, sizes, Set.of(all)),
    assumed_family: wedding.family_size,
    questions: inquiry.open,
    suggestions: inquiry.suggestions,
    unused_answers: inquiry.unused(),
    overlaps: proof_only(found),
  }
}

// An answer can bring a family's invitations to every envelope in its household.
fn hold(edit printed: List<Printed>, found: Overlaps, open: [Question]) {
  claim printed.size == old printed.size and every at, envelope in old printed {
    printed[at] == Printed { ..envelope, waits_for: printed[at].waits_for }
  }

  // "Sector 17, Chandigarh" waits for a question about every house there.
  var held = Set<(Int, Text)>()
  for question in open {
    for row in question.rows.flat_map(
      row => found.households.groups[found.households.group_of[row]]
    ) {
      own = found.envelopes.group_of[row]
      if held.add((own, question.id)) { printed[own].waits_for.push(question.id) }
    }
  }
}

spec fn is_printed(
  printed: Printed,
  found: Overlaps,
  envelope: Envelope,
  ceremonies: [Text],
) -> Bool {
  has_places(printed, found, envelope.rows)
    and cards.are_those_needed(printed.cards, envelope, ceremonies)
    and any names: List<Int> {
      wording.prints_each(printed.wording, found, envelope.rows, names)
        and every guest in envelope.guests {
          serves(printed, found, names, guest.mentions, ceremonies)
        }
    }
}

fn prepare(
  found: Overlaps,
  envelope: Envelope,
  unnamed: Int?,
  wedding: Wedding,
  preferred: Side?,
  edit inquiry: Inquiry,
) -> Printed {
  proved require envelopes.is_filled(found, envelope)
  claim if succeeds { is_printed(result, found, envelope, wedding.ceremonies) }

  // Nothing is asked about an envelope that follows a preferred row with a full address.
  claim every at, row in found.rows {
    if succeeds
        and choosing.is_only_preferred(found, envelope.rows, preferred, at)
        and not row.address.keys.is_empty() {
      inquiry.open == old inquiry.open
    }
  }

  followed = choosing.row_to_follow(found, envelope, preferred)
  names = choosing.names(found, envelope, wedding, followed, edit inquiry)
  family = choosing.family(found, envelope, unnamed, followed, edit inquiry)
  printed = Printed {
    wording: wording.compose(found, envelope, names, family, followed),
    address: choosing.address(found, envelope, followed, edit inquiry),
    cards: cards.for_envelope(found, envelope, names, wedding),
    places: envelope.rows.map(row => found.rows[row].place),
  }

  prove every at, guest in envelope.guests {
    serves(printed, found, names, guest.mentions, wedding.ceremonies)
  } by {
    guest_is_served(printed, found, envelope, names, wedding, at)
  }

  printed
}
