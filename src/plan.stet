// The whole job: from the rows of both lists to what the printer needs.
import ./cards { Card }
import ./choosing
import ./envelopes { Envelope }
import ./families
import ./headcount
import ./lists { Row }
import ./overlaps { Overlaps }
import ./questions { Inquiry, Question }
import ./range { Range }
import ./wedding { Wedding }
import ./wording

pub data Printed {
  wording: Text,
  address: Text,
  cards: List<Card>,
  places: List<Text>,
  waits_for: List<Text> = [],  // the ids of the questions that could change it
}

pub data Plan {
  ceremonies: List<Text>,
  envelopes: List<Printed>,
  inserts: List<Int>,       // for each ceremony
  headcounts: List<Range>,  // for each ceremony
  everyone: Range,          // at one ceremony or more
  assumed_family: Range,
  questions: List<Question>,
  suggestions: List<Question>,  // Answers to these would narrow the headcount.
  unused_answers: List<Text>,
}

pub fn Plan.is_ready(self) -> Bool { @questions.is_empty() }

pub fn make(take rows: List<Row>, wedding: Wedding, take inquiry: Inquiry) -> Plan {
  found = overlaps.find(rows, edit inquiry)
  filled = envelopes.fill(found)
  unnamed =
    found.households.groups.map(household => families.ask_unnamed(found, household, edit inquiry))
  var printed = filled.map(envelope => {
    household = found.households.group_of[envelope.rows[0]]
    prepare(found, envelope, unnamed[household], wedding, edit inquiry)
  })

  // An answer can bring a family's invitations to every envelope in its household.
  for question in inquiry.open {
    for row in question.rows.flat_map(
      row => found.households.groups[found.households.group_of[row]]
    ) {
      printed[found.envelopes.group_of[row]].waits_for.push_unique(question.id)
    }
  }

  sizes = families.by_household(found, unnamed, wedding.family_size, edit inquiry)
  all = List.filled_by(wedding.ceremonies.size, ceremony => ceremony)
  Plan {
    ceremonies: wedding.ceremonies,
    envelopes: printed,
    inserts: envelopes.count_inserts(filled, wedding.ceremonies.size),
    headcounts: all.map(ceremony => headcount.count(found, filled, sizes, Set.of([ceremony]))),
    everyone: headcount.count(found, filled, sizes, Set.of(all)),
    assumed_family: wedding.family_size,
    questions: inquiry.open,
    suggestions: inquiry.suggestions,
    unused_answers: inquiry.unused(),
  }
}

fn prepare(
  found: Overlaps,
  envelope: Envelope,
  unnamed: Int?,
  wedding: Wedding,
  edit inquiry: Inquiry,
) -> Printed {
  names = envelope.guests.map(guest => choosing.name(found, guest, wedding, edit inquiry))
  family = choosing.family(found, envelope, unnamed, edit inquiry)
  Printed {
    wording: wording.compose(found, envelope, names, family),
    address: choosing.address(found, envelope, edit inquiry),
    cards: cards.for_envelope(found, envelope, names, wedding),
    places: envelope.rows.map(row => found.rows[row].place),
  }
}
