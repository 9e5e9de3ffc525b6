// The whole job: from the rows of both lists to what the printer needs.
import ./envelopes { Envelope }
import ./lists { Row }
import ./overlaps { Overlaps }
import ./wedding { Wedding }
import ./wording

// `only_for` is empty if the card is for everyone on the envelope.
pub data Card { ceremony: Text, only_for: List<Text> }

pub data Printed { wording: Text, address: Text, cards: List<Card>, places: List<Text> }

// `inserts` has a number for each of the ceremonies.
pub data Plan { ceremonies: List<Text>, envelopes: List<Printed>, inserts: List<Int> }

pub fn make(take rows: List<Row>, wedding: Wedding) -> Plan {
  found = overlaps.find(rows)
  filled = envelopes.fill(found)
  Plan {
    ceremonies: wedding.ceremonies,
    envelopes: filled.map(envelope => prepare(found, envelope, wedding)),
    inserts: envelopes.count_inserts(filled, wedding.ceremonies.size),
  }
}

fn prepare(found: Overlaps, envelope: Envelope, wedding: Wedding) -> Printed {
  names = envelope.guests.map(guest => wording.name_choices(found, guest)[0])
  family = wording.family_choices(found, envelope).first() else ""
  address = wording.address_choices(found, envelope).first() else envelope.rows[0]
  Printed {
    wording: wording.compose(found, names, family),
    address: found.rows[address].address.text,
    cards: cards(found, envelope, names, wedding.ceremonies),
    places: envelope.rows.map(row => found.rows[row].place),
  }
}

fn cards(found: Overlaps, envelope: Envelope, names: [Int], ceremonies: [Text]) -> List<Card> {
  var needed = List<Card>()
  for ceremony, name in ceremonies {
    if not envelope.needs_card(ceremony) { continue }
    var invited = List<Text>()
    for at, guest in envelope.guests {
      if guest.ceremonies.has(ceremony) { invited.push(found.mentions[names[at]].person.label()) }
    }

    is_for_family =
      envelope.family_ceremonies.is_empty() or envelope.family_ceremonies.has(ceremony)
    if is_for_family and invited.size == envelope.guests.size { invited.clear() }
    needed.push(Card { ceremony: name, only_for: invited })
  }

  needed
}
