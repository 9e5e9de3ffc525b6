// Lists the insert cards that go in an envelope, and whom each is for.
import ./envelopes { Envelope }
import ./overlaps { Overlaps }
import ./wedding { Wedding }

// `only_for` is empty if the card is for everyone on the envelope.
pub data Card { ceremony: Text, only_for: List<Text> }

// There's one card for each ceremony that the envelope needs, and no other card.
pub spec fn are_those_needed(listed: [Card], envelope: Envelope, ceremonies: [Text]) -> Bool {
  every card in listed { ceremonies.has(card.ceremony) } and every ceremony, title in ceremonies {
    listed.count(card => card.ceremony == title) == Int(envelope.needs_card(ceremony))
  }
}

// This is how a card speaks of this mention.
spec fn is_display_name(shown: [u8], found: Overlaps, name: Int?) -> Bool {
  name is some(at) and found.mentions.get(at) is some(mention) and match mention.person.role {
    :companion(word) => shown == "the ".bytes + word.bytes
    else => shown == mention.person.text.bytes
  }
}

pub spec fn is_for(card: Card, found: Overlaps, name: Int) -> Bool {
  card.only_for.is_empty() or any shown in card.only_for { is_display_name(shown, found, name) }
}

// A card's note leaves out no guest who is invited, and names nobody who isn't.
pub spec fn says_whom(
  note: [Text],
  ceremony: Int,
  found: Overlaps,
  envelope: Envelope,
  names: [Int],
) -> Bool {
  if note.is_empty() {
    return is_for_everyone(envelope, ceremony)
      or not envelope.guests.any(guest => guest.ceremonies.has(ceremony))
  }

  every at, guest in envelope.guests {
    if guest.ceremonies.has(ceremony) {
      any shown in note { is_display_name(shown, found, names.get(at)) }
    }
  }
    and every shown in note {
      any at, guest in envelope.guests {
        guest.ceremonies.has(ceremony) and is_display_name(shown, found, names.get(at))
      }
    }
}

spec fn is_for_everyone(envelope: Envelope, ceremony: Int) -> Bool {
  every guest in envelope.guests { guest.ceremonies.has(ceremony) }
    and (envelope.family_ceremonies.is_empty() or envelope.family_ceremonies.has(ceremony))
}

// `names` has the mention that's printed for each guest.
pub fn for_envelope(
  found: Overlaps,
  envelope: Envelope,
  names: [Int],
  wedding: Wedding,
) -> List<Card> {
  claim are_those_needed(result, envelope, wedding.ceremonies)
  claim every card in result {
    any ceremony, title in wedding.ceremonies {
      card.ceremony == title and says_whom(card.only_for, ceremony, found, envelope, names)
    }
  }

  var needed = List<Card>()
  for ceremony, name in wedding.ceremonies {
    if not envelope.needs_card(ceremony) { continue }
    needed.push(Card { ceremony: name, only_for: only_for(found, envelope, names, ceremony) })
  }

  needed
}

fn only_for(found: Overlaps, envelope: Envelope, names: [Int], ceremony: Int) -> List<Text> {
  claim says_whom(result, ceremony, found, envelope, names)

  var invited = List<Text>()
  for at, guest in envelope.guests {
    invariant invited.size == envelope.guests[..at].count(each => each.ceremonies.has(ceremony))
    invariant every done, each in envelope.guests[..at] {
      if each.ceremonies.has(ceremony) {
        any shown in invited { is_display_name(shown, found, names.get(done)) }
      }
    }

    invariant every shown in invited {
      any done, each in envelope.guests {
        each.ceremonies.has(ceremony) and is_display_name(shown, found, names.get(done))
      }
    }

    if guest.ceremonies.has(ceremony) {
      invited.push(found.mentions[names[at]].person.display_name())
    }
  }

  is_for_family = envelope.family_ceremonies.is_empty() or envelope.family_ceremonies.has(ceremony)
  if is_for_family and invited.size == envelope.guests.size { invited.clear() }
  invited
}
