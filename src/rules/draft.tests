// Compares the first draft, before any answer, with a small model of its own.
import ../cards { Card }
import ../helpers { planned, row }
import ./model { Invitation }

// Each of these is a different person at each address. `variant` is another way to write the name.
table Someone | honorific: Str | written: Str  | variant: Str {
  anil        | "Shri"         | "Anil Rao"    | "ANIL RAO"
  lakshmi     | "Dr. (Mrs.)"   | "Lakshmi Rao" | "Laxmi Rao"
  ravi        | "Mr."          | "Ravi Rao"    | "ravi rao"
  other_anil  | "Prof."        | "Anil Shah"   | "anil shah"
}

table Place | written: Str             | variant: Str {
  pune      | "12 MG Road, Pune"       | "12, M.G. Rd Pune"
  kolkata   | "7 Park Street, Kolkata" | "7 park street kolkata"
}

data Entry {
  is_first_list: Bool,
  people: (Someone, Someone),  // The row has one person if these are the same.
  place: Place,
  invitation: Invitation,
  has_honorifics: Bool,
  has_variants: Bool,
  has_family: Bool,
}

fn Entry.names(self, someone: Someone) -> Bool { @people.0 == someone or @people.1 == someone }

// Until the families answer, a woman's honorific makes another guest of the same name without one.
data Guest { someone: Someone, is_titled_woman: Bool }

fn Entry.guests(self) -> List<Guest> {
  [@people.0, @people.1].map(someone => {
    Guest { someone, is_titled_woman: @has_honorifics and someone is :lakshmi }
  })
}

fn Entry.csv(self) -> Text {
  names = Someone.all.filter(someone => @names(someone)).map(someone => {
    name = if @has_variants { someone.variant } else { someone.written }
    if @has_honorifics { "{someone.honorific} {name}" } else { "{name}" }
  })

  address = if @has_variants { @place.variant } else { @place.written }
  row(names.join(" & ") + if @has_family { " and family" } else { "" }, address, @invitation.text)
}

// The model: an envelope is the entries that are linked by naming one person at one address.
fn model_envelopes(entries: [Entry]) -> List<List<Entry>> {
  var lowest = List.filled_by(entries.size, at => at)
  for _ in entries {
    for a, first in entries {
      for b, second in entries {
        if first.place == second.place and first.guests().any(one => second.guests().has(one)) {
          lowest[a] = min(lowest[a], lowest[b])
        }
      }
    }
  }

  positions = List.filled_by(entries.size, at => at)
  positions.group_by(at => lowest[at]).map((_, group) => group.map(at => entries[at]))
}

fn times_named(text: Str, someone: Someone) -> Int {
  spellings = Set.of([someone.written.lower_ascii(), someone.variant.lower_ascii()])
  spellings.keys().sum(spelling => text.lower_ascii().count(spelling))
}

fn times_listed(card: Card, guest: Guest) -> Int {
  names = card.only_for.filter(name => name.contains("(Mrs.)") == guest.is_titled_woman)
  times_named(names.join(", "), guest.someone)
}

test "a draft matches a plain model" (drawn: List<Entry>) {
  first = drawn.first_items(8).filter(entry => entry.is_first_list)
  second = drawn.first_items(8).filter(entry => not entry.is_first_list)
  made =
    planned(first.map(entry => entry.csv()).join(""), second.map(entry => entry.csv()).join(""))
  expected = model_envelopes(first + second)
  expect made.envelopes.size == expected.size
  for at, entries in expected {
    envelope = made.envelopes[at]
    expect envelope.wording.count("and family")
      == if entries.any(entry => entry.has_family) { 1 } else { 0 }
    for someone in Someone.all {
      own = entries.filter(entry => entry.names(someone))
      guests = Set.of(own.flat_map(entry => entry.guests()).filter(one => one.someone == someone))
      expect times_named(envelope.wording, someone) == guests.size
      if own.is_empty() { continue }

      // An honorific is printed, or is there to be chosen, if any row has it.
      offered = made.questions
        .filter(question => envelope.waits_for.has(question.id))
        .flat_map(question => question.choices.map(choice => choice.meaning))
      shown = if envelope.waits_for.any(id => id.starts_with("name")) { offered } else { [] }
      if own.any(entry => entry.has_honorifics) {
        expect (shown + [envelope.wording]).any(text => text.contains("{someone.honorific} "))
      } else {
        expect not envelope.wording.contains("{someone.honorific} ")
      }

      for guest in guests {
        for ceremony in made.ceremonies {
          is_invited = entries.any(entry => {
            (entry.guests().has(guest) or entry.has_family)
              and entry.invitation.text.contains(ceremony)
          })

          has_card = envelope.cards.any(card => {
            card.ceremony == ceremony
              and (card.only_for.is_empty() or times_listed(card, guest) == 1)
          })

          expect has_card == is_invited
        }
      }
    }
  }

  expect made.inserts == made.ceremonies.map(ceremony => {
    expected.count(entries => entries.any(entry => entry.invitation.text.contains(ceremony)))
  })
}
