// Tries the rules in NOTES.md on generated lists, by what the printer is finally given.
import sim
import ./helpers { planned, read_rows, row, sample_wedding }
import ./lists
import ./plan { Plan }
import ./problems { Problems }
import ./questions { Inquiry }
import ./wedding

// Each of these is a different person at each address. `variant` is another way to write the name.
table Someone | honorific: Str | written: Str  | variant: Str {
  anil        | "Shri"         | "Anil Rao"    | "ANIL RAO"
  lakshmi     | "Dr. (Mrs.)"   | "Lakshmi Rao" | "Laxmi Rao"
  ravi        | "Mr."          | "Ravi Rao"    | "ravi rao"
  other_anil  | "Prof."        | "Anil Shah"   | "anil shah"
}

table Place | written: Str             | variant: Str {
  pune      | "12 MG Road, Pune"       | "12, M.G. Rd Pune"
  kolkata   | "7 Park Street, Kolkata" | "7 park street kolkata"
}

table Invitation | text: Str {
  mehndi         | "Mehndi"
  wedding        | "Wedding"
  both           | "Sangeet, Wedding"
}

data Entry {
  is_first_list: Bool,
  people: (Someone, Someone),  // The row has one person if these are the same.
  place: Place,
  invitation: Invitation,
  has_honorifics: Bool,
  has_variants: Bool,
  has_family: Bool,
}

fn Entry.names(self, someone: Someone) -> Bool { @people.0 == someone or @people.1 == someone }

fn Entry.csv(self) -> Text {
  names = Someone.all.filter(someone => @names(someone)).map(someone => {
    name = if @has_variants { someone.variant } else { someone.written }
    if @has_honorifics { "{someone.honorific} {name}" } else { "{name}" }
  })

  address = if @has_variants { @place.variant } else { @place.written }
  row(names.join(" & ") + if @has_family { " and family" } else { "" }, address, @invitation.text)
}

// The model: an envelope is the entries that are linked by naming one person at one address.
fn model_envelopes(entries: [Entry]) -> List<List<Entry>> {
  var labels = List.filled_by(entries.size, at => at)
  for _ in entries {
    for a, first in entries {
      for b, second in entries {
        if first.place == second.place
            and Someone.all.any(one => first.names(one) and second.names(one)) {
          labels[a] = min(labels[a], labels[b])
        }
      }
    }
  }

  positions = List.filled_by(entries.size, at => at)
  positions.group_by(at => labels[at]).map((_, group) => group.map(at => entries[at]))
}

fn times_named(text: Str, someone: Someone) -> Int {
  spellings = Set.of([someone.written.lower_ascii(), someone.variant.lower_ascii()])
  spellings.keys().sum(spelling => text.lower_ascii().count(spelling))
}

test "a draft matches a plain model" (drawn: List<Entry>) {
  first = drawn.first_items(8).filter(entry => entry.is_first_list)
  second = drawn.first_items(8).filter(entry => not entry.is_first_list)
  made =
    planned(first.map(entry => entry.csv()).join(""), second.map(entry => entry.csv()).join(""))
  expected = model_envelopes(first + second)
  expect made.envelopes.size == expected.size
  for at, entries in expected {
    envelope = made.envelopes[at]
    expect envelope.wording.count("and family")
      == if entries.any(entry => entry.has_family) { 1 } else { 0 }
    for someone in Someone.all {
      own = entries.filter(entry => entry.names(someone))
      expect times_named(envelope.wording, someone) == min(own.size, 1)
      if own.is_empty() { continue }

      // An honorific is printed, or is there to be chosen, if any row has it.
      offered = made.questions
        .filter(question => envelope.waits_for.has(question.id))
        .flat_map(question => question.choices.map(choice => choice.meaning))
      shown = if envelope.waits_for.any(id => id.starts_with("name")) { offered } else { [] }
      if own.any(entry => entry.has_honorifics) {
        expect (shown + [envelope.wording]).any(text => text.contains("{someone.honorific} "))
      } else {
        expect not envelope.wording.contains("{someone.honorific} ")
      }

      for ceremony in made.ceremonies {
        is_invited = entries.any(entry => {
          (entry.names(someone) or entry.has_family) and entry.invitation.text.contains(ceremony)
        })

        has_card = envelope.cards.any(card => {
          card.ceremony == ceremony
            and (card.only_for.is_empty() or times_named(card.only_for.join(", "), someone) == 1)
        })

        expect has_card == is_invited
      }
    }
  }

  expect made.inserts == made.ceremonies.map(ceremony => {
    expected.count(entries => entries.any(entry => entry.invitation.text.contains(ceremony)))
  })
}

// Wordings that leave as much doubt as possible.
table Vague    | text: Str {
  full         | "Shri Anil Rao"
  initial      | "A. Rao"
  surname      | "Mr. Rao"
  couple       | "Mr. & Mrs. Anil Rao"
  named_couple | "Anil & Sita Rao"
  with_wife    | "Anil Rao and wife"
  with_guest   | "Ravi Rao +1"
  three        | "Anil Rao, Sita Rao & Ravi Rao"
  son          | "Ravi Rao"
  family       | "Anil Rao and family"
  sons_family  | "Ravi Rao sah parivar"
  stated       | "Sita Rao +2"
  kids         | "Anil Rao and 2 kids"
  friends      | "Anil Rao & Ravi Rao with 3 friends"
  nobody       | "The Rao family"
}

table Address | text: Str {
  full        | "12 MG Road, Pune"
  short       | "12 MG Road"
  other       | "7 Park Street, Kolkata"
  missing     | ""
}

data VagueEntry { is_first_list: Bool, wording: Vague, address: Address, invitation: Invitation }

fn vague_list(entries: [VagueEntry], is_first_list: Bool) -> Text {
  entries
    .filter(entry => entry.is_first_list == is_first_list)
    .map(entry => row(entry.wording.text, entry.address.text, entry.invitation.text))
    .join("")
}

fn expect_cards(made: Plan, places: [(Text, Invitation)]) {
  for (place, invitation) in places {
    [envelope] = made.envelopes.filter(each => each.places.has(place)) else {
      panic("{place} isn't on exactly one envelope")
    }

    for ceremony in invitation.text.split_text(", ") {
      expect envelope.cards.any(card => card.ceremony == ceremony)
    }
  }

  expect made.inserts == made.ceremonies.map(ceremony => {
    made.envelopes.sum(envelope => envelope.cards.count(card => card.ceremony == ceremony))
  })
}

test "whatever is answered, no card is lost and the headcount only narrows" (
  drawn: List<VagueEntry>,
) {
  entries = drawn.first_items(6)
  rows = read_rows(vague_list(entries, true), vague_list(entries, false))
  in_order = entries.sorted_by(entry => not entry.is_first_list)
  places = List.filled_by(rows.size, at => (rows[at].place, in_order[at].invitation))
  wedding = sample_wedding()
  var inquiry = Inquiry.new()
  var made = plan.make(rows, wedding, inquiry)
  loop {
    expect_cards(made, places)
    asked = made.questions + made.suggestions
    if asked.is_empty() { break }
    question = asked[Sim.below(asked.size)]
    answer =
      question.choices.get(Sim.below(max(question.choices.size, 1)))?.answer else "{Sim.below(5)}"
    inquiry.add_answer(question.id, answer)
    next = plan.make(rows, wedding, inquiry) catch Problems(found) {
      expect found.messages[0].contains("can't be right")
      return
    }

    // The answer about a family of unknown size may be outside the range that was assumed.
    if made.questions.has(question) {
      before = made.headcounts + [made.everyone]
      for at, range in next.headcounts + [next.everyone] {
        expect before[at].low <= range.low <= range.high <= before[at].high
      }
    }

    made = next
  }

  expect made.headcounts.all(range => range.low == range.high)
}

// What can come before a name in a row, and whether that adds a family whom nobody names.
table Lead  | text: Str              | has_family: Bool {
  sign      | " & "                  | false
  comma     | ", "                   | false
  son       | " and son "            | false
  sons      | " with sons "          | false
  daughters | " and her daughters: " | false
  two       | " & two kids "         | false
  dash      | " - children "         | false
  parivar   | " sah parivar "        | false
  family    | " and family, "        | true
  including | " & family including " | true
  bracketed | " (with family) "      | true
}

const relatives: List<Text> = ["Ravi Rao", "Chi. Mohan Rao", "Karan Rao", "Dr. Meena Shah"]

test "everyone whom a row names is a guest, whatever leads up to their name" (drawn: List<Lead>) {
  leads = drawn.first_items(relatives.size)
  names = relatives[..leads.size]
  text = "Mr. Anil Rao" + List.filled_by(leads.size, at => "{leads[at].text}{names[at]}").join("")
  family = if leads.any(lead => lead.has_family) { (1, 4) } else { (0, 0) }

  // Each of them is on the other list too, for another ceremony.
  made = planned(row(text), names.map(name => row(name, ceremonies: "Mehndi")).join(""))
  expect made.is_ready() and made.envelopes.size == 1
  expect names.all(name => made.envelopes[0].wording.count(name) == 1)
  expect (made.everyone.low, made.everyone.high)
    == (1 + names.size + family.0, 1 + names.size + family.1)
}

// The last three are supplied in the wedding file, as `supplied` has them.
table Letters | plain: Str | dotted: Str {
  ias         | "IAS"      | "I.A.S."
  ifs         | "IFS"      | "I. F. S"
  phd         | "PhD"      | "Ph.D."
  retired     | "(Retd)"   | "(Retd.)"
  md          | "MD"       | "M.D."
  mbbs        | "MBBS"     | "M.B.B.S."
  btech       | "BTech"    | "B. Tech."
}

const supplied = "ceremony: Wedding\nsuffix: md, M.B.B.S., BTech"

data Written { letters: Letters, has_comma: Bool, dots: (Bool, Bool) }

test "an honorific after a name is the same however it's punctuated" (drawn: List<Written>) {
  (first, second) = (
    drawn.first_items(3).map(one => one.text(one.dots.0)).join(""),
    drawn.first_items(3).map(one => one.text(one.dots.1)).join(""),
  )
  (before, after, guests) = each(("Dr. ", "", 1), ("Mr. & Mrs. ", "", 2), ("", " & Sita Rao", 2))
  header = "guests,address,ceremonies\n"
  known = wedding.parse(supplied)
  text = "{before}Anil Rao{first}{after}"
  rows = lists.parse(header + row(text), :first, "a", known)
    + lists.parse(header + row("{before}Anil Rao{second}{after}"), :second, "b", known)
  made = plan.make(rows, known, Inquiry.new())
  expect made.is_ready() and made.envelopes.map(envelope => envelope.wording) == [text]
  expect made.everyone.describe() == "{guests}"
}

fn Written.text(self, has_dots: Bool) -> Text {
  "{if @has_comma { "," } else { "" }} {if has_dots { @letters.dotted } else { @letters.plain }}"
}
