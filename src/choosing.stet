// Chooses what to print where the rows of one envelope disagree, and asks the families which is
// right. Until they answer, the draft has the first choice.
import ./envelopes { Envelope, Guest }
import ./overlaps { Overlaps }
import ./questions { Choice, Inquiry, Question }
import ./wedding { Wedding }
import ./wording

// Returns the mention whose wording is printed for a guest.
pub fn name(found: Overlaps, guest: Guest, wedding: Wedding, edit inquiry: Inquiry) -> Int {
  claim if succeeds { guest.mentions.has(result) }

  choices = wording.name_choices(found, guest, wedding)
  options = choices.map(at => {
    mention = found.mentions[at]
    Option { text: mention.person.text, row: mention.row }
  })

  choices[pick(found, "name", "How should this guest's name be printed?", options, edit inquiry)]
}

pub fn family(found: Overlaps, envelope: Envelope, unnamed: Int?, edit inquiry: Inquiry) -> Text {
  options =
    wording.family_choices(found, envelope, unnamed).map(((row, text)) => Option { text, row })
  if options.is_empty() { return "" }
  text = "How should the envelope for {found.rows[options[0].row].describe()} speak of the family?"
  options[pick(found, "family", text, options, edit inquiry)].text
}

pub fn address(found: Overlaps, envelope: Envelope, edit inquiry: Inquiry) -> Text {
  options = wording.address_choices(found, envelope)
    .map(row => Option { text: found.rows[row].address.text, row })
  if options.is_empty() { return short_address(found, envelope, edit inquiry) }
  text = "Where should the envelope for \"{found.rows[options[0].row].text}\" go?"
  options[pick(found, "address", text, options, edit inquiry)].text
}

fn short_address(found: Overlaps, envelope: Envelope, edit inquiry: Inquiry) -> Text {
  at = envelope.rows.max_by(row => found.rows[row].address.text.size)
    else panic("an envelope has a row")
  row = found.rows[at]
  question = Question {
    id: questions.id("address", [row.fingerprint]),
    text: "{row.describe()} has no full address. Can it be added to the list?",
    choices: [Choice { answer: "by-hand", meaning: "no, print it as it is" }],
    rows: [at],
  }

  if inquiry.decision(question) is none { inquiry.leave_open(question) }
  row.address.text
}

// Something that could be printed, and the row that it's from.
data Option { text: Text, row: Int }

fn pick(found: Overlaps, topic: Str, text: Str, options: [Option], edit inquiry: Inquiry) -> Int {
  if options.size == 1 { return 0 }

  // The id covers the options in order, so that a number can't come to mean another one.
  question = Question {
    id: questions.id(
      topic,
      options.map(option => "{found.rows[option.row].fingerprint}\t{option.text}"),
    ),
    text,
    choices: List.filled_by(options.size, at => {
      place = found.rows[options[at].row].place
      Choice { answer: "{at + 1}", meaning: "\"{options[at].text.trim()}\" ({place})" }
    }),
    rows: options.map(option => option.row),
  }

  inquiry.decision(question) else {
    inquiry.leave_open(question)
    return 0
  }
}
