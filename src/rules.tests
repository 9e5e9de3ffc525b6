// Tries the rules in NOTES.md on generated lists, by what the printer is finally given.
import csv
import sim
import ./address { Address }
import ./cards { Card }
import ./helpers { Job, header, planned, row }
import ./lists { Row, Side }
import ./model { Invitation, Model, Outcome, Vague, VagueEntry }
import ./plan { Plan, Printed }
import ./problems { Problems }
import ./questions { Inquiry, Question }
import ./report
import ./sheets
import ./wedding
import ./words

// Each of these is a different person at each address. `variant` is another way to write the name.
table Someone | honorific: Str | written: Str  | variant: Str {
  anil        | "Shri"         | "Anil Rao"    | "ANIL RAO"
  lakshmi     | "Dr. (Mrs.)"   | "Lakshmi Rao" | "Laxmi Rao"
  ravi        | "Mr."          | "Ravi Rao"    | "ravi rao"
  other_anil  | "Prof."        | "Anil Shah"   | "anil shah"
}

table Place | written: Str             | variant: Str {
  pune      | "12 MG Road, Pune"       | "12, M.G. Rd Pune"
  kolkata   | "7 Park Street, Kolkata" | "7 park street kolkata"
}

data Entry {
  is_first_list: Bool,
  people: (Someone, Someone),  // The row has one person if these are the same.
  place: Place,
  invitation: Invitation,
  has_honorifics: Bool,
  has_variants: Bool,
  has_family: Bool,
}

fn Entry.names(self, someone: Someone) -> Bool { @people.0 == someone or @people.1 == someone }

// Until the families answer, a woman's honorific makes another guest of the same name without one.
data Guest { someone: Someone, is_titled_woman: Bool }

fn Entry.guests(self) -> List<Guest> {
  [@people.0, @people.1].map(someone => {
    Guest { someone, is_titled_woman: @has_honorifics and someone is :lakshmi }
  })
}

fn Entry.csv(self) -> Text {
  names = Someone.all.filter(someone => @names(someone)).map(someone => {
    name = if @has_variants { someone.variant } else { someone.written }
    if @has_honorifics { "{someone.honorific} {name}" } else { "{name}" }
  })

  address = if @has_variants { @place.variant } else { @place.written }
  row(names.join(" & ") + if @has_family { " and family" } else { "" }, address, @invitation.text)
}

// The model: an envelope is the entries that are linked by naming one person at one address.
fn model_envelopes(entries: [Entry]) -> List<List<Entry>> {
  var lowest = List.filled_by(entries.size, at => at)
  for _ in entries {
    for a, first in entries {
      for b, second in entries {
        if first.place == second.place and first.guests().any(one => second.guests().has(one)) {
          lowest[a] = min(lowest[a], lowest[b])
        }
      }
    }
  }

  positions = List.filled_by(entries.size, at => at)
  positions.group_by(at => lowest[at]).map((_, group) => group.map(at => entries[at]))
}

fn times_named(text: Str, someone: Someone) -> Int {
  spellings = Set.of([someone.written.lower_ascii(), someone.variant.lower_ascii()])
  spellings.keys().sum(spelling => text.lower_ascii().count(spelling))
}

fn times_listed(card: Card, guest: Guest) -> Int {
  names = card.only_for.filter(name => name.contains("(Mrs.)") == guest.is_titled_woman)
  times_named(names.join(", "), guest.someone)
}

test "a draft matches a plain model" (drawn: List<Entry>) {
  first = drawn.first_items(8).filter(entry => entry.is_first_list)
  second = drawn.first_items(8).filter(entry => not entry.is_first_list)
  made =
    planned(first.map(entry => entry.csv()).join(""), second.map(entry => entry.csv()).join(""))
  expected = model_envelopes(first + second)
  expect made.envelopes.size == expected.size
  for at, entries in expected {
    envelope = made.envelopes[at]
    expect envelope.wording.count("and family")
      == if entries.any(entry => entry.has_family) { 1 } else { 0 }
    for someone in Someone.all {
      own = entries.filter(entry => entry.names(someone))
      guests = Set.of(own.flat_map(entry => entry.guests()).filter(one => one.someone == someone))
      expect times_named(envelope.wording, someone) == guests.size
      if own.is_empty() { continue }

      // An honorific is printed, or is there to be chosen, if any row has it.
      offered = made.questions
        .filter(question => envelope.waits_for.has(question.id))
        .flat_map(question => question.choices.map(choice => choice.meaning))
      shown = if envelope.waits_for.any(id => id.starts_with("name")) { offered } else { [] }
      if own.any(entry => entry.has_honorifics) {
        expect (shown + [envelope.wording]).any(text => text.contains("{someone.honorific} "))
      } else {
        expect not envelope.wording.contains("{someone.honorific} ")
      }

      for guest in guests {
        for ceremony in made.ceremonies {
          is_invited = entries.any(entry => {
            (entry.guests().has(guest) or entry.has_family)
              and entry.invitation.text.contains(ceremony)
          })

          has_card = envelope.cards.any(card => {
            card.ceremony == ceremony
              and (card.only_for.is_empty() or times_listed(card, guest) == 1)
          })

          expect has_card == is_invited
        }
      }
    }
  }

  expect made.inserts == made.ceremonies.map(ceremony => {
    expected.count(entries => entries.any(entry => entry.invitation.text.contains(ceremony)))
  })
}

fn vague_list(entries: [VagueEntry], is_first_list: Bool) -> Text {
  entries
    .filter(entry => entry.is_first_list == is_first_list)
    .map(
      entry => row(entry.wording.text, entry.address.text, entry.invitation.text, entry.link.text)
    )
    .join("")
}

fn vague_job(entries: [VagueEntry], trusts_addresses: Bool = false) -> Job {
  Job(vague_list(entries, true), vague_list(entries, false), trusts_addresses)
}

fn expect_cards(made: Plan, places: [(Text, Invitation)]) {
  for (place, invitation) in places {
    [envelope] = made.envelopes.filter(each => each.places.has(place)) else {
      panic("{place} isn't on exactly one envelope")
    }

    for ceremony in invitation.text.split_text(", ") {
      expect envelope.cards.any(card => card.ceremony == ceremony)
    }
  }

  expect made.inserts == made.ceremonies.map(ceremony => {
    made.envelopes.sum(envelope => envelope.cards.count(card => card.ceremony == ceremony))
  })
}

fn expect_outcome(made: Plan, expected: Outcome, places: [(Text, Invitation)]) {
  expect_cards(made, places)
  expect made.envelopes.map(envelope => envelope.places)
    == expected.envelopes().map(rows => rows.map(at => places[at].0))
  if not made.is_ready() { return }
  expect expected.has_settled_households() and expected.has_settled_people()
  expect made.headcounts.map(range => (range.low, range.high))
    == made.ceremonies.map(ceremony => expected.headcount([ceremony]))
  expect (made.everyone.low, made.everyone.high) == expected.headcount(made.ceremonies)
}

fn expect_narrower(before: Plan, after: Plan) {
  ranges = before.headcounts + [before.everyone]
  for at, range in after.headcounts + [after.everyone] {
    expect ranges[at].low <= range.low <= range.high <= ranges[at].high
  }
}

fn answers_in_any_order(question: Question) -> List<Text> {
  answers = if question.choices.is_empty() {
    List.filled_by(5, number => "{number}")
  } else {
    question.choices.map(choice => choice.answer)
  }

  first = Sim.below(answers.size)
  answers[first..] + answers[..first]
}

fn remove_answers(edit job: Job, ids: [Text]) {
  var rest = Inquiry.new()
  for id, answer in job.inquiry.answers {
    if not ids.has(id) { rest.add_answer(id, answer) }
  }

  job.inquiry = rest
}

// If --prefer refuses a choice that fits no question, removes it, as the printer is told to.
fn plan_as_told(edit job: Job, preferred: Side?) -> Plan {
  job.plan(preferred) catch Problems(found) {
    if not found.messages[0].contains("fits no question") { fail found }
    lapsed =
      job.plan().unused_answers.filter(id => found.messages.any(message => message.contains(id)))
    remove_answers(edit job, lapsed)
    job.plan(preferred)
  }
}

// Answers the questions in any order until none is left, and compares each plan with the model.
fn settle_at_random(entries: [VagueEntry], trusts_addresses: Bool, preferred: Side? = none) {
  var job = vague_job(entries, trusts_addresses)
  in_order = entries.sorted_by(entry => not entry.is_first_list)
  places = List.filled_by(job.rows.size, at => (job.rows[at].place, in_order[at].invitation))
  var told = Model.new(in_order, trusts_addresses), made = job.plan(preferred)

  // The families may still answer a question on an earlier sheet, which is no longer asked.
  var unanswered = List<Question>()
  loop {
    expect_outcome(made, told.outcome(), places)
    asked = made.questions + made.suggestions
    if asked.is_empty() { break }
    for question in asked {
      if not unanswered.any(other => other.id == question.id) { unanswered.push(question) }
    }

    question = unanswered.remove(Sim.below(unanswered.size))
    is_open = made.questions.any(other => other.id == question.id)
    var is_answered = false
    for answer in answers_in_any_order(question) {
      var tried = copy job, next_told = copy told
      tried.inquiry.add_answer(question.id, answer)
      next_told.tell(question, answer)
      next = plan_as_told(edit tried, preferred) catch Problems(found) {
        expect not next_told.outcome().is_possible()
        expect found.messages[0].contains("can't be right")
          or (not is_open and found.messages[0].ends_with("into one"))
        continue
      }

      expect next_told.outcome().is_possible()

      // The answer about a family of unknown size may be outside the range that was assumed. No
      // other can widen the headcount, or change an envelope that isn't on hold.
      if is_open {
        expect_narrower(made, next)
        expect made.envelopes.all(each => not each.waits_for.is_empty() or next.envelopes.has(each))
      }

      made = next
      job = tried
      told = next_told
      is_answered = true
      break
    }

    // Every question has an answer that's accepted.
    expect is_answered
  }

  expect made.headcounts.all(range => range.low == range.high)
}

test "only impossible answers are refused, and the rest lead to the model's plan" (
  drawn: List<VagueEntry>,
) {
  settle_at_random(drawn.first_items(6), trusts_addresses: false)
}

test "so it is with --trust-addresses" (drawn: List<VagueEntry>) {
  settle_at_random(drawn.first_items(6), trusts_addresses: true)
}

test "so it is with --prefer" (drawn: List<VagueEntry>, trusts_addresses: Bool, side: Side) {
  settle_at_random(drawn.first_items(6), trusts_addresses, side)
}

// Every row has Anil Rao or his son, so that many of them come to share a guest.
test "rows that share a guest have their other guests compared, wherever they are" (
  drawn: [VagueEntry; 4],
  trusts_addresses: Bool,
) {
  wordings: List<Vague> = [:full, :couple, :named_couple, :with_wife, :with_guest, :three]
  entries = drawn.map(entry => {
    VagueEntry { ..entry, wording: wordings[Sim.below(wordings.size)], link: :blank }
  })

  settle_at_random(entries, trusts_addresses)
}

fn without_holds(made: Plan) -> List<Printed> {
  made.envelopes.map(envelope => Printed { ..envelope, waits_for: [] })
}

test "trust overrides no answer, and hides no question about neighbours" (drawn: List<VagueEntry>) {
  entries = drawn.first_items(6).sorted_by(entry => not entry.is_first_list)
  var job = vague_job(entries)
  loop {
    trusting = Job { ..job, trusts_addresses: true }
    plain = job.plan() catch Problems(found) {
      expect trusting.plan() fails Problems { messages } and messages == found.messages
      return
    }

    trusted = trusting.plan()
    expect without_holds(trusted) == without_holds(plain) and trusted.inserts == plain.inserts
    expect trusted.unused_answers == plain.unused_answers
    expect_narrower(plain, trusted)
    for question in plain.questions {
      if trusted.questions.has(question) { continue }
      expect question.id.starts_with("person")
      expect not model.are_neighbours(entries[question.rows[0]], entries[question.rows[1]])
    }

    if plain.is_ready() { return }
    question = plain.questions[Sim.below(plain.questions.size)]
    job.inquiry.add_answer(question.id, answers_in_any_order(question)[0])
  }
}

test "trust leaves nothing to ask about rows at two houses" (
  first: VagueEntry,
  second: VagueEntry,
) {
  if not model.are_two_houses(first, second) { return }
  made = vague_job([first, second], trusts_addresses: true).plan()
  alone = [first, second].map(entry => planned(vague_list([entry], entry.is_first_list), ""))
  expect made.is_ready() and made.everyone == alone[0].everyone.plus(alone[1].everyone)
}

// Gives each open question in turn the first of `choose`'s answers that's accepted.
fn settle(edit job: Job, choose: fn(Question) -> List<Text>) -> Plan {
  var made = job.plan()
  while made.questions.first().map(question => copy question) is some(question) {
    for answer in choose(question) {
      made = job.answer([question], [answer]) catch Problems(_) { continue }
      break
    }

    expect job.inquiry.answers.has(question.id)
  }

  made
}

test "an alike address or a link changes nothing if each answer is no" (
  drawn: List<VagueEntry>,
  trusts_addresses: Bool,
) {
  entries = drawn.first_items(6)
  rows = vague_job(entries).rows
  without =
    rows.map(one => Row { ..one, address: Address { ..one.address, landmarks: [] }, link: "" })
  var job = Job { rows: without, trusts_addresses }
  before = settle(edit job, question => answers_in_any_order(question))
  job.rows = rows
  after = settle(edit job, question => {
    [if question.id.starts_with("person") { "different" } else { "apart" }]
  })

  expect report.text(after) == report.text(before) and after.unused_answers == before.unused_answers
}

// A question about a name, a family or an address, and the text that the families chose.
data Chosen { question: Question, text: Text }

fn is_about_wording(id: Str) -> Bool { id.cut('-').0 is "name" | "family" }

// Takes an envelope as it is with and without --prefer, and its one row from the preferred list.
fn expect_follows(
  made: Printed,
  plain: Printed,
  own: VagueEntry,
  has_everyone: Bool,
  answers: [Chosen],
) {
  has_address = own.address is not :missing
  for answer in answers {
    expect if is_about_wording(answer.question.id) {
      words.keys(answer.text).all(key => words.keys(made.wording).has(key))
    } else {
      made.address == answer.text
    }
  }

  if answers.all(answer => is_about_wording(answer.question.id)) {
    expect made.address == if has_address { own.address.text } else { plain.address }
  }

  if has_everyone and not answers.any(answer => is_about_wording(answer.question.id)) {
    expect made.wording == own.wording.text
    expect made.cards.all(card => card.only_for.all(name => own.wording.display_names().has(name)))
  }
}

fn expect_preferred(
  made: Plan,
  plain: Plan,
  rows: [Row],
  told: Outcome,
  entries: [VagueEntry],
  side: Side,
  answers: [Chosen],
) {
  expect made.envelopes.map(each => each.places) == plain.envelopes.map(each => each.places)
  expect made.inserts == plain.inserts and made.suggestions == plain.suggestions
  expect made.headcounts == plain.headcounts and made.everyone == plain.everyone
  expect made.unused_answers == plain.unused_answers

  var dropped = Set<Text>()
  for at, members in told.envelopes() {
    (envelope, before) = (made.envelopes[at], plain.envelopes[at])
    expect envelope.cards.map(card => (card.ceremony, card.only_for.size))
      == before.cards.map(card => (card.ceremony, card.only_for.size))
    preferred = members.filter(one => rows[one].side == side)
    if preferred.size != 1 or members.size == 1 {
      expect Printed { ..envelope, waits_for: before.waits_for } == before
      continue
    }

    own = entries[preferred[0]]
    for question in plain.questions.filter(each => members.has(each.rows[0])) {
      if is_about_wording(question.id)
          or (question.id.starts_with("address") and own.address is not :missing) {
        dropped.add(question.id)
      }
    }

    own_answers = answers.filter(answer => members.has(answer.question.rows[0]))
    expect_follows(envelope, before, own, told.can_print_as_written(preferred[0]), own_answers)
  }

  expect made.questions == plain.questions.filter(question => not dropped.has(question.id))
  expect made.envelopes.map(each => each.waits_for)
    == plain.envelopes.map(each => each.waits_for.filter(id => not dropped.has(id)))
}

test "--prefer settles just what it should, and overrides no answer" (
  drawn: List<VagueEntry>,
  pair: (VagueEntry, VagueEntry),
  trusts_addresses: Bool,
  side: Side,
) {
  // Two rows are linked, so that the lists often share an envelope.
  entries = [VagueEntry { ..pair.0, is_first_list: true, link: :rao }]
    + drawn.first_items(3).sorted_by(entry => not entry.is_first_list)
    + [VagueEntry { ..pair.1, is_first_list: false, link: :rao }]
  var job = vague_job(entries, trusts_addresses)
  var told = Model.new(entries, trusts_addresses), chosen = List<Chosen>()
  loop {
    plain = job.plan() catch Problems(found) {
      expect job.plan(side) fails Problems { messages } and messages == found.messages
      return
    }

    // A choice that fits no question has to be removed, and every other has to be printed.
    lapsed = chosen.map(each => each.question.id).filter(id => plain.unused_answers.has(id))
    if not lapsed.is_empty() {
      expect job.plan(side) fails Problems { messages }
        and messages.size == lapsed.size
        and lapsed.all(id => messages.any(message => message.contains(id)))
      remove_answers(edit job, lapsed)
      chosen.retain(each => not lapsed.has(each.question.id))
      continue
    }

    made = job.plan(side)
    expect_preferred(made, plain, job.rows, told.outcome(), entries, side, chosen)
    if plain.is_ready() { return }

    question = plain.questions[Sim.below(plain.questions.size)]
    answer = answers_in_any_order(question)[0]
    job.inquiry.add_answer(question.id, answer)
    told.tell(question, answer)

    // The choices that are numbered quote what would be printed.
    if answer.to_int() is some(number) and not question.choices.is_empty() {
      text = question.choices[number - 1].meaning.split('"').get(1) else panic("it's quoted")
      chosen.push(Chosen { question, text })
    }
  }
}

// Reads a line such as "Mehndi (only for Sita Rao), Wedding". No name here has a comma in it.
fn read_cards(text: Str) -> List<Card> {
  text.split_text(", ").map(card => {
    (ceremony, note) = card.trim_suffix(")").cut_text(" (only for ")
    Card {
      ceremony,
      only_for: if note is some(names) {
        names.split_text(" & ").map(name => "{name}")
      } else {
        []
      },
    }
  })
}

test "the report and the sheet of envelopes say what the plan does" (drawn: List<VagueEntry>) {
  entries = drawn.first_items(6)
  made = vague_job(entries).plan()
  text = report.text(made)
  expect text.starts_with("READY TO PRINT") == made.questions.is_empty()
  paragraphs = text.split_text("\n\n").map(lines => lines.lines().map(line => "{line.trim()}"))
  expect paragraphs[1] == ["ENVELOPES: {made.envelopes.size}"]
  var sheet = csv.named_reader(sheets.text(made, :envelopes), ',')
  for at, envelope in made.envelopes {
    lines = paragraphs[2 + at]
    holds = envelope.waits_for.join(", ")
    expect lines[0] == "{at + 1}. {envelope.wording}"
    expect envelope.address.is_empty() or lines[1] == envelope.address
    expect lines.filter_map(line => read_cards(try line.strip_prefix("Cards: ")))
      == [envelope.cards]
    expect lines.has("On hold for: {holds}") == not holds.is_empty()

    expect sheet.next()
    expect sheet.get("wording") == envelope.wording and sheet.get("address") == envelope.address
    expect read_cards(sheet.get("cards") else "") == envelope.cards
      and sheet.get("on hold for") == holds
  }

  expect not sheet.next()
  quantities = paragraphs[2 + made.envelopes.size].map(line => words.tidy(line))
  for at, ceremony in made.ceremonies {
    expect quantities[1 + at] == "{ceremony} {made.inserts[at]} {made.headcounts[at].describe()}"
  }

  expect quantities.last() == "Any ceremony {made.everyone.describe()}"
  expect made.questions.all(question => text.contains("\n{question.id}\n   {question.text}\n"))
}

// What can come before a name in a row, and whether that adds a family whom nobody names.
table Lead  | text: Str              | has_family: Bool {
  sign      | " & "                  | false
  comma     | ", "                   | false
  son       | " and son "            | false
  sons      | " with sons "          | false
  daughters | " and her daughters: " | false
  two       | " & two kids "         | false
  dash      | " - children "         | false
  parivar   | " sah parivar "        | false
  family    | " and family; "        | true
  unclear   | " and family, "        | true
  including | " & family including " | true
  bracketed | " (with family) "      | true
}

const relatives: List<Text> = ["Ravi Rao", "Chi. Mohan Rao", "Karan Rao", "Dr. Meena Shah"]

// That's refused, unless the name starts with an honorific.
fn has_name_after_parivar(leads: [Lead]) -> Bool {
  any at, lead in leads { lead is :parivar and not relatives[at].has('.') }
}

test "everyone whom a row names is a guest, whatever leads up to their name" (drawn: List<Lead>) {
  leads = drawn.first_items(relatives.size)
  names = relatives[..leads.size]
  text = "Mr. Anil Rao" + List.filled_by(leads.size, at => "{leads[at].text}{names[at]}").join("")
  family = if leads.any(lead => lead.has_family) { (1, 4) } else { (0, 0) }

  // None of them has a man's or a woman's honorific, which the comma of `unclear` needs.
  if leads.has(:unclear) or has_name_after_parivar(leads) {
    expect planned(row(text), "") fails Problems { .. }
    return
  }

  // Each of them is on the other list too, for another ceremony.
  made = planned(row(text), names.map(name => row(name, ceremonies: "Mehndi")).join(""))
  expect made.is_ready() and made.envelopes.size == 1
  expect names.all(name => made.envelopes[0].wording.count(name) == 1)
  expect (made.everyone.low, made.everyone.high)
    == (1 + names.size + family.0, 1 + names.size + family.1)
}

test "an answer changes just its own name in a preferred row, whatever leads up to the others" (
  drawn: List<Lead>,
) {
  // A family between the names moves to the end, so those leads are left out.
  leads = drawn.filter(lead => not lead.has_family).first_items(relatives.size).list()
  rest = List.filled_by(leads.size, at => "{leads[at].text}{relatives[at]}").join("")
  if has_name_after_parivar(leads) { return }

  // The row with the most people is the first choice, and the families choose the other.
  made = planned(row("Mr. Anil Rao{rest}"), row("Shri Anil Rao"), ["2"], preferred: :first)
  expect made.is_ready() and made.envelopes[0].wording == "Shri Anil Rao{rest}"
}

// The last three are supplied in the wedding file, as `supplied` has them.
table Letters | plain: Str | dotted: Str {
  ias         | "IAS"      | "I.A.S."
  ifs         | "IFS"      | "I. F. S"
  phd         | "PhD"      | "Ph.D."
  retired     | "(Retd)"   | "(Retd.)"
  advocate    | "advocate" | "Advocate."
  md          | "MD"       | "M.D."
  mbbs        | "MBBS"     | "M.B.B.S."
  btech       | "BTech"    | "B. Tech."
}

const supplied = "ceremony: Wedding\nsuffix: md, M.B.B.S., BTech"

data Written { letters: Letters, has_comma: Bool, dots: (Bool, Bool) }

test "an honorific after a name is the same however it's punctuated" (drawn: List<Written>) {
  (first, second) = (
    drawn.first_items(3).map(one => one.text(one.dots.0)).join(""),
    drawn.first_items(3).map(one => one.text(one.dots.1)).join(""),
  )
  (before, after, guests) = each(("Dr. ", "", 1), ("Mr. & Mrs. ", "", 2), ("", " & Sita Rao", 2))
  known = wedding.parse(supplied)
  text = "{before}Anil Rao{first}{after}"
  rows = lists.parse(header + row(text), :first, "a", known)
    + lists.parse(header + row("{before}Anil Rao{second}{after}"), :second, "b", known)
  made = plan.make(rows, known, Inquiry.new())
  expect made.is_ready() and made.envelopes.map(envelope => envelope.wording) == [text]
  expect made.everyone.describe() == "{guests}"
}

fn Written.text(self, has_dots: Bool) -> Text {
  "{if @has_comma { "," } else { "" }} {if has_dots { @letters.dotted } else { @letters.plain }}"
}
