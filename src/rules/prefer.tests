// Plans generated lists with and without --prefer.
import sim
import ../lists { Row, Side }
import ../plan { Plan, Printed }
import ../problems { Problems }
import ../questions { Question }
import ../words
import ./model { Model, Outcome, VagueEntry }
import ./vague { answers_in_any_order, remove_answers, vague_job }

// A question about a name, a family or an address, and the text that the families chose.
data Chosen { question: Question, text: Text }

fn is_about_wording(id: Str) -> Bool { id.cut('-').0 is "name" | "family" }

// Takes an envelope as it is with and without --prefer, and its one row from the preferred list.
fn expect_follows(
  made: Printed,
  plain: Printed,
  own: VagueEntry,
  has_everyone: Bool,
  answers: [Chosen],
) {
  has_address = own.address is not :missing
  for answer in answers {
    expect if is_about_wording(answer.question.id) {
      words.keys(answer.text).all(key => words.keys(made.wording).has(key))
    } else {
      made.address == answer.text
    }
  }

  if answers.all(answer => is_about_wording(answer.question.id)) {
    expect made.address == if has_address { own.address.text } else { plain.address }
  }

  if has_everyone and not answers.any(answer => is_about_wording(answer.question.id)) {
    expect made.wording == own.wording.text
    expect made.cards.all(card => card.only_for.all(name => own.wording.display_names().has(name)))
  }
}

fn expect_preferred(
  made: Plan,
  plain: Plan,
  rows: [Row],
  told: Outcome,
  entries: [VagueEntry],
  side: Side,
  answers: [Chosen],
) {
  expect made.envelopes.map(each => each.places) == plain.envelopes.map(each => each.places)
  expect made.inserts == plain.inserts and made.suggestions == plain.suggestions
  expect made.headcounts == plain.headcounts and made.everyone == plain.everyone
  expect made.unused_answers == plain.unused_answers

  var dropped = Set<Text>()
  for at, members in told.envelopes() {
    (envelope, before) = (made.envelopes[at], plain.envelopes[at])
    expect envelope.cards.map(card => (card.ceremony, card.only_for.size))
      == before.cards.map(card => (card.ceremony, card.only_for.size))
    preferred = members.filter(one => rows[one].side == side)
    if preferred.size != 1 or members.size == 1 {
      expect Printed { ..envelope, waits_for: before.waits_for } == before
      continue
    }

    own = entries[preferred[0]]
    for question in plain.questions.filter(each => members.has(each.rows[0])) {
      if is_about_wording(question.id)
          or (question.id.starts_with("address") and own.address is not :missing) {
        dropped.add(question.id)
      }
    }

    own_answers = answers.filter(answer => members.has(answer.question.rows[0]))
    expect_follows(envelope, before, own, told.can_print_as_written(preferred[0]), own_answers)
  }

  expect made.questions == plain.questions.filter(question => not dropped.has(question.id))
  expect made.envelopes.map(each => each.waits_for)
    == plain.envelopes.map(each => each.waits_for.filter(id => not dropped.has(id)))
}

test "--prefer settles just what it should, and overrides no answer" (
  drawn: List<VagueEntry>,
  pair: (VagueEntry, VagueEntry),
  trusts_addresses: Bool,
  side: Side,
) {
  // Two rows are linked, so that the lists often share an envelope.
  entries = [VagueEntry { ..pair.0, is_first_list: true, link: :rao }]
    + drawn.first_items(3).sorted_by(entry => not entry.is_first_list)
    + [VagueEntry { ..pair.1, is_first_list: false, link: :rao }]
  var job = vague_job(entries, trusts_addresses)
  var told = Model.new(entries, trusts_addresses), chosen = List<Chosen>()
  loop {
    plain = job.plan() catch Problems(found) {
      expect job.plan(side) fails Problems { messages } and messages == found.messages
      return
    }

    // A choice that fits no question has to be removed, and every other has to be printed.
    lapsed = chosen.map(each => each.question.id).filter(id => plain.unused_answers.has(id))
    if not lapsed.is_empty() {
      expect job.plan(side) fails Problems { messages }
        and messages.size == lapsed.size
        and lapsed.all(id => messages.any(message => message.contains(id)))
      remove_answers(edit job, lapsed)
      chosen.retain(each => not lapsed.has(each.question.id))
      continue
    }

    made = job.plan(side)
    expect_preferred(made, plain, job.rows, told.outcome(), entries, side, chosen)
    if plain.is_ready() { return }

    question = plain.questions[Sim.below(plain.questions.size)]
    answer = answers_in_any_order(question)[0]
    job.inquiry.add_answer(question.id, answer)
    told.tell(question, answer)

    // The choices that are numbered quote what would be printed.
    if answer.to_int() is some(number) and not question.choices.is_empty() {
      text = question.choices[number - 1].meaning.split('"').get(1) else panic("it's quoted")
      chosen.push(Chosen { question, text })
    }
  }
}
