// Answers the questions about generated lists in any order, and compares each plan with the model.
import sim
import ../helpers { Job }
import ../lists { Side }
import ../plan { Plan }
import ../problems { Problems }
import ../questions { Question }
import ./model { Invitation, Model, Outcome, Vague, VagueEntry }
import ./vague { answers_in_any_order, expect_narrower, remove_answers, vague_job }

fn expect_cards(made: Plan, places: [(Text, Invitation)]) {
  for (place, invitation) in places {
    [envelope] = made.envelopes.filter(each => each.places.has(place)) else {
      panic("{place} isn't on exactly one envelope")
    }

    for ceremony in invitation.text.split_text(", ") {
      expect envelope.cards.any(card => card.ceremony == ceremony)
    }
  }

  expect made.inserts == made.ceremonies.map(ceremony => {
    made.envelopes.sum(envelope => envelope.cards.count(card => card.ceremony == ceremony))
  })
}

fn expect_outcome(made: Plan, expected: Outcome, places: [(Text, Invitation)]) {
  expect_cards(made, places)
  expect made.envelopes.map(envelope => envelope.places)
    == expected.envelopes().map(rows => rows.map(at => places[at].0))
  if not made.is_ready() { return }
  expect expected.has_settled_households() and expected.has_settled_people()
  expect made.headcounts.map(range => (range.low, range.high))
    == made.ceremonies.map(ceremony => expected.headcount([ceremony]))
  expect (made.everyone.low, made.everyone.high) == expected.headcount(made.ceremonies)
}

// If --prefer refuses a choice that fits no question, removes it, as the printer is told to.
fn plan_as_told(edit job: Job, preferred: Side?) -> Plan {
  job.plan(preferred) catch Problems(found) {
    if not found.messages[0].contains("fits no question") { fail found }
    lapsed =
      job.plan().unused_answers.filter(id => found.messages.any(message => message.contains(id)))
    remove_answers(edit job, lapsed)
    job.plan(preferred)
  }
}

// Answers the questions in any order until none is left, and compares each plan with the model.
fn settle_at_random(entries: [VagueEntry], trusts_addresses: Bool, preferred: Side? = none) {
  var job = vague_job(entries, trusts_addresses)
  in_order = entries.sorted_by(entry => not entry.is_first_list)
  places = List.filled_by(job.rows.size, at => (job.rows[at].place, in_order[at].invitation))
  var told = Model.new(in_order, trusts_addresses), made = job.plan(preferred)

  // The families may still answer a question on an earlier sheet, which is no longer asked.
  var unanswered = List<Question>()
  loop {
    expect_outcome(made, told.outcome(), places)
    asked = made.questions + made.suggestions
    if asked.is_empty() { break }
    for question in asked {
      if not unanswered.any(other => other.id == question.id) { unanswered.push(question) }
    }

    question = unanswered.remove(Sim.below(unanswered.size))
    is_open = made.questions.any(other => other.id == question.id)
    var is_answered = false
    for answer in answers_in_any_order(question) {
      var tried = copy job, next_told = copy told
      tried.inquiry.add_answer(question.id, answer)
      next_told.tell(question, answer)
      next = plan_as_told(edit tried, preferred) catch Problems(found) {
        expect not next_told.outcome().is_possible()
        expect found.messages[0].contains("can't be right")
          or (not is_open and found.messages[0].ends_with("into one"))
        continue
      }

      expect next_told.outcome().is_possible()

      // The answer about a family of unknown size may be outside the range that was assumed. No
      // other can widen the headcount, or change an envelope that isn't on hold.
      if is_open {
        expect_narrower(made, next)
        expect made.envelopes.all(each => not each.waits_for.is_empty() or next.envelopes.has(each))
      }

      made = next
      job = tried
      told = next_told
      is_answered = true
      break
    }

    // Every question has an answer that's accepted.
    expect is_answered
  }

  expect made.headcounts.all(range => range.low == range.high)
}

test "only impossible answers are refused, and the rest lead to the model's plan" (
  drawn: List<VagueEntry>,
) {
  settle_at_random(drawn.first_items(6), trusts_addresses: false)
}

test "answers lead to the model's plan with --trust-addresses" (drawn: List<VagueEntry>) {
  settle_at_random(drawn.first_items(6), trusts_addresses: true)
}

test "answers lead to the model's plan with --prefer" (
  drawn: List<VagueEntry>,
  trusts_addresses: Bool,
  side: Side,
) {
  settle_at_random(drawn.first_items(6), trusts_addresses, side)
}

// Every row has Anil Rao or his son, so that many of them come to share a guest.
test "rows that share a guest have their other guests compared, wherever they are" (
  drawn: [VagueEntry; 4],
  trusts_addresses: Bool,
) {
  wordings: List<Vague> = [:full, :couple, :named_couple, :with_wife, :with_guest, :three]
  entries = drawn.map(entry => {
    VagueEntry { ..entry, wording: wordings[Sim.below(wordings.size)], link: :blank }
  })

  settle_at_random(entries, trusts_addresses)
}
