// Plans generated lists with and without --trust-addresses.
import sim
import ../helpers { Job, planned }
import ../plan { Plan, Printed }
import ../problems { Problems }
import ./model { VagueEntry }
import ./vague { answers_in_any_order, expect_narrower, vague_job, vague_list }

fn without_holds(made: Plan) -> List<Printed> {
  made.envelopes.map(envelope => Printed { ..envelope, waits_for: [] })
}

test "--trust-addresses overrides no answer, and hides no question about neighbours" (
  drawn: List<VagueEntry>,
) {
  entries = drawn.first_items(6).sorted_by(entry => not entry.is_first_list)
  var job = vague_job(entries)
  loop {
    trusting = Job { ..job, trusts_addresses: true }
    plain = job.plan() catch Problems(found) {
      expect trusting.plan() fails Problems { messages } and messages == found.messages
      return
    }

    trusted = trusting.plan()
    expect without_holds(trusted) == without_holds(plain) and trusted.inserts == plain.inserts
    expect trusted.unused_answers == plain.unused_answers
    expect_narrower(plain, trusted)
    for question in plain.questions {
      if trusted.questions.has(question) { continue }
      expect question.id.starts_with("person")
      expect not model.are_neighbours(entries[question.rows[0]], entries[question.rows[1]])
    }

    if plain.is_ready() { return }
    question = plain.questions[Sim.below(plain.questions.size)]
    job.inquiry.add_answer(question.id, answers_in_any_order(question)[0])
  }
}

test "--trust-addresses leaves nothing to ask about rows at two houses" (
  first: VagueEntry,
  second: VagueEntry,
) {
  if not model.are_two_houses(first, second) { return }
  made = vague_job([first, second], trusts_addresses: true).plan()
  alone = [first, second].map(entry => planned(vague_list([entry], entry.is_first_list), ""))
  expect made.is_ready() and made.everyone == alone[0].everyone.plus(alone[1].everyone)
}
