// Helpers for the tests that draw their lists from the wordings in model.tests.
import sim
import ../helpers { Job, row }
import ../plan { Plan }
import ../questions { Inquiry, Question }
import ./model { VagueEntry }

pub fn vague_list(entries: [VagueEntry], is_first_list: Bool) -> Text {
  entries
    .filter(entry => entry.is_first_list == is_first_list)
    .map(
      entry => row(entry.wording.text, entry.address.text, entry.invitation.text, entry.link.text)
    )
    .join("")
}

pub fn vague_job(entries: [VagueEntry], trusts_addresses: Bool = false) -> Job {
  Job(vague_list(entries, true), vague_list(entries, false), trusts_addresses)
}

pub fn answers_in_any_order(question: Question) -> List<Text> {
  answers = if question.choices.is_empty() {
    List.filled_by(5, number => "{number}")
  } else {
    question.choices.map(choice => choice.answer)
  }

  first = Sim.below(answers.size)
  answers[first..] + answers[..first]
}

pub fn remove_answers(edit job: Job, ids: [Text]) {
  var rest = Inquiry.new()
  for id, answer in job.inquiry.answers {
    if not ids.has(id) { rest.add_answer(id, answer) }
  }

  job.inquiry = rest
}

pub fn expect_narrower(before: Plan, after: Plan) {
  ranges = before.headcounts + [before.everyone]
  for at, range in after.headcounts + [after.everyone] {
    expect ranges[at].low <= range.low <= range.high <= ranges[at].high
  }
}
