// Plans generated lists with and without their links and alike addresses.
import ../address { Address }
import ../helpers { Job }
import ../lists { Row }
import ../plan { Plan }
import ../problems { Problems }
import ../questions { Question }
import ../report
import ./model { VagueEntry }
import ./vague { answers_in_any_order, vague_job }

// Gives each open question in turn the first of `choose`'s answers that's accepted.
fn settle(edit job: Job, choose: fn(Question) -> List<Text>) -> Plan {
  var made = job.plan()
  while made.questions.first().map(question => copy question) is some(question) {
    for answer in choose(question) {
      made = job.answer([question], [answer]) catch Problems(_) { continue }
      break
    }

    expect job.inquiry.answers.has(question.id)
  }

  made
}

test "an alike address or a link changes nothing if each answer is no" (
  drawn: List<VagueEntry>,
  trusts_addresses: Bool,
) {
  entries = drawn.first_items(6)
  rows = vague_job(entries).rows
  without =
    rows.map(one => Row { ..one, address: Address { ..one.address, landmarks: [] }, link: "" })
  var job = Job { rows: without, trusts_addresses }
  before = settle(edit job, question => answers_in_any_order(question))
  job.rows = rows
  after = settle(edit job, question => {
    [if question.id.starts_with("person") { "different" } else { "apart" }]
  })

  expect report.text(after) == report.text(before) and after.unused_answers == before.unused_answers
}
