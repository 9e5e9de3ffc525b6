import ./lists { Row, Side }
import ./plan { Plan }
import ./questions { Inquiry, Question }
import ./wedding { Wedding }

pub const home = "12 MG Road, Pune"
pub const elsewhere = "7 Park Street, Kolkata"

pub fn sample_wedding() -> Wedding {
  wedding.parse(
    "ceremony: Mehndi\nceremony: Sangeet\nceremony: Wedding\nspelling: Lakshmi, Laxmi\nspelling: Road, Rd"
  )
}

pub const header = "guests,address,ceremonies,link\n"

// Writes one row of a list.
pub fn row(guests: Str, address: Str = home, ceremonies: Str = "Wedding", link: Str = "") -> Text {
  "\"{guests}\",\"{address}\",\"{ceremonies}\",\"{link}\"\n"
}

// Reads the rows of the lists "a" and "b".
pub fn read_rows(first: Str, second: Str) -> List<Row> {
  wedding = sample_wedding()
  lists.parse("{header}{first}", :first, "a", wedding)
    + lists.parse("{header}{second}", :second, "b", wedding)
}

// The rows of two lists, and the answers that the families have given so far.
pub data Job { rows: List<Row>, trusts_addresses: Bool = false, inquiry: Inquiry = Inquiry.new() }

pub fn Job.new(first: Str, second: Str, trusts_addresses: Bool = false) -> Job {
  Job { rows: read_rows(first, second), trusts_addresses }
}

pub fn Job.plan(self, preferred: Side? = none) -> Plan {
  plan.make(@rows, sample_wedding(), @inquiry, @trusts_addresses, preferred)
}

// Answers these questions at once, and plans again. If that's refused, the answers aren't kept.
pub fn Job.answer(edit self, questions: [Question], answers: [Str]) -> Plan {
  var tried = copy self
  for at, question in questions { tried.inquiry.add_answer(question.id, answers[at]) }
  made = tried.plan()
  self = tried
  made
}

// Plans two lists, and gives each of the answers in turn to the first question that's still open.
// Those questions are the ones that are asked when no list is `preferred`.
pub fn planned(
  first: Str,
  second: Str,
  answers: [Str] = [],
  trusts_addresses: Bool = false,
  preferred: Side? = none,
) -> Plan {
  var job = Job(first, second, trusts_addresses)
  var made = job.plan()
  for answer in answers { made = job.answer(made.questions[..1], [answer]) }
  if preferred is none { made } else { job.plan(preferred) }
}

// Returns what each open question is about, such as "person".
pub fn topics(made: Plan) -> List<Text> {
  made.questions.map(question => "{question.id.cut('-').0}")
}
