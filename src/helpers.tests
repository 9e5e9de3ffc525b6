import ./lists { Row, Side }
import ./plan { Plan }
import ./questions { Inquiry }
import ./wedding { Wedding }

pub const home = "12 MG Road, Pune"
pub const elsewhere = "7 Park Street, Kolkata"

pub fn sample_wedding() -> Wedding {
  wedding.parse(
    "ceremony: Mehndi\nceremony: Sangeet\nceremony: Wedding\nspelling: Lakshmi, Laxmi\nspelling: Road, Rd"
  )
}

pub const header = "guests,address,ceremonies,link\n"

// Writes one row of a list.
pub fn row(guests: Str, address: Str = home, ceremonies: Str = "Wedding", link: Str = "") -> Text {
  "\"{guests}\",\"{address}\",\"{ceremonies}\",\"{link}\"\n"
}

// Reads the rows of the lists "a" and "b".
pub fn read_rows(first: Str, second: Str) -> List<Row> {
  wedding = sample_wedding()
  lists.parse("{header}{first}", :first, "a", wedding)
    + lists.parse("{header}{second}", :second, "b", wedding)
}

// Plans two lists, and gives each of the answers in turn to the first question that's still open.
pub fn planned(
  first: Str,
  second: Str,
  answers: [Str] = [],
  trusts_addresses: Bool = false,
) -> Plan {
  rows = read_rows(first, second)
  plan.make(rows, sample_wedding(), answered(rows, answers, trusts_addresses), trusts_addresses)
}

fn answered(rows: [Row], answers: [Str], trusts_addresses: Bool) -> Inquiry {
  var inquiry = Inquiry.new()
  for answer in answers {
    draft = plan.make(rows, sample_wedding(), inquiry, trusts_addresses)
    inquiry.add_answer(draft.questions[0].id, answer)
  }

  inquiry
}

// Returns what each open question is about, such as "person".
pub fn topics(made: Plan) -> List<Text> {
  made.questions.map(question => "{question.id.cut('-').0}")
}

// Gives the answers as `planned` does, and then plans the lists again with --prefer.
pub fn preferring(side: Side, first: Str, second: Str, answers: [Str] = []) -> Plan {
  rows = read_rows(first, second)
  plan.make(rows, sample_wedding(), answered(rows, answers, false), preferred: side)
}
