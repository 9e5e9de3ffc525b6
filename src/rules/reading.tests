// Tries how generated rows are read, by what the printer is finally given.
import ../helpers { header, planned, row }
import ../lists
import ../plan
import ../problems { Problems }
import ../questions { Inquiry }
import ../report
import ../wedding

// What can come before a name in a row, and whether that adds a family whom nobody names.
table Lead  | text: Str              | has_family: Bool {
  sign      | " & "                  | false
  comma     | ", "                   | false
  son       | " and son "            | false
  sons      | " with sons "          | false
  daughters | " and her daughters: " | false
  two       | " & two kids "         | false
  dash      | " - children "         | false
  parivar   | " sah parivar "        | false
  family    | " and family; "        | true
  unclear   | " and family, "        | true
  including | " & family including " | true
  bracketed | " (with family) "      | true
}

const relatives: List<Text> = ["Ravi Rao", "Chi. Mohan Rao", "Karan Rao", "Dr. Meena Shah"]

// That's refused, unless the name starts with an honorific.
fn has_name_after_parivar(leads: [Lead]) -> Bool {
  any at, lead in leads { lead is :parivar and not relatives[at].has('.') }
}

test "everyone whom a row names is a guest, whatever leads up to their name" (drawn: List<Lead>) {
  leads = drawn.first_items(relatives.size)
  names = relatives[..leads.size]
  text = "Mr. Anil Rao" + List.filled_by(leads.size, at => "{leads[at].text}{names[at]}").join("")
  family = if leads.any(lead => lead.has_family) { (1, 4) } else { (0, 0) }

  // None of them has a man's or a woman's honorific, which the comma of `unclear` needs.
  if leads.has(:unclear) or has_name_after_parivar(leads) {
    expect planned(row(text), "") fails Problems { .. }
    return
  }

  // Each of them is on the other list too, for another ceremony.
  made = planned(row(text), names.map(name => row(name, ceremonies: "Mehndi")).join(""))
  expect made.is_ready() and made.envelopes.size == 1
  expect names.all(name => made.envelopes[0].wording.count(name) == 1)
  expect (made.everyone.low, made.everyone.high)
    == (1 + names.size + family.0, 1 + names.size + family.1)
}

test "an answer changes just its own name in a preferred row, whatever leads up to the others" (
  drawn: List<Lead>,
) {
  // A family between the names moves to the end, so those leads are left out.
  leads = drawn.filter(lead => not lead.has_family).first_items(relatives.size).list()
  rest = List.filled_by(leads.size, at => "{leads[at].text}{relatives[at]}").join("")
  if has_name_after_parivar(leads) { return }

  // The row with the most people is the first choice, and the families choose the other.
  made = planned(row("Mr. Anil Rao{rest}"), row("Shri Anil Rao"), ["2"], preferred: :first)
  expect made.is_ready() and made.envelopes[0].wording == "Shri Anil Rao{rest}"
}

// The last three are supplied in the wedding file, as `supplied` has them.
table Letters | plain: Str | dotted: Str {
  ias         | "IAS"      | "I.A.S."
  ifs         | "IFS"      | "I. F. S"
  phd         | "PhD"      | "Ph.D."
  retired     | "(Retd)"   | "(Retd.)"
  advocate    | "advocate" | "Advocate."
  md          | "MD"       | "M.D."
  mbbs        | "MBBS"     | "M.B.B.S."
  btech       | "BTech"    | "B. Tech."
}

const supplied = "ceremony: Wedding\nsuffix: md, M.B.B.S., BTech"

data Written { letters: Letters, has_comma: Bool, dots: (Bool, Bool) }

test "an honorific after a name is the same however it's punctuated" (drawn: List<Written>) {
  (first, second) = (
    drawn.first_items(3).map(one => one.text(one.dots.0)).join(""),
    drawn.first_items(3).map(one => one.text(one.dots.1)).join(""),
  )
  (before, after, guests) = each(("Dr. ", "", 1), ("Mr. & Mrs. ", "", 2), ("", " & Sita Rao", 2))
  known = wedding.parse(supplied)
  text = "{before}Anil Rao{first}{after}"
  rows = lists.parse(header + row(text), :first, "a", known)
    + lists.parse(header + row("{before}Anil Rao{second}{after}"), :second, "b", known)
  made = plan.make(rows, known, Inquiry.new())
  expect made.is_ready() and made.envelopes.map(envelope => envelope.wording) == [text]
  expect made.everyone.describe() == "{guests}"
}

fn Written.text(self, has_dots: Bool) -> Text {
  "{if @has_comma { "," } else { "" }} {if has_dots { @letters.dotted } else { @letters.plain }}"
}

const wedding_file: Str = embed "../../example/wedding.txt"
const bride: Str = embed "../../example/bride.csv"
const groom: Str = embed "../../example/groom.csv"

// Changes one byte of a valid list, or cuts the list short there.
test "a damaged list is planned or refused" (position: u16, new_byte: u8?) {
  var damaged = copy bride.bytes
  at = Int(position) % damaged.size
  if new_byte is some(byte) { damaged[at] = byte } else { damaged.truncate(at) }
  known = wedding.parse(wedding_file)
  rows = lists.parse(damaged.utf8_lossy(), :first, "a", known) catch Problems(_) { return }
  made = plan.make(rows + lists.parse(groom, :second, "b", known), known, Inquiry.new())
  expect report.text(made).contains("Rohan")
}
