import ./helpers { elsewhere, home, read_rows, row }
import ./questions { Inquiry }

fn filled(first: Str, second: Str) -> List<Envelope> {
  var inquiry = Inquiry.new()
  fill(overlaps.find(read_rows(first, second), false, edit inquiry))
}

fn invitations(envelope: Envelope) -> List<List<Int>> {
  envelope.guests.map(guest => guest.ceremonies.keys().sorted())
}

test "a guest on both lists has both invitations, and the others keep their own" {
  envelopes = filled(
    row("Anil Rao & Sita Rao", home, "Wedding") + row("Ravi Shah", elsewhere, "Wedding"),
    row("Anil Rao", home, "Sangeet"),
  )
  expect envelopes.map(envelope => envelope.rows) == [[0, 2], [1]]
  expect invitations(envelopes[0]) == [[1, 2], [2]]
  expect count_inserts(envelopes, 3) == [0, 1, 2]
}

test "an invitation to the family covers everyone on the envelope" {
  [envelope] = filled(
    row("Anil Rao and family", home, "Wedding"),
    row("Anil Rao & Sita Rao", home, "Sangeet"),
  ) else panic("one envelope")
  expect invitations(envelope) == [[1, 2], [1, 2]] and envelope.family_ceremonies == Set.of([2])
}

test "rows are joined through a chain of shared guests" {
  envelopes = filled(row("Anil Rao") + row("Sita Rao"), row("Anil Rao & Sita Rao"))
  expect envelopes.size == 1 and envelopes[0].guests.size == 2
}

test "a family with nobody named still gets its cards" {
  expect count_inserts(filled(row("The Rao family", home, "Mehndi"), ""), 3) == [1, 0, 0]
}

expect count_inserts(filled("", ""), 3) == [0, 0, 0]
