import ./helpers { elsewhere, home, planned, read_rows, row }

fn doubted(first: Str, second: Str) -> List<(Int, Int)> {
  rows = read_rows(first, second)
  possible_matches(rows, people.mentions_in(rows), neighbours(rows), false)
    .map(each => (each.pair.a, each.pair.b))
}

test "a similar name at one address may be the same person" {
  other = each(
    "Mrs. Rao",
    "S. Rao",
    "Suneetha Rao",
    "Sunita",
    "Rao Sunita",
    "Sunita Anil Rao",
    "Sunita Shah",
    "Mr. Sunita Rao",
  )
  address = each(home, "12 MG Road", "12 MG Rd, Pune 411001", "Flat 3, 12 MG Road")
  expect doubted(row("Smt. Sunita Rao"), row(other, address)) == [(0, 1)]
}

test "a relative at the same address isn't taken for a possible match" {
  expect doubted(row("Smt. Sunita Rao"), row(each("Mr. Rao", "R. Rao", "Priya Rao"))).is_empty()
}

test "the same name at another address may be the same person, unless one family lists both" {
  expect doubted(row("Anil Rao"), row("Anil Rao", each(elsewhere, ""))) == [(0, 1)]
  expect doubted(row("Anil Rao") + row("Anil Rao", ""), "") == [(0, 1)]
  expect doubted(row("Anil Rao") + row("Anil Rao", elsewhere), "").is_empty()
  expect doubted(row("Mr. Rao"), row("Mr. Rao", elsewhere)).is_empty()
}

test "a wife who isn't named may be the one that the other list names" {
  couple = each("Mr. & Mrs. Anil Rao", "Mr. Anil Rao and wife")
  other = row("Shri Anil Rao, Smt. Sita Rao & Mr. Ravi Rao", each(home, elsewhere))
  expect doubted(row(couple), other) == [(0, 2), (1, 3)]
}

test "house 1 isn't next to house 12" {
  expect neighbours(read_rows(row("Anil Rao", "MG Road 1"), row("Sita Rao", "MG Road 12")))
    .is_empty()
}

test "a relative who is described may be the one that the other list only names" {
  relative = each("his son Ravi", "Uncle Ravi", "his elder son")
  expect doubted(row("Anil Rao and {relative}"), row("Ravi Rao")).has((1, 2))
  expect doubted(row("Anil Rao and his son Ravi Rao"), row("Ravi Rao", elsewhere)) == [(1, 2)]
}

table Description | before: Str      | after: Str {
  nothing         | ""               | ""
  mister          | "Mr. "           | ""
  son             | "son "           | ""
  his_son         | "his elder son " | ""
  uncle           | "Uncle "         | ""
  unknown         | "his neighbour " | ""
  titled          | "neighbour Dr. " | ""
  noted           | ""               | " (Infosys)"
  remark          | ""               | " from Pune"
}

test "however each list describes a guest, he's never counted twice unasked" {
  (first, second) = (each(Description.all), each(Description.all))
  (one, other) = each(("Ravi", "Ravi Rao"), ("Ravi Rao", "Ravi Rao"), ("RK Rao", "Ravi Kumar Rao"))
  made = planned(
    row("Anil Shah and {first.before}{one}{first.after}"),
    row("Anil Shah & {second.before}{other}{second.after}"),
  )
  expect made.everyone.low == 2
  expect made.everyone.high == 2 or not made.is_ready()
}

test "namesakes at alike addresses are asked about, even in one list" {
  (one, other) = (row("Anil Rao"), row("Anil Rao", "Flat 3, 12 MG Road"))
  made = each(planned(one, other), planned(one + other, ""))
  expect helpers.topics(made) == ["person"] and made.everyone.describe() == "1 to 2"
}

test "a similar name in a linked row is asked about, even with no address" {
  (first, second) = (row("Anil Rao", link: "x"), row("A. Rao", each(elsewhere, ""), link: "X"))
  expect doubted(first, second) == [(0, 1)] and doubted(first + second, "") == [(0, 1)]
  expect doubted(first + row("A. Rao", elsewhere, link: "y"), "").is_empty()
}

test "a link counts whichever of a guest's rows has it" {
  (plain, linked) = (row("Mr. & Mrs. Anil Rao"), row("Mr. & Mrs. Anil Rao", link: "x"))
  other = row("Mr. Anil Rao & Mrs. Sita Rao", elsewhere, link: "x")
  made = planned(each(plain + linked, linked + plain), other)
  expect helpers.topics(made) == ["person", "person"]
}

fn is_asked_with_trust(first: Str, second: Str) -> Bool {
  helpers.topics(planned(first, second, trusts_addresses: true)).has("person")
}

test "--trust-addresses needs a full address with a house number in both rows" {
  expect not is_asked_with_trust(row("Anil Rao"), row("Anil Rao", elsewhere))
  vague = row("Anil Rao", each("", "Flat 3", "Andheri West, Mumbai 400058", "to be given by hand"))
  expect is_asked_with_trust(row("Anil Rao"), vague) and is_asked_with_trust(vague, row("Anil Rao"))
}

test "--trust-addresses doesn't cover neighbours" {
  close = each(home, "12 MG Road", "Flat 3, 12 MG Road")
  expect is_asked_with_trust(row("Anil Rao"), row("Mrs. Anil Rao", close))
  expect is_asked_with_trust(row("Anil Rao", link: "x"), row("Anil Rao", elsewhere, link: "x"))
}

fn has_second_name(first: Str, second: Str) -> Bool {
  is_asked = is_asked_with_trust(row(first), row(second, elsewhere))
  expect is_asked_with_trust(row(second), row(first, elsewhere)) == is_asked
  is_asked
}

test has_second_name {
  "Anil & Sita Rao", "Smt. Sita Rao & Shri Anil Rao"             => true
  "Anil Rao & Lakshmi", "Anil Rao and his wife Laxmi"            => true
  "Anil Rao & Anil Rao Jr.", "Anil Rao & Anil Rao Jr."           => true
  "Anil Rao & Anil Rao Jr.", "Anil Rao"                          => false
  "Anil Rao & Sita Rao", "Anil Rao & Gita Rao"                   => false
  "Anil Rao (Infosys)", "Anil Rao (Infosys)"                     => false
  "Mr. & Mrs. Anil Rao", "Mr. Anil Rao & Mrs. Sita Rao"          => false
  "Mr. Anil Rao & Mrs. Anil Rao", "Mr. Anil Rao & Mrs. Anil Rao" => false
  "Mr. Anil Rao & Mrs. Rao", "Mr. Anil Rao & Mrs. Rao"           => false
  "Anil Rao and wife", "Anil Rao and wife"                       => false
  "Anil Rao and his elder son", "Anil Rao and his elder son"     => false
}
