import sim
import ./helpers

fn read(text: Str) -> List<Row> {
  parse(text, :first, "a.csv", wedding.parse("ceremony: Mehndi, Mehendi\nceremony: Wedding"))
}

fn messages(text: Str) -> List<Text> {
  _ = read(text) catch e { return e.messages }
  []
}

test "a list is read as a spreadsheet saves it" {
  rows = read(
    "\u{feff}Address,Guests ,Notes,Ceremonies\r\n"
      + "\"12 MG Road,\nPune\",Anil  Rao,uncle,mehendi\r\n,,,\r\n,Sita Rao,,All\r\n"
  )
  expect rows.map(row => row.place) == ["a.csv row 2", "a.csv row 4"]
  expect rows[0].text == "Anil Rao" and rows[0].address.text == "12 MG Road, Pune"
  expect rows[0].ceremonies == Set.of([0]) and rows[1].ceremonies == Set.of([0, 1])
}

test "every bad row is reported" {
  expect messages("guests,address,ceremonies\n,x,all\nAnil,x,Haldi\nAnil,x,\nA\u{1b}nil,x,all\n\"")
    == [
      "row 2: nobody is named",
      `row 3: "Haldi" isn't a ceremony in the wedding file`,
      "row 4: it doesn't say which ceremonies",
      `row 5: the "guests" cell has a control character in it`,
      "a quote isn't closed, on line 6",
    ]
}

test "a column can't be missing, or be left out" {
  expect messages("guests,address\n") == [`it needs a column "ceremonies"`]
  expect messages("") == [`it needs a column "guests"`]
  expect messages("title,guests,address,ceremonies\n")[0].contains(`"title" would be left out`)
}

test "a cell under a blank heading is refused" {
  expect messages("guests,address,ceremonies,\nAnil Rao,12 MG Road,Wedding,Mehndi\n") == [
    `row 2: "Mehndi" has no heading, so it would be left out; move it, or name its column "notes"`,
  ]
}

table Heading | text: Str | is_ignored: Bool {
  blank       | ""        | false
  space       | " "       | false
  city        | "City"    | false
  notes       | "Notes"   | true
  phone       | "Phone"   | true
}

data Column { heading: Heading, is_filled: Bool, is_first: Bool }

test "only a note or a phone number is ever left out of a row" (drawn: List<Column>) {
  columns = drawn.first_items(4)
  var header = "guests,address,ceremonies", cells = "Anil Rao,12 MG Road,all"
  for at, column in columns {
    // Two columns with one heading are refused, even if it's a space.
    heading = column.heading.text.repeat(at + 1)
    text = if column.is_filled { "Sita" } else { " " }
    header = if column.is_first { "{heading},{header}" } else { "{header},{heading}" }
    cells = if column.is_first { "{text},{cells}" } else { "{cells},{text}" }
  }

  is_whole = columns.all(column => {
    column.heading.is_ignored or (column.heading.text.is_blank() and not column.is_filled)
  })

  expect messages("{header}\n{cells}\n").is_empty() == is_whole
}

fn with_links(links: [Text]) -> List<Row> {
  read("Link ,guests,address,ceremonies\n" + links.map(link => "{link},Anil,,all\n").join(""))
}

test "a link's case and surrounding spaces don't count, and a blank is no link" {
  rows = with_links(["Rao 1", "", " rAO 1\u{a0}", " ", "Rao1", "É", "é", "Rao-1"])
  expect linked_rows(rows) == [[0, 2], [4], [5, 6], [7]]
}

test "a link is on two to ten rows of the two lists" {
  (first, second) = (each(0..=11), each(0..=2))
  one = helpers.row("Anil Rao", link: "Rao")
  rows = helpers.read_rows(one.repeat(first), one.repeat(second))
  if first + second is 0 | 2..=10 {
    expect check_links(rows) succeeds
  } else {
    expect check_links(rows) fails Problems { messages: [message] }
      and message.starts_with("{rows[0].place}: ")
      and message.contains(`"Rao"`)
  }
}

fn guests_text(cell: Str) -> Text { read("guests,address,ceremonies\n\"{cell}\",,all\n")[0].text }

// Each line is a guest or a household, with a bar wherever it could be wrapped.
table Line | text: Str {
  plain    | "Vikram Sen"
  couple   | "Mr.|Anil Rao|&|Mrs.|Sita Rao"
  one_name | "Mr.|&|Mrs.|Om Shah"
  doctor   | "Prof.|Dr.|(Mrs.)|Gita Das"
  family   | "Mr.|Raj Das|and|family,|Mr.|Om Das"
  number   | "Shri|Amit Shah|+|2"
  along    | "Sardar|Jit Singh|along|with|wife Smt.|Tara Singh"
  son_of   | "Ravi Rao s/o Late Shri|Anil Rao"
  titled   | "Om Das|and|his neighbour Mr.|Shah"
  hindi    | "श्री|अनिल राव|एवं|श्रीमती|सीता राव"
  initial  | "व. पु. काळे"
  kumari   | "Kumari|Meena Kumari"
  pandit   | "Mr.|O. Pandit"
  lovely   | "Lovely Kumari"
  shri     | "Divya Shri"
  suffix   | "Col.|Ajay Pai, IAS (Retd.)"
  relative | "Mohan Jain|and|his son"
}

test "a row reads the same however it's wrapped, and each line of guests stays apart" (
  drawn: (Line, List<Line>),
) {
  lines = ([drawn.0] + drawn.1.first_items(3)).map(line => "{line.text}")
  unwrapped = lines.join(", ").replace("|", " ")
  var wrapped = ""
  for at, piece in lines.join("\n").split('|').list() {
    if at > 0 { wrapped.add(sim.one_of([" ", "\n", " \r\n\n"])) }
    wrapped.add(piece)
  }

  expected = guests_text(unwrapped) catch Problems(found) {
    expect guests_text(wrapped) fails Problems { messages: refused } and refused == found.messages
    return
  }

  expect guests_text(wrapped) == expected and expected == unwrapped
}

test "a remark on a line of its own is no guest" {
  (guests, count) =
    each(("Priya Shah", "1"), ("Mr. & Mrs. Om Das", "2"), ("Om Das and family", "2 to 5"))
  remark = each("(sister's friend)", "(my elder son's friend)")
  expect helpers.planned(helpers.row("{guests}\n{remark}"), "").everyone.describe() == count
}

test "a line break in any cell but the guests' is a comma" {
  rows =
    read("guests,address,ceremonies\nOm Das,\"c/o Dr.\nRao &\nSons,\nPune,\",\"Mehndi\nWedding\"\n")
  expect rows[0].address.text == "c/o Dr., Rao &, Sons, Pune" and rows[0].ceremonies.size == 2
}
