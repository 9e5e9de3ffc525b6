import ./wedding

test "an address's numbers are its runs of digits, apart from its PIN code" {
  address = plain("Flat 7-B, 2nd Floor, 7/१२ MG Road, Pune {each("411038", "411 038")}")
  expect address.numbers == ["12", "2", "7", "7"] and address.pins == ["411038"]
  expect plain("Kothrud, Pune 411-038").numbers == ["038", "411"]
}

fn landmarks(text: Str) -> List<Text> {
  supplied = wedding.parse("""
    ceremony: Wedding
    spelling: Road, Rd
    spelling: Mahatma Gandhi, MG, M.G.
    spelling: 80 Feet, 80 Ft
    spelling: Nine, 9
    """)
  Address.new(text, supplied.spellings).landmarks.sorted()
}

test "a landmark ignores case, spaces, punctuation and the supplied spellings" {
  expect landmarks(each("12 MG Road", "H.No.12, m.g. rd", "#12Mahatma Gandhi Marg")) == ["12 mah"]
  expect landmarks(each("80 Ft Rd", "80 feet road")) == ["80 fee"]
  expect landmarks("9 Lake Road") == ["9 lak"]
  expect landmarks("मकान १२, गांधी मार्ग") == ["12 गां"]
}

test "a landmark has three letters or digits after its number" {
  expect landmarks("Flat 3, 7 Park Street, Kolkata 700016") == ["3 7pa", "7 par"]
  expect landmarks("Lake Road 7, 700 016") == ["7 700"]
  expect landmarks(each("Lake Road 7", "Lake Road 7 AB")).is_empty()
}

test "an ordinal is no landmark, though it may follow one" {
  expect landmarks("{each("1st", "2ND", "3rd", "11th")}{each(" ", "-", ". ")}Cross").is_empty()
  expect landmarks("12, 4th Cross") == ["12 4th"]
  expect landmarks("12 St. Mark's Road") == ["12 stm"] and landmarks("4Thakur Marg") == ["4 tha"]
}
