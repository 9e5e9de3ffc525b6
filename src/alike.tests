import ./words { Spellings }

fn among(texts: [Text]) -> Set<Pair> {
  pairs(texts.map(text => Address.new(text, Spellings.new())))
}

fn are_alike(first: Str, second: Str) -> Bool { not among([first, second]).is_empty() }

test are_alike {
  "12 MG Road, Kothrud, Pune 411038", "H.No. 12, M.G. Rd, Pune"       => true
  "#45, Sec-17, Chandigarh", "House 45, Sector 17, Chandigarh 160017" => true
  "Flat 3, 7 Park Street", "7 Park St, Flat 3"                        => true
  "12 MG Road 411 001", "No. 12 MG Road, Pune-411001"                 => true
  "12 MG Road, Pune 411001", "12 MG Road, Bengaluru 560001"           => false
  "12 MG Road, Pune", "12 Park Street, Pune"                          => false
  "1st Floor, Shanti Niwas, Udupi", "1st Floor, 9 Lake Road, Udupi"   => false
  "17 Sector 17, Chandigarh", "45 Sector 17, Chandigarh"              => false
  "Shanti Niwas, Udupi 576101", "Shanti Niwas, Car St, Udupi 576101"  => false
  "7 Park", "Flat 3, 7 Park Street"                                   => false
}

test "alike addresses have the limits that the README gives" {
  missed = each("12, Shanti Niwas, MG Road", "12A MG Road", "MG Road 12", "12 Mahatma Gandhi Road")
  expect not are_alike("12 MG Road", missed)
  other = each("7 Park Street, Kolkata 16", "07 Park Street", "Seven Park Street")
  expect not are_alike("Flat 3, 7 Park Street", other)
  expect are_alike("12 MG Road, Pune 411001", "12 MG Road, Bengaluru")
}

test "a building is alike to its flats, but they aren't to each other" {
  expect among(["Flat 3, 7 Park Street", "7 Park Street", "Flat 4, 7 Park Street"])
    == Set.of([Pair { a: 0, b: 1 }, Pair { a: 1, b: 2 }])
}

// A piece of an address. The model is told its number, and the start of it as it's compared.
table Piece | text: Str   | number: Int? | letters: Str {
  seven     | "7"         | 7            | "7"
  seventeen | "17"        | 17           | "17"
  one       | "1"         | 1            | "1"
  seventh   | "7th"       | 7            | "7th"
  park      | "Park"      | none         | "park"
  parel     | "P. A. REL" | none         | "parel"
  block     | "B"         | none         | "b"
}

table Ending | text: Str       | pin: Int? {
  town       | "Navi Pune"     | none
  plain      | "Pune 411038"   | 411038
  spaced     | "Pune, 411 038" | 411038
  other      | "Pune 411001"   | 411001
}

type Pieces = List<Piece> where it.size <= 4
data Drawn { pieces: Pieces, ending: Ending }

fn Drawn.text(self) -> Text {
  "At {@pieces.map(piece => piece.text).join(", ")} - {@ending.text}"
}

fn Drawn.has_numbers_of(self, other: Drawn) -> Bool {
  other.pieces.filter_map(piece => piece.number).all(number => {
    @pieces.count(piece => piece.number == number)
      >= other.pieces.count(piece => piece.number == number)
  })
}

fn Drawn.followed_numbers(self) -> Set<(Piece, Text)> {
  var found = Set<(Piece, Text)>()
  for at, piece in @pieces {
    rest = @pieces[at + 1..].map(each => each.letters).join("") + @ending.text.lower_ascii()
    if piece is :seven | :seventeen | :one { found.add((piece, "{rest[..3]}")) }
  }

  found
}

// The ticket's three conditions, one by one.
fn model_says_alike(a: Drawn, b: Drawn) -> Bool {
  (a.has_numbers_of(b) or b.has_numbers_of(a))
    and a.followed_numbers().has_any(b.followed_numbers())
    and (a.ending.pin is none or b.ending.pin is none or a.ending.pin == b.ending.pin)
}

fn expect_as_model(drawn: [Drawn]) {
  found = among(drawn.map(address => address.text()))
  var expected = Set<Pair>()
  for b, second in drawn {
    for a, first in drawn[..b] {
      if model_says_alike(first, second) { expected.add(Pair { a, b }) }
    }
  }

  expect found == expected
}

test "the alike pairs are those that comparing every two addresses finds" (drawn: List<Drawn>) {
  expect_as_model(drawn.first_items(40))
}

test "the alike pairs are the model's, among all the addresses of two pieces or fewer" {
  var all = List<Drawn>()
  for ending in Ending.all {
    for first in Piece.all {
      all.push(Drawn { pieces: [first], ending })
      for second in Piece.all { all.push(Drawn { pieces: [first, second], ending }) }
    }
  }

  expect_as_model(all)
}
