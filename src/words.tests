test "case and punctuation are ignored" {
  expect keys("  Dr.(Mrs.)ANITA  Rao ") == ["dr", "mrs", "anita", "rao"]
  expect keys("D'Souza Mehta-Shah") == ["dsouza", "mehtashah"]
  expect keys(" - ").is_empty()
}

test "numbers stay apart from letters and from each other" {
  expect keys("B-12") == ["b", "12"] and keys("B12") == ["b", "12"]
  expect keys("1-23") == ["1", "23"]
}

test "Indian scripts keep their vowel signs, and their digits are read" {
  expect keys("श्रीमती सुनीता, १२") == ["श्रीमती", "सुनीता", "12"]
}

test "the longest variant is replaced" {
  var spellings = Spellings.new()
  expect spellings.add(keys("Rd"), "road") and spellings.add(keys("Mahatma Gandhi Rd"), "mgroad")
  expect spellings.apply(keys("12 Mahatma Gandhi Rd, Ring Rd")) == ["12", "mgroad", "ring", "road"]
  expect not spellings.add(keys("RD"), "ride")
}

test "a slip, a short form or another spelling may be the same name" {
  (a, b) = each(
    ("laxmi", "lakshmi"),
    ("sunita", "suneetha"),
    ("r", "rajesh"),
    ("ramesh", "rameshbhai"),
    ("rajesh", "rajseh"),
    ("anil", "anik"),
  )
  expect are_alike(a, b) and are_alike(b, a)
}

expect not are_alike("rajesh", "rohan") and not are_alike("sunita", "priya")
expect not are_alike("r", "s")
