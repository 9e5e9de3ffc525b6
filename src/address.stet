// Postal addresses, as far as they can be compared.
import ./words { Spellings, Word }

// "Pune", "New Delhi" and "by hand" are too short to say that two guests live together.
const fewest_words = 3

// How many letters or digits after a number tell one street from another.
const landmark_size = 3

pub data Address {
  text: Text,
  // A key for each full address that this one starts with, and its own comes last. There are none
  // if this isn't a full address.
  keys: List<Text> = [],
  numbers: List<Text> = [],  // sorted, and without the PIN code
  pins: List<Text> = [],
  // Each number with the start of what follows it, as "12 mgr" for "12, M.G. Road".
  landmarks: List<Text> = [],
}

pub fn Address.new(text: Str, spellings: Spellings) -> Address {
  if is_only_a_note(text) { return Address { text } }
  found = words.split(text)
  written = found.map(word => word.key)
  var keys = List<Text>(), key = "", follows_number = false
  for at, word in spellings.apply(written) {
    // Spaces don't count, so "M.G. Road" is "MG Road", but "1/23" isn't "12/3".
    if follows_number and words.is_number(word) { key.push(' ') }
    follows_number = word.bytes.last() is some(last) and last.is_digit()
    key.add(word)
    if at + 1 >= fewest_words { keys.push(key) }
  }

  (numbers, pins) = find_numbers(text, found)
  Address {
    text,
    keys,
    numbers: numbers.map(at => written[at]).sorted(),
    pins,
    landmarks: numbers
      .filter(at => not is_ordinal(text, found[at..]))
      .filter_map(at => landmark(written[at..], spellings)),
  }
}

// "To be given by hand" and "address to follow" are long enough, but nobody lives there.
fn is_only_a_note(text: Str) -> Bool {
  keys = words.keys(text.replace("-", " "))
  line = " {keys.join(" ")} "
  (line.contains(" by hand ") or line.contains(" to follow "))
    and not keys.any(key => words.is_number(key))
}

// Returns where the numbers are among the words, and the PIN codes, which aren't among them. A PIN
// code is written as "411038" or "411 038".
fn find_numbers(text: Str, found: [Word]) -> (List<Int>, List<Text>) {
  var runs = List.filled_by(found.size, at => at).filter(at => words.is_number(found[at].key))
  var numbers = List<Int>(), pins = List<Text>()
  while runs.pop() is some(at) {
    last = found[at]
    if last.key.size == 6 {
      pins.push(last.key)
    } else if runs.last() is some(before) and are_halves_of_pin(text, found[before], last) {
      pins.push(found[before].key + last.key)
      _ = runs.pop()
    } else {
      numbers.push(at)
    }
  }

  (numbers, pins)
}

fn are_halves_of_pin(text: Str, first: Word, last: Word) -> Bool {
  first.key.size == 3 and last.key.size == 3 and text[first.end..last.start] == " "
}

// Says whether these words start as "3rd Cross" and "1st-floor" do, and "12 St. Mark's" doesn't.
// It goes by what was written, since a supplied spelling may turn "rd" into "road".
fn is_ordinal(text: Str, found: [Word]) -> Bool {
  [number, next, ..] = found else return false
  text[number.end..next.end].cut('-').0.lower_ascii() is "st" | "nd" | "rd" | "th"
}

// Takes the words from a number on, and returns none if too little follows it.
fn landmark(written: [Text], spellings: Spellings) -> Text? {
  number = written[0]

  // A supplied spelling may start with the number, as "80 Ft Rd" does, or even replace it.
  spelled = spellings.apply(written).join("")
  rest = if spelled.strip_prefix(number) is some(after) {
    after.char_list()
  } else {
    spellings.apply(written[1..]).join("").char_list()
  }

  if rest.size < landmark_size { return none }
  "{number} {rest[..landmark_size].map(c => "{c}").join("")}"
}

// Without a house number, an address may be a whole part of town.
pub fn Address.has_house_number(self) -> Bool { not @numbers.is_empty() }

// Two full addresses are the same if their keys are.
pub fn Address.key(self) -> Text? { try @keys.last() }

// "12 MG Road, Pune" includes itself, and "12 MG Road".
pub fn Address.includes(self, other: Address) -> Bool {
  other.key() is some(key) and @keys.has(key)
}

fn plain(text: Str) -> Address { Address.new(text, Spellings.new()) }

expect plain("B-12, M.G. Road").key() == plain("b12 MG road").key()
expect plain("1/23 MG Road").key() != plain("12/3 MG Road").key()
expect plain(each("", "-", "New Delhi", "by hand")).key() is none
expect plain("12 MG Road, Pune").includes(plain("12 M.G. Road"))
expect not plain("MG Road 12").includes(plain("MG Road 1"))
