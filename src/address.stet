// Postal addresses, as far as they can be compared.
import ./words { Spellings }

// "Pune", "New Delhi" and "by hand" are too short to say that two guests live together.
const fewest_words = 3

// `keys` has a key for each full address that this one starts with, and its own comes last. It's
// empty if this isn't a full address. Without a house number, it may be a whole part of town.
pub data Address { text: Text, keys: List<Text>, has_house_number: Bool }

pub fn Address.new(text: Str, spellings: Spellings) -> Address {
  if is_only_a_note(text) { return Address { text, keys: [], has_house_number: false } }
  var keys = List<Text>(), key = "", follows_number = false
  for at, word in spellings.apply(words.keys(text)) {
    // Spaces don't count, so "M.G. Road" is "MG Road", but "1/23" isn't "12/3".
    if follows_number and words.is_number(word) { key.push(' ') }
    follows_number = word.bytes.last() is some(last) and last.is_digit()
    key.add(word)
    if at + 1 >= fewest_words { keys.push(key) }
  }

  Address { text, keys, has_house_number: has_digit_outside_pin(text) }
}

// "To be given by hand" and "address to follow" are long enough, but nobody lives there.
fn is_only_a_note(text: Str) -> Bool {
  keys = words.keys(text.replace("-", " "))
  line = " {keys.join(" ")} "
  (line.contains(" by hand ") or line.contains(" to follow "))
    and not keys.any(key => words.is_number(key))
}

// A PIN code is written as "411038" or "411 038".
fn has_digit_outside_pin(text: Str) -> Bool {
  var numbers = words.split(text).filter(word => words.is_number(word.key))
  while numbers.pop() is some(last) {
    if last.key.size == 6 { continue }
    first = numbers.pop() else return true
    is_pin = first.key.size == 3 and last.key.size == 3 and text[first.end..last.start] == " "
    if not is_pin { return true }
  }

  false
}

// Two full addresses are the same if their keys are.
pub fn Address.key(self) -> Text? { try @keys.last() }

// "12 MG Road, Pune" includes itself, and "12 MG Road".
pub fn Address.includes(self, other: Address) -> Bool {
  other.key() is some(key) and @keys.has(key)
}

fn plain(text: Str) -> Address { Address.new(text, Spellings.new()) }

expect plain("B-12, M.G. Road").key() == plain("b12 MG road").key()
expect plain("1/23 MG Road").key() != plain("12/3 MG Road").key()
expect plain(each("", "-", "New Delhi", "by hand")).key() is none
expect plain("12 MG Road, Pune").includes(plain("12 M.G. Road"))
expect not plain("MG Road 12").includes(plain("MG Road 1"))
