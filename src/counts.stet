// Reads and writes the numbers of people in a row's wording, such as "+2" and "his two sons".
import ./vocabulary
import ./wedding { Wedding }
import ./words

// Splits "his two young sons" into 2 and "sons", and "his wife" into none and "wife".
pub fn split_count(keys: [Text], wedding: Wedding) -> (Int?, List<Text>) {
  at = keys.find_where(key => count_of(key) is not none or not vocabulary.only_describes(key))
    else 0
  count = count_of(keys[at]) else return (none, skip(keys, key => vocabulary.fillers.has(key)))
  rest = keys[at + 1..].list()
  noun = skip(rest, key => vocabulary.only_describes(key))
  (count, if wedding.family_phrases.has(noun) { noun } else { rest })
}

// Leaves out the first words that pass a test, unless they all do.
fn skip(keys: [Text], is_skipped: fn(Text) -> Bool) -> List<Text> {
  keys[(keys.find_where(key => not is_skipped(key)) else 0)..].list()
}

const number_words: List<Text> = words.keys("one two three four five six seven eight nine ten")

pub fn count_of(key: Text) -> Int? {
  if number_words.find(key) is some(at) { return at + 1 }
  count = try u32.of(try key.parse_digits(10))
  if count == 0 { none } else { Int(count) }
}

// Returns the 2 of " +2" or " (plus two)". It's none if more than the number would be lost with the
// text, such as the "kids" of " and 2 kids", or half of a pair of brackets.
pub fn bare_number(text: Str) -> Int? {
  claim if result is some(number) { number >= 1 }

  keys = vocabulary.essential_words(text)
  counts = keys.filter_map(key => count_of(key))
  if keys.is_empty() or counts.size < keys.size or text.count("(") != text.count(")") {
    return none
  }

  counts.sum()
}

pub fn plus(number: Int) -> Text { " +{number}" }
