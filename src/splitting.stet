// Splits a row's wording into its parts, and knows the words that come between names.
import ./wedding { Wedding }
import ./words

// What's between two joiners.
pub data Part { joiner: Text, text: Text }

const joining_words: List<Text> = ["and", "with", "plus", "evam", "aur", "एवं", "और"]
pub const words_for_late: List<Text> = ["late", "swargiya", "स्व", "स्वर्गीय"]
pub const fillers: List<Text> = ["the", "his", "her", "their", "all", "entire", "whole"]

// Returns the same words for " and family" as for " with their family".
pub fn essential_words(text: Str) -> List<Text> {
  words.keys(text).filter(key => not (joining_words.has(key) or fillers.has(key)))
}

// Returns the start and end of each joining word or sign, in order.
fn find_joiners(text: Str) -> List<(Int, Int)> {
  var found = List<(Int, Int)>()
  for word in words.split(text) {
    if joining_words.has(word.key) { found.push((word.start, word.end)) }
  }

  for at, byte in text.bytes {
    if byte is '&' | ',' | ';' | '+' { found.push((at, at + 1)) }
  }

  found.sorted()
}

pub fn split_parts(text: Str, wedding: Wedding) -> List<Part> {
  var parts = List<Part>(), from = 0, previous_end = 0
  for (to, next) in find_joiners(text) + [(text.size, text.size)] {
    start = to - text[from..to].trim_start().size

    // In "Rajesh (+2)", the bracket goes with the joiner.
    written = text[start..to].trim_end().trim_suffix("(").trim_end()
    from = next
    keys = words.keys(written)
    if keys.is_empty() { continue }
    joiner = if parts.is_empty() { "" } else { text[previous_end..start] }
    previous_end = start + written.size

    // The comma in "Anil Rao, IAS" doesn't start another guest.
    if keys.all(key => wedding.suffixes.has(key)) and joiner.trim() == "," {
      parts[parts.size - 1].text.add("{joiner}{written}")
    } else {
      parts.push(Part { joiner, text: written })
    }
  }

  parts
}

pub fn find_family_phrase(keys: [Text], wedding: Wedding) -> (Int, Int)? {
  for start in 0..keys.size {
    for end in reverse start + 1..=keys.size {
      if wedding.family_phrases.has(keys[start..end]) { return (start, end) }
    }
  }

  none
}
