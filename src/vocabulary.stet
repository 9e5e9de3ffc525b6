// The words that reading a row depends on, apart from those that the wedding file can add to. Those
// are in common_words.txt.
import ./wedding { Wedding }
import ./words

const words_for_and: List<Text> = words.keys("and evam aur एवं और तथा आणि व")
pub const joining_words: List<Text> = words_for_and + words.keys("with alongwith plus")
pub const words_before_with: List<Text> = ["along", "together"]
pub const words_for_including: List<Text> = ["including", "incl"]
pub const words_for_late: List<Text> = ["late", "swargiya", "स्व", "स्वर्गीय"]
pub const negations: List<Text> = ["no", "not", "without", "except", "excluding"]
pub const possessives: List<Text> = ["his", "her", "their", "my", "our"]
pub const fillers: List<Text> = ["the", "his", "her", "their", "all", "both", "entire", "whole"]

// Before a word for several people, these aren't a name, as in "twin daughters Priya and Riya".
pub const qualifiers: List<Text> = words.keys(
  "two three four five six seven eight nine ten my our twin grand grown adult married elder"
    + " younger young little dear beloved lovely close"
)

// A name stops at one of these, and none starts after it, as in "friends from Pune".
pub const stop_words: List<Text> = words.keys(
  "of from in at to for if as also too only etc please invited welcome optional"
    + " sahit samet ke सहित समेत के"
)

// Unlike "Kumari", "Sri" and "Pandit", these honorifics are never in the middle of a name.
pub const titles: List<Text> = words.keys(
  "mr mrs ms miss master shri smt shrimati srimati sau sushri kum chi dr prof"
    + " श्री श्रीमान श्रीमती सुश्री सौ डॉ"
)

// These come after a name as honorifics, but nobody is two of them.
pub const relatives: List<Text> = words.keys(
  "uncle aunty auntie mama mamaji mami mamiji chacha chachaji chachi kaka kaki mausa mausi bua"
)

pub const womens_last_names: List<Text> =
  words.keys("kumari kaur devi begum bai कुमारी कौर देवी बेगम बाई")

pub const words_for_family: List<Text> = words.keys("family fly parivar pariwar परिवार")

// The built-in phrases that mean "with family", where "parivar" by itself only means "family".
pub const with_family_phrases: List<List<Text>> = [
  "saparivar", "sapariwar", "sahparivar", "sah parivar", "sahkutumb", "sah kutumb", "सपरिवार",
  "सह परिवार", "सहपरिवार", "सहकुटुंब",
].map(phrase => words.keys(phrase))

pub fn only_describes(key: Text) -> Bool { fillers.has(key) or qualifiers.has(key) }

// Says whether a word has a meaning of its own, either built in or from the wedding file.
pub fn is_known_word(key: Text, wedding: Wedding) -> Bool {
  wedding.honorifics.has(key)
    or wedding.follows_a_name(key)
    or wedding.companions.has(key)
    or wedding.family_phrases.any(phrase => phrase.has(key))
    or only_describes(key)
    or words_for_late.has(key)
    or words.is_number(key)
}

// Says whether these words name someone, as "his son Ravi" does and "his wife" doesn't.
pub fn has_name(keys: [Text], wedding: Wedding) -> Bool {
  keys.first_where(key => not is_known_word(key, wedding)) is some(key) and not stop_words.has(key)
}

// Returns the same words for " and family" as for " with their family".
pub fn essential_words(text: Str) -> List<Text> {
  words.keys(text)
    .filter(key => not (joining_words.has(key) or words_before_with.has(key) or fillers.has(key)))
}

// Says whether a joiner ends with a word for several people, as " with sons " does.
pub fn is_introduction(joiner: Str) -> Bool { not essential_words(joiner).is_empty() }

// Says whether a joiner is "&" or a word for "and", with no other words.
pub fn is_and(joiner: Str) -> Bool {
  keys = words.keys(joiner)
  if keys.is_empty() { joiner.has('&') } else { keys.all(key => words_for_and.has(key)) }
}
