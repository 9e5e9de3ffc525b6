// Reduces what people type to words that can be compared. What's printed never comes from here.
import unicode

// A word's key ignores case and punctuation. `start` and `end` are byte offsets in its text.
pub data Word { key: Text, start: Size, end: Size }

type CharKind = letter | digit | inside_word | gap

fn kind_of(c: Char) -> CharKind {
  if unicode.is_digit(c) { return :digit }

  // The vowel signs of Indian scripts are marks, and not letters.
  if unicode.is_letter(c) or unicode.category(c) is :nonspacing_mark | :spacing_mark {
    return :letter
  }

  // "Mehta-Shah" and "D'Souza" have to be one word each, or they'd pass for full names.
  if c is '-' | '\'' | '’' or unicode.is_default_ignorable(c) { :inside_word } else { :gap }
}

// A word is a run of letters or a run of digits, so "B-12" is two words, and so is "1-2".
pub fn split(text: Str) -> List<Word> {
  var found = List<Word>(), previous = CharKind.gap
  for (start, c) in unicode.char_indices(text) {
    kind = kind_of(c)
    if kind is :inside_word and previous is :letter { continue }
    if kind is :letter | :digit {
      if kind != previous { found.push(Word { key: "", start, end: start }) }
      edit word = found[found.size - 1]
      word.end = start + c.utf8_size()
      if unicode.digit_value(c) is some(digit) {
        word.key.add_int(digit)
      } else {
        word.key.push_char(c)
      }
    }

    previous = kind
  }

  found.map(word => Word { ..word, key: unicode.name_key(word.key) })
}

pub fn keys(text: Str) -> List<Text> { split(text).map(word => word.key) }

// Returns a text's last word in lower case, with any hyphens that its key would lose.
pub fn last_written(text: Str) -> Text {
  found = split(text)
  word = found[found.size - 1]
  unicode.name_key(text[word.start..word.end])
}

pub fn is_number(key: Str) -> Bool { key.get(0) is some(first) and first.is_digit() }

// Trims a text, and puts a single space between its words.
pub fn tidy(text: Str) -> Text { unicode.words(text).join(" ") }

// The spelling variants that the printer supplied. A variant can have several words.
pub type Spellings { usual: Map<List<Text>, Text> = Map(), most_words: Size = 0 }

pub fn Spellings.new() -> Spellings { Spellings {} }

// Returns false, and changes nothing, if `variant` already stands for another spelling.
pub fn Spellings.add(edit self, variant: [Text], usual: Str) -> Bool {
  if @usual.get(variant) is some(known) { return known == usual }
  @usual[variant] = usual
  @most_words = max(@most_words, variant.size)
  true
}

// Replaces each variant with its usual spelling, as one word. The longest variant wins.
pub fn Spellings.apply(self, written: [Text]) -> List<Text> {
  var spelled = List<Text>(), at = 0
  while at < written.size {
    (word, size) = @first_word(written[at..])
    spelled.push(word)
    at += size
  }

  spelled
}

// Returns the usual spelling of what `written` starts with, and how many words that takes up.
fn Spellings.first_word(self, written: [Text]) -> (Text, Int) {
  for size in reverse 1..=min(@most_words, written.size) {
    if @usual.get(written[..size]) is some(usual) { return (usual, size) }
  }

  (written[0], 1)
}

// Says whether two words might be one name, in a spelling that wasn't supplied or cut short. This
// is only ever a reason to ask.
pub fn are_alike(a: Str, b: Str) -> Bool {
  a.starts_with(b) or b.starts_with(a) or is_one_slip_apart(a, b) or sound(a) == sound(b)
}

// A slip adds, drops or changes one letter, or swaps two.
fn is_one_slip_apart(a: Str, b: Str) -> Bool {
  first = a.char_list()
  second = b.char_list()
  if min(first.size, second.size) < 3 { return false }  // Any two initials are a slip apart.
  before = first.common_prefix(second).size
  after = first[before..].common_suffix(second[before..]).size
  x = first[before..first.size - after]
  y = second[before..second.size - after]
  (x.size <= 1 and y.size <= 1) or (x.size == 2 and x.reversed() == y)
}

// Removes the usual differences between the ways to write an Indian name in Latin letters.
fn sound(word: Str) -> List<Char> {
  var plain = "{word}"
  for (written, heard) in [
    ("x", "ks"),
    ("ee", "i"),
    ("oo", "u"),
    ("y", "i"),
    ("w", "v"),
    ("z", "j"),
  ] {
    plain = plain.replace(written, heard)
  }

  var letters = plain.char_list().filter(c => c is not 'a' | 'h')
  letters.dedup()
  letters
}
