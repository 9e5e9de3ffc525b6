// The wedding file, in which the printer supplies the ceremonies, honorifics and spelling variants.
import ./problems { Mistake, Problems }
import ./range { Range }
import ./words { Spellings, Word }

// Who an honorific says that its bearer is. "Dr." says nothing, so it's `anyone`.
pub type Bearer = man | woman | child | anyone

pub fn Bearer.rules_out(self, other: Bearer) -> Bool {
  (self, other) is (:man, :woman) | (:woman, :man)
}

pub type Wedding {
  // The names to print. Elsewhere, a ceremony is a position in this list.
  pub readonly ceremonies: List<Text> = [],
  pub readonly ceremony_by_name: Map<List<Text>, Int> = Map(),
  pub readonly spellings: Spellings = Spellings.new(),
  pub readonly honorifics: Map<Text, Bearer> = Map(),
  pub readonly suffixes: Set<Text> = Set(),
  // the suffixes that are written like "BTech" or "B.Tech"
  pub readonly abbreviations: Set<Text> = Set(),
  pub readonly long_surnames: List<List<Text>> = [],
  pub readonly family_phrases: Set<List<Text>> = Set(),
  pub readonly most_family_words: Size = 0,  // in one phrase
  pub readonly companions: Set<Text> = Set(),
  // How many people "and family" is assumed to add to a row.
  pub readonly family_size: Range = Range.exactly(0),
}
  // A card says only a ceremony's name, so no two ceremonies have the same one.
  claim every at, name in @ceremonies { not @ceremonies[..at].has(name) }

// "Jr." and "Sr." come after a name as an honorific does, but they're part of it.
fn is_generation(key: Str) -> Bool { key is "jr" | "sr" }

pub fn Wedding.follows_a_name(self, key: Str) -> Bool { @suffixes.has(key) or is_generation(key) }

// Splits a guest's wording into words. Each honorific at its end is one word, so "I.A.S." is "IAS".
pub fn Wedding.split_name(self, text: Str) -> List<Word> {
  var found = words.split(text), ending = List<Word>()
  while @last_suffix(text, found) is some((start, key)) {
    ending.push(Word { key, start: found[start].start, end: found[found.size - 1].end })
    found.truncate(start)
  }

  found + ending.reversed()
}

pub fn Wedding.name_keys(self, text: Str) -> List<Text> { @split_name(text).map(word => word.key) }

// If the last of these words are an honorific, returns where it starts among them, and its key.
fn Wedding.last_suffix(self, text: Str, found: [Word]) -> (Size, Text)? {
  last = try found.last()
  if @follows_a_name(last.key) { return (found.size - 1, last.key) }

  // "B. Tech" is a degree, but "M. Adam" isn't a "Madam".
  could_be_name = last.key.char_count() > 2
  var key = copy last.key, longest: (Size, Text)? = none
  for at in reverse 0..found.size - 1 {
    if not text[found[at].end..found[at + 1].start].bytes.all(byte => byte is '.' | ' ') { break }
    key.insert(0, found[at].key)
    if @abbreviations.has(key) or (@suffixes.has(key) and not could_be_name) { longest = (at, key) }
  }

  longest
}

const common_words: Str = embed "common_words.txt"

pub fn parse(text: Str) -> Wedding {
  var wedding = Wedding {}, messages = List<Text>()
  for source in [common_words, text] {
    for index, line in source.lines() {
      wedding.add_line(line.trim()) catch e { messages.push("line {index + 1}: {e.message}") }
    }
  }

  if wedding.ceremonies.is_empty() {
    messages.push("it needs a line such as \"ceremony: Sangeet\"")
  }

  problems.refuse_any(messages)
  wedding
}

fn Wedding.add_line(edit self, line: Str) {
  if line.is_empty() or line.starts_with("#") { return }
  (label, some(value)) = line.cut(':')
    else fail Mistake { message: "expected a label and a colon, as in \"ceremony: Sangeet\"" }

  match words.keys(label).join(" ") {
    "ceremony" => @add_ceremony(phrases(value))
    "spelling" => @add_spellings(phrases(value))
    "man" => @add_honorifics(value, :man)
    "woman" => @add_honorifics(value, :woman)
    "child" => @add_honorifics(value, :child)
    "honorific" => @add_honorifics(value, :anyone)
    "suffix" => @add_suffixes(value)
    "surname" => @long_surnames.extend(phrases(value).map(phrase => words.keys(phrase)))
    "companion" => @companions.extend(single_words(value))
    "family" => @add_family_phrases(value)
    "family size" => @family_size = Range.parse(value)
      else fail Mistake { message: "expected a number or a range, such as 1-4" }
    else => fail Mistake { message: "\"{label}\" isn't a label that this file can have" }
  }
}

// Splits a line's value at its commas. There's at least one phrase, and each has a word.
fn phrases(value: Str) -> List<Text> {
  found = value.split(',').map(phrase => words.tidy(phrase))
  if found.any(phrase => words.keys(phrase).is_empty()) {
    fail Mistake { message: "a word is missing" }
  }

  found
}

fn single_words(value: Str) -> List<Text> { phrases(value).map(phrase => single_word(phrase)) }

fn single_word(phrase: Str) -> Text {
  [word] = words.keys(phrase)
    else fail Mistake { message: "put a comma between the words of \"{phrase}\"" }

  word
}

fn Wedding.add_suffixes(edit self, value: Str) {
  for phrase in phrases(value) {
    key = single_word(phrase.replace(". ", "").replace(".", ""))
    @suffixes.add(key)
    has_capital_inside = phrase.bytes[1..].any(byte => byte is 'A'..='Z')
    if has_capital_inside or words.keys(phrase).size > 1 { @abbreviations.add(key) }
  }
}

fn Wedding.add_family_phrases(edit self, value: Str) {
  for phrase in phrases(value) {
    keys = words.keys(phrase)
    @most_family_words = max(@most_family_words, keys.size)
    @family_phrases.add(keys)
  }
}

fn Wedding.add_honorifics(edit self, value: Str, bearer: Bearer) {
  for word in single_words(value) { @honorifics[word] = bearer }
}

fn Wedding.add_ceremony(edit self, names: [Text]) {
  ceremony = @ceremonies.size
  if @ceremonies.has(names[0]) { fail name_is_taken(names[0]) }
  @ceremonies.push(names[0])
  for name in names {
    if words.keys(name) == ["all"] {
      fail Mistake { message: "a ceremony can't be named \"all\"" }
    }

    if @ceremony_by_name.get_or_insert(words.keys(name), ceremony) != ceremony {
      fail name_is_taken(name)
    }
  }
}

fn name_is_taken(name: Str) -> Mistake {
  Mistake { message: "\"{name}\" is already the name of another ceremony" }
}

fn Wedding.add_spellings(edit self, variants: [Text]) {
  usual = words.keys(variants[0]).join("")
  for variant in variants {
    if not @spellings.add(words.keys(variant), usual) {
      fail Mistake { message: "\"{variant}\" is on an earlier line too, so make the two lines one" }
    }
  }
}
