// The wedding file, in which the printer supplies the ceremonies, honorifics and spelling variants.
import ./problems { Mistake, Problems }
import ./range { Range }
import ./words { Spellings }

// Who an honorific says that its bearer is. "Dr." says nothing, so it's `anyone`.
pub type Bearer = man | woman | child | anyone

pub fn Bearer.rules_out(self, other: Bearer) -> Bool {
  (self, other) is (:man, :woman) | (:woman, :man)
}

pub data Wedding {
  // The names to print. Elsewhere, a ceremony is a position in this list.
  ceremonies: List<Text> = [],
  ceremony_by_name: Map<List<Text>, Int> = Map(),
  spellings: Spellings = Spellings.new(),
  honorifics: Map<Text, Bearer> = Map(),
  suffixes: Set<Text> = Set(),
  long_surnames: List<List<Text>> = [],
  family_phrases: Set<List<Text>> = Set(),
  companions: Set<Text> = Set(),
  // How many people "and family" is assumed to add to a row.
  family_size: Range = Range.exactly(0),
}

const common_words: Str = embed "common_words.txt"

pub fn parse(text: Str) -> Wedding {
  var wedding = Wedding {}, messages = List<Text>()
  for source in [common_words, text] {
    for index, line in source.lines() {
      wedding.add_line(line.trim()) catch e { messages.push("line {index + 1}: {e.message}") }
    }
  }

  if wedding.ceremonies.is_empty() {
    messages.push("it needs a line such as \"ceremony: Sangeet\"")
  }

  problems.refuse_any(messages)
  wedding
}

fn Wedding.add_line(edit self, line: Str) {
  if line.is_empty() or line.starts_with("#") { return }
  (label, some(value)) = line.cut(':')
    else fail Mistake { message: "expected a label and a colon, as in \"ceremony: Sangeet\"" }

  match words.keys(label).join(" ") {
    "ceremony" => @add_ceremony(phrases(value))
    "spelling" => @add_spellings(phrases(value))
    "man" => @add_honorifics(value, :man)
    "woman" => @add_honorifics(value, :woman)
    "child" => @add_honorifics(value, :child)
    "honorific" => @add_honorifics(value, :anyone)
    "suffix" => @suffixes.extend(single_words(value))
    "surname" => @long_surnames.extend(phrases(value).map(phrase => words.keys(phrase)))
    "companion" => @companions.extend(single_words(value))
    "family" => @family_phrases.extend(phrases(value).map(phrase => words.keys(phrase)))
    "family size" => @family_size = Range.parse(value)
      else fail Mistake { message: "expected a number or a range, such as 1-4" }
    else => fail Mistake { message: "\"{label}\" isn't a label that this file can have" }
  }
}

// Splits a line's value at its commas. There's at least one phrase, and each has a word.
fn phrases(value: Str) -> List<Text> {
  found = value.split(',').map(phrase => words.tidy(phrase))
  if found.any(phrase => words.keys(phrase).is_empty()) {
    fail Mistake { message: "a word is missing" }
  }

  found
}

fn single_words(value: Str) -> List<Text> {
  phrases(value).map(phrase => {
    [word] = words.keys(phrase)
      else fail Mistake { message: "put a comma between the words of \"{phrase}\"" }

    word
  })
}

fn Wedding.add_honorifics(edit self, value: Str, bearer: Bearer) {
  for word in single_words(value) { @honorifics[word] = bearer }
}

fn Wedding.add_ceremony(edit self, names: [Text]) {
  ceremony = @ceremonies.size
  @ceremonies.push(names[0])
  for name in names {
    if words.keys(name) == ["all"] {
      fail Mistake { message: "a ceremony can't be named \"all\"" }
    }

    if @ceremony_by_name.get_or_insert(words.keys(name), ceremony) != ceremony {
      fail Mistake { message: "\"{name}\" is already the name of another ceremony" }
    }
  }
}

fn Wedding.add_spellings(edit self, variants: [Text]) {
  usual = words.keys(variants[0]).join("")
  for variant in variants {
    if not @spellings.add(words.keys(variant), usual) {
      fail Mistake { message: "\"{variant}\" is on an earlier line too, so make the two lines one" }
    }
  }
}
