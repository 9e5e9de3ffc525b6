// Splits a row's wording into its parts.
import ./remarks
import ./problems { Mistake }
import ./several { Several }
import ./vocabulary { has_name, is_known_word, only_describes }
import ./wedding { Wedding }
import ./words { Word }

// What's between two joiners. The Ravi of "family including Ravi" `is_included`, and his joiner is
// a comma that the row doesn't have.
pub data Part { joiner: Text, text: Text, is_included: Bool = false }

// Returns the start and end of each joining word or sign, in order.
pub fn find_joiners(text: Str) -> List<(Int, Int)> {
  var found = List<(Int, Int)>()
  all = words.split(text)
  for at, word in all {
    is_initial = word.key.char_count() == 1 and text[word.end..].starts_with(".")
    is_before_with = vocabulary.words_before_with.has(word.key) and all.get(at + 1)?.key == "with"
    if (vocabulary.joining_words.has(word.key) and not is_initial) or is_before_with {
      found.push((word.start, word.end))
    }
  }

  for at, byte in text.bytes {
    if byte is '&' | ',' | ';' | '+' { found.push((at, at + 1)) }
  }

  found.sorted()
}

pub fn split_parts(text: Str, wedding: Wedding) -> List<Part> {
  var parts = List<Part>()
  for whole in take split_at_joiners(text, wedding) {
    var part = whole
    while split_off_names(part, parts.is_empty(), wedding) is some((before, names)) {
      parts.extend(before)
      part = names
    }

    parts.push(part)
  }

  parts
}

pub fn split_at_joiners(text: Str, wedding: Wedding) -> List<Part> {
  var parts = List<Part>(), from = 0, previous_end = 0
  for (to, next) in find_joiners(text) + [(text.size, text.size)] {
    start = to - text[from..to].trim_start().size

    // In "Rajesh (+2)", the bracket goes with the joiner.
    written = text[start..to].trim_end().trim_suffix("(").trim_end()
    from = next
    if words.split(written).is_empty() { continue }
    joiner = if parts.is_empty() { "" } else { text[previous_end..start] }
    previous_end = start + written.size

    if joiner.trim() == "," and continues(parts[parts.size - 1].text, written, wedding) {
      parts[parts.size - 1].text.add("{joiner}{written}")
    } else {
      parts.push(Part { joiner, text: written })
    }
  }

  parts
}

// The commas in "Anil Rao, IAS", "Ravi Rao, s/o Anil Rao" and "Om Das, (son's teacher)" don't start
// another guest, but the one in "Rao Uncle, Aunty" does.
fn continues(before: Str, text: Str, wedding: Wedding) -> Bool {
  find_relation(text, words.split(text), wedding) == 0
    or is_only_a_remark(text, wedding)
    or (ends_a_name(text, wedding) and not (is_relative(before) and is_relative(text)))
}

fn is_only_a_remark(text: Str, wedding: Wedding) -> Bool {
  found = words.split(text)
  text.starts_with("(")
    and remarks.opening(text, found, found.size - 1) == 0
    and remarks.starts_with_whose(text, found, 0)
    and several.find(text, found, wedding) is none
}

fn is_relative(text: Str) -> Bool { words.keys(text).any(key => vocabulary.relatives.has(key)) }

// Says whether a text is only the end of a name, as "I.A.S.", "Jr." and "IAS sah parivar" are.
fn ends_a_name(text: Str, wedding: Wedding) -> Bool {
  found = words.split(text)
  family = several.find(text, found, wedding)
  name = if family is some(phrase) { text[..found[phrase.start].start] } else { text }
  ending = wedding.split_name(remarks.before_whose(name))
  not ending.is_empty() and ending.all(word => wedding.follows_a_name(word.key))
}

// If names follow a word for several people, as in "sons Ravi", returns the parts that come before
// them, and a part that starts with them. A word that only introduces them goes in their joiner.
fn split_off_names(part: Part, is_first: Bool, wedding: Wedding) -> (List<Part>, Part)? {
  found = wedding.split_name(part.text)
  phrase = try several.find(part.text, found, wedding)
  Several { keys, start, end, .. } = phrase
  first = if keys.get(end) is some(next) and vocabulary.words_for_including.has(next) {
    end + 1
  } else {
    end
  }

  if not can_be_introduced(keys[first..], wedding) or keys.any(key => words.is_number(key)) {
    return none
  }

  // Nobody is introduced by "family, c/o Om Das", or by "family - son's class teacher".
  if find_relation(part.text, found[first..], wedding) == 0
      or remarks.starts_with_whose(part.text, found, first) {
    return none
  }

  if is_first and first == end and not phrase.can_introduce_from_first_part(wedding) { return none }

  // The bracket in "sons (Dr.) Ravi" goes with the name.
  from = part.text[..found[first].start].trim_suffix("(").size
  names = part.text[from..]

  // Names that don't follow directly, as in "family including Ravi", leave the family as it is.
  gap = part.text[found[end - 1].end..from]
  if not is_direct(gap) {
    to = if first > end { found[end].start } else { from }
    family = Part { ..part, text: part.text[..to].trim_chars(ascii_set(" /")) }
    return ([family], Part { joiner: ", ", text: names, is_included: true })
  }

  guest_end = phrase.guest_end(:before_names, wedding) else {
    refuse_possible_name(part.text, found[..start], wedding)
    return ([], Part { joiner: "{part.joiner}{part.text[..from]}", text: names })
  }

  guest = part.text[..guest_end].trim_end().trim_suffix("(").trim_suffix("-").trim_end()
  ([Part { ..part, text: guest }], Part { joiner: part.text[guest.size..from], text: names })
}

// Says whether one word directly follows another, with this between them.
fn is_direct(gap: Str) -> Bool { gap.char_list().all(c => c is ' ' | ':' | '-' | '–' | '—') }

// Says whether the last of these words is "family", or ends a phrase that means "with family".
pub fn ends_with_family(keys: [Text]) -> Bool {
  (keys.last() is some(last) and vocabulary.words_for_family.has(last))
    or vocabulary.with_family_phrases.any(phrase => keys.ends_with(phrase))
}

// Says whether the word `at`, which comes after "family", may either be a guest or describe one.
pub fn is_unclear_after_family(text: Str, found: [Word], at: Int, wedding: Wedding) -> Bool {
  (before, word) = (found[at - 1], found[at])
  gap = text[before.end..word.start].trim_prefix(if before.key == "fly" { "." } else { "" })
  if not is_direct(gap) or find_joiners(text).any(((start, _)) => start == word.start) {
    return false
  }

  // After a dash, "sister's friend" is a remark of its own.
  if remarks.is_possessive(text, word) { return gap.trim() is "" | ":" }
  if wedding.companions.has(word.key) { return true }

  // The honorific in "(family pandit)" has no name to go with.
  if wedding.honorifics.has(word.key) or wedding.suffixes.has(word.key) {
    rest = words.keys(text[word.start..].cut(')').0)
    return remarks.opening(text, found, at) is not none and not has_name(rest, wedding)
  }

  has_name([word.key], wedding)
    and not vocabulary.words_for_including.has(word.key)
    and find_relation(text, found[at..], wedding) != 0
}

// A joiner isn't always printed, and nobody in it is counted. So it can take the "college" of "his
// college friends Ravi and Raj", but no word that has a capital or is an honorific.
fn refuse_possible_name(text: Str, before: [Word], wedding: Wedding) {
  for word in before {
    if only_describes(word.key) { continue }
    is_honorific = wedding.honorifics.has(word.key) or wedding.suffixes.has(word.key)
    if is_honorific or text[word.start] is not 'a'..='z' {
      fail Mistake {
        message: "it isn't clear whether \"{text[..before[before.size - 1].end]}\" is a guest; put \"and\" after it if so, or else leave it out",
      }
    }
  }
}

// In "parents Mr. & Mrs. Anil Rao", the name only comes in the next part.
fn can_be_introduced(keys: [Text], wedding: Wedding) -> Bool {
  first = keys.first() else return false
  is_title = wedding.honorifics.has(first)
    and not (wedding.companions.has(first) or wedding.suffixes.has(first))
  is_title or (not vocabulary.fillers.has(first) and has_name(keys, wedding))
}

// Returns where an "s/o" or a "wife of" starts among a text's words. Those after it aren't guests.
pub fn find_relation(text: Str, found: [Word], wedding: Wedding) -> Int? {
  for at in 1..found.size {
    (first, second) = (found[at - 1], found[at])
    is_short = first.key.size == 1 and second.key == "o" and text[first.end..second.start].has('/')
    if is_short or (wedding.companions.has(first.key) and second.key == "of") { return at - 1 }
  }

  none
}

// "Anil Rao / Sita Rao" and "Anil Rao (wife Sita)" would otherwise be one guest with a long name.
pub fn refuse_second_person(text: Str, wedding: Wedding) {
  found = wedding.split_name(text)
  keys = found[..(find_relation(text, found, wedding) else found.size)].map(word => word.key)
  var names = 0, has_honorific = false
  for at in 1..keys.size {
    // In "Anil Rao's son Ravi", the guest is yet to come.
    previous = text[found[at - 1].start..found[at - 1].end]
    if previous.ends_with("'s") or previous.ends_with("’s") { return }
    if keys[at - 1].char_count() > 1 and not is_known_word(keys[at - 1], wedding) { names += 1 }
    if wedding.honorifics.has(keys[at - 1]) { has_honorific = true }
    if names == 0 { continue }

    // One word by itself may only describe the guest, as in "his neighbour Mr. Shah".
    is_titled = (vocabulary.titles.has(keys[at]) or wedding.companions.has(keys[at]))
      and (names >= 2 or has_honorific)
      and has_name(keys[at..], wedding)
    gap = text[found[at - 1].end..found[at].start]
    is_after_slash = (gap.has('/') or gap.has('|')) and keys[at - 1..=at] != ["m", "s"]
    if is_titled or is_after_slash {
      fail Mistake {
        message: "\"{text}\" looks like two people; put & between them, or supply any honorifics that it starts with",
      }
    }
  }
}

// Nobody can tell whether "and family (Ravi, Raj)" invites more than those two.
pub fn refuse_names_in_brackets(text: Str, wedding: Wedding) {
  for at, byte in text.bytes {
    if byte is not '(' | '[' | '{' { continue }
    before = split_parts(text[..at], wedding)
    last = before.last() else continue
    if several.find(last.text, words.split(last.text), wedding) is none { continue }
    rest = text[at + 1..]
    inside = rest[..(rest.bytes.find_in(ascii_set(")]}")) else rest.size)]
    if split_at_joiners(inside, wedding)
        .any(part => has_name(wedding.name_keys(part.text), wedding)) {
      fail Mistake {
        message: "it isn't clear whether the names in brackets are the whole family; write "
          + `"Anil Rao with Ravi and Raj" if they are, or "Anil Rao, Ravi, Raj and family" if not`,
      }
    }
  }
}
