// Splits a row's wording into its parts.
import ./refusals
import ./remarks
import ./several { Several }
import ./vocabulary { has_name }
import ./wedding { Wedding }
import ./words { Word }

// What's between two joiners. The Ravi of "family including Ravi" `is_included`, and his joiner is
// a comma that the row doesn't have.
pub data Part { joiner: Text, text: Text, is_included: Bool = false }

// Returns the start and end of each joining word or sign, in order.
pub fn find_joiners(text: Str) -> List<(Int, Int)> {
  var found = List<(Int, Int)>()
  all = words.split(text)
  for at, word in all {
    is_initial = word.key.char_count() == 1 and text[word.end..].starts_with(".")
    is_before_with = vocabulary.words_before_with.has(word.key) and all.get(at + 1)?.key == "with"
    if (vocabulary.joining_words.has(word.key) and not is_initial) or is_before_with {
      found.push((word.start, word.end))
    }
  }

  for at, byte in text.bytes {
    if byte is '&' | ',' | ';' | '+' { found.push((at, at + 1)) }
  }

  found.sorted()
}

pub fn split_parts(text: Str, wedding: Wedding) -> List<Part> {
  var parts = List<Part>()
  for whole in take split_at_joiners(text, wedding) {
    var part = whole
    while split_off_names(part, parts.is_empty(), wedding) is some((before, names)) {
      parts.extend(before)
      part = names
    }

    parts.push(part)
  }

  parts
}

pub fn split_at_joiners(text: Str, wedding: Wedding) -> List<Part> {
  var parts = List<Part>(), from = 0, previous_end = 0
  for (to, next) in find_joiners(text) + [(text.size, text.size)] {
    start = to - text[from..to].trim_start().size

    // In "Rajesh (+2)", the bracket goes with the joiner.
    written = text[start..to].trim_end().trim_suffix("(").trim_end()
    from = next
    if words.split(written).is_empty() { continue }
    joiner = if parts.is_empty() { "" } else { text[previous_end..start] }
    previous_end = start + written.size

    if joiner.trim() == "," and continues(parts[parts.size - 1].text, written, wedding) {
      parts[parts.size - 1].text.add("{joiner}{written}")
    } else {
      parts.push(Part { joiner, text: written })
    }
  }

  parts
}

// The commas in "Anil Rao, IAS", "Ravi Rao, s/o Anil Rao" and "Om Das, (son's teacher)" don't start
// another guest, but the one in "Rao Uncle, Aunty" does.
fn continues(before: Str, text: Str, wedding: Wedding) -> Bool {
  find_relation(text, words.split(text), wedding) == 0
    or is_only_a_remark(text, wedding)
    or (ends_a_name(text, wedding) and not (is_relative(before) and is_relative(text)))
}

fn is_only_a_remark(text: Str, wedding: Wedding) -> Bool {
  found = words.split(text)
  text.starts_with("(")
    and remarks.opening(text, found, found.size - 1) == 0
    and remarks.starts_with_whose(text, found, 0)
    and several.find(text, found, wedding) is none
}

fn is_relative(text: Str) -> Bool { words.keys(text).any(key => vocabulary.relatives.has(key)) }

// Says whether a text is only the end of a name, as "I.A.S.", "Jr." and "IAS sah parivar" are.
fn ends_a_name(text: Str, wedding: Wedding) -> Bool {
  found = words.split(text)
  family = several.find(text, found, wedding)
  name = if family is some(phrase) { text[..found[phrase.start].start] } else { text }
  ending = wedding.split_name(remarks.before_whose(name))
  not ending.is_empty() and ending.all(word => wedding.follows_a_name(word.key))
}

// If names follow a word for several people, as in "sons Ravi", returns the parts that come before
// them, and a part that starts with them. A word that only introduces them goes in their joiner.
fn split_off_names(part: Part, is_first: Bool, wedding: Wedding) -> (List<Part>, Part)? {
  found = wedding.split_name(part.text)
  phrase = try several.find(part.text, found, wedding)
  Several { keys, start, end, .. } = phrase
  first = if keys.get(end) is some(next) and vocabulary.words_for_including.has(next) {
    end + 1
  } else {
    end
  }

  if not can_be_introduced(keys[first..], wedding) or keys.any(key => words.is_number(key)) {
    return none
  }

  // Nobody is introduced by "family, c/o Om Das", or by "family - son's class teacher".
  if find_relation(part.text, found[first..], wedding) == 0
      or remarks.starts_with_whose(part.text, found, first) {
    return none
  }

  if is_first and first == end and not phrase.can_introduce_from_first_part(wedding) { return none }

  // The bracket in "sons (Dr.) Ravi" goes with the name.
  from = part.text[..found[first].start].trim_suffix("(").size
  names = part.text[from..]

  // Names that don't follow directly, as in "family including Ravi", leave the family as it is.
  gap = part.text[found[end - 1].end..from]
  if not is_direct(gap) {
    to = if first > end { found[end].start } else { from }
    family = Part { ..part, text: part.text[..to].trim_chars(ascii_set(" /")) }
    return ([family], Part { joiner: ", ", text: names, is_included: true })
  }

  guest_end = phrase.guest_end(:before_names, wedding) else {
    refusals.refuse_possible_name(part.text, found[..start], wedding)
    return ([], Part { joiner: "{part.joiner}{part.text[..from]}", text: names })
  }

  guest = part.text[..guest_end].trim_end().trim_suffix("(").trim_suffix("-").trim_end()
  ([Part { ..part, text: guest }], Part { joiner: part.text[guest.size..from], text: names })
}

// Says whether one word directly follows another, with this between them.
pub fn is_direct(gap: Str) -> Bool { gap.char_list().all(c => c is ' ' | ':' | '-' | '–' | '—') }

// In "parents Mr. & Mrs. Anil Rao", the name only comes in the next part.
fn can_be_introduced(keys: [Text], wedding: Wedding) -> Bool {
  first = keys.first() else return false
  is_title = wedding.honorifics.has(first)
    and not (wedding.companions.has(first) or wedding.suffixes.has(first))
  is_title or (not vocabulary.fillers.has(first) and has_name(keys, wedding))
}

// Returns where an "s/o" or a "wife of" starts among a text's words. Those after it aren't guests.
pub fn find_relation(text: Str, found: [Word], wedding: Wedding) -> Int? {
  for at in 1..found.size {
    (first, second) = (found[at - 1], found[at])
    is_short = first.key.size == 1 and second.key == "o" and text[first.end..second.start].has('/')
    if is_short or (wedding.companions.has(first.key) and second.key == "of") { return at - 1 }
  }

  none
}
