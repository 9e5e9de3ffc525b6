// Refuses the wording of a row if it can't be counted, or could be read in two ways. Every message
// about that wording is here: first those about the whole row, then those about one part of it, and
// then those about how its people go together.
import ./counts
import ./party { Person }
import ./problems { Mistake }
import ./remarks
import ./several
import ./splitting { Part }
import ./vocabulary { has_name }
import ./wedding { Bearer, Wedding }
import ./words { Word }

pub fn check_row(text: Str, wedding: Wedding) {
  refuse_names_in_brackets(text, wedding)
  refuse_negation(text)
  refuse_word_after_family(text, wedding)
}

// Nobody can tell whether "and family (Ravi, Raj)" invites more than those two.
fn refuse_names_in_brackets(text: Str, wedding: Wedding) {
  for at, byte in text.bytes {
    if byte is not '(' | '[' | '{' { continue }
    before = splitting.split_parts(text[..at], wedding)
    last = before.last() else continue
    if several.find(last.text, words.split(last.text), wedding) is none { continue }
    rest = text[at + 1..]
    inside = rest[..(rest.bytes.find_in(ascii_set(")]}")) else rest.size)]
    if splitting.split_at_joiners(inside, wedding)
        .any(part => has_name(wedding.name_keys(part.text), wedding)) {
      fail Mistake {
        message: "it isn't clear whether the names in brackets are the whole family; write "
          + `"Anil Rao with Ravi and Raj" if they are, or "Anil Rao, Ravi, Raj and family" if not`,
      }
    }
  }
}

// "Anil Rao (no kids)" would otherwise invite them.
fn refuse_negation(text: Str) {
  if words.keys(text).any(key => vocabulary.negations.has(key)) {
    fail Mistake { message: "it says who isn't invited; move that to a column \"notes\"" }
  }
}

// Refuses "Anil Rao (family friend)" and "Anil Rao and family Jaipur". "Sharma family Pune" has no
// guest, so it's only a family's name.
fn refuse_word_after_family(text: Str, wedding: Wedding) {
  found = words.split(text)
  keys = found.map(word => word.key)
  for at in 1..found.size {
    if not ends_with_family(keys[..at]) { continue }
    if not is_unclear_after_family(text, found, at, wedding) { continue }

    // "The family" can't be read by itself.
    (family, word) = (found[at - 1], found[at])
    opens_the_row = wedding.family_phrases.has(counts.split_count(keys[..at], wedding).1)
    if opens_the_row or not party.has_a_guest(text[..family.end], wedding) { continue }
    fail Mistake {
      message: "it isn't clear whether \"{text[word.start..word.end]}\" is a guest after \"{text[family.start..family.end]}\"; put & before it if so, or else move the remark to a column \"notes\"",
    }
  }
}

// Says whether the last of these words is "family", or ends a phrase that means "with family".
fn ends_with_family(keys: [Text]) -> Bool {
  (keys.last() is some(last) and vocabulary.words_for_family.has(last))
    or vocabulary.with_family_phrases.any(phrase => keys.ends_with(phrase))
}

// Says whether the word `at`, which comes after "family", may either be a guest or describe one.
fn is_unclear_after_family(text: Str, found: [Word], at: Int, wedding: Wedding) -> Bool {
  (before, word) = (found[at - 1], found[at])
  gap = text[before.end..word.start].trim_prefix(if before.key == "fly" { "." } else { "" })
  if not splitting.is_direct(gap)
      or splitting.find_joiners(text).any(((start, _)) => start == word.start) {
    return false
  }

  // After a dash, "sister's friend" is a remark of its own.
  if remarks.is_possessive(text, word) { return gap.trim() is "" | ":" }
  if wedding.companions.has(word.key) { return true }

  // The honorific in "(family pandit)" has no name to go with.
  if wedding.honorifics.has(word.key) or wedding.suffixes.has(word.key) {
    rest = words.keys(text[word.start..].cut(')').0)
    return remarks.opening(text, found, at) is not none and not has_name(rest, wedding)
  }

  has_name([word.key], wedding)
    and not vocabulary.words_for_including.has(word.key)
    and splitting.find_relation(text, found[at..], wedding) != 0
}

pub fn nobody_is_named() -> Mistake { Mistake { message: "nobody is named" } }

// Checks a part that names nobody, such as "2 kids", whose number is `count` and whose other words
// are `rest`.
pub fn check_unnamed(text: Str, count: Int?, rest: [Text], is_first: Bool) {
  if is_first {
    fail Mistake { message: "\"{text}\" has to come after a name" }
  }

  if count is not none and (rest == ["family"] or rest == ["families"]) {
    fail Mistake { message: "\"{text}\" isn't a number of people; write \"and family\" or \"+2\"" }
  }
}

pub fn refuse_number_in_name(text: Str, found: [Word]) {
  if found.any(word => words.is_number(word.key)) {
    fail Mistake { message: "\"{text}\" has a number in it; for more people, write \"+2\"" }
  }
}

// A joiner isn't always printed, and nobody in it is counted. So it can take the "college" of "his
// college friends Ravi and Raj", but no word that has a capital or is an honorific.
pub fn refuse_possible_name(text: Str, before: [Word], wedding: Wedding) {
  for word in before {
    if vocabulary.only_describes(word.key) { continue }
    is_honorific = wedding.honorifics.has(word.key) or wedding.suffixes.has(word.key)
    if is_honorific or text[word.start] is not 'a'..='z' {
      fail Mistake {
        message: "it isn't clear whether \"{text[..before[before.size - 1].end]}\" is a guest; put \"and\" after it if so, or else leave it out",
      }
    }
  }
}

// "Anil Rao / Sita Rao" and "Anil Rao (wife Sita)" would otherwise be one guest with a long name.
pub fn refuse_second_person(text: Str, wedding: Wedding) {
  found = wedding.split_name(text)
  keys =
    found[..(splitting.find_relation(text, found, wedding) else found.size)].map(word => word.key)
  var names = 0, has_honorific = false
  for at in 1..keys.size {
    // In "Anil Rao's son Ravi", the guest is yet to come.
    previous = text[found[at - 1].start..found[at - 1].end]
    if previous.ends_with("'s") or previous.ends_with("’s") { return }
    if keys[at - 1].char_count() > 1 and not vocabulary.is_known_word(keys[at - 1], wedding) {
      names += 1
    }

    if wedding.honorifics.has(keys[at - 1]) { has_honorific = true }
    if names == 0 { continue }

    // One word by itself may only describe the guest, as in "his neighbour Mr. Shah".
    is_titled = (vocabulary.titles.has(keys[at]) or wedding.companions.has(keys[at]))
      and (names >= 2 or has_honorific)
      and has_name(keys[at..], wedding)
    gap = text[found[at - 1].end..found[at].start]
    is_after_slash = (gap.has('/') or gap.has('|')) and keys[at - 1..=at] != ["m", "s"]
    if is_titled or is_after_slash {
      fail Mistake {
        message: "\"{text}\" looks like two people; put & between them, or supply any honorifics that it starts with",
      }
    }
  }
}

// Refuses someone who has died, and the likes of "etc."
pub fn refuse_nobody(text: Str, wedding: Wedding) {
  found = words.split(text)
  first = found.first_where(word => {
    not (vocabulary.only_describes(word.key)
      or wedding.honorifics.has(word.key)
      or wedding.companions.has(word.key))
  })

  // After a name and outside brackets, "Late" is a surname.
  is_late = found.any(word => {
    vocabulary.words_for_late.has(word.key)
      and (word == first
        or (text[..word.start].ends_with("(") and word.end == found[found.size - 1].end))
  })

  if is_late {
    fail Mistake { message: "\"{text}\" would be counted as a guest; write \"Family of {text}\"" }
  }

  if found.all(word => vocabulary.fillers.has(word.key) or vocabulary.stop_words.has(word.key)) {
    fail Mistake {
      message: "\"{text}\" would be counted as a guest; for more people, write \"and family\" or \"+2\"",
    }
  }
}

// "Mr. Mrs. Rao" is no one person. `earlier` is what the honorifics before this one have said.
pub fn refuse_second_honorific(text: Str, earlier: Bearer, said: Bearer) {
  if earlier.rules_out(said) {
    fail Mistake { message: "\"{text}\" has two people's honorifics; put & between them" }
  }
}

// A part that says who comes but names nobody, as "his wife", "2 kids" and "family" do.
pub data Unnamed { text: Text, bearer: Bearer = :anyone, how_many: HowMany }

pub type HowMany = one | stated | unknown

// "His wife, Sita" may be one guest or two. "His wife, Mr. Shah", "2 kids, Mrs. Shah" and "family
// including Ravi" are clear.
pub fn refuse_name_after(before: Unnamed, part: Part, person: Person) {
  if part.joiner.trim() != "," or before.bearer.rules_out(person.bearer) { return }
  if before.how_many is not :one and person.bearer is :man | :woman { return }
  if before.how_many is :unknown and part.is_included { return }
  fail Mistake {
    message: "it isn't clear whether \"{person.text}\" names \"{before.text}\"; leave out the comma and any number if so, or else put & there",
  }
}

// Refuses the likes of "Anil Rao, M.D." and "Anil Rao, Adv.", if those aren't known as suffixes.
pub fn refuse_letters(people: [Person]) {
  for at, person in people {
    if person.joiner.trim() != "," or person.bearer is not :anyone { continue }
    is_letters =
      not person.own_words.is_empty() and person.own_words.all(word => word.char_count() == 1)
    starts_a_couple = people.get(at + 1) is some(next)
      and next.bearer is :man | :woman
      and next.joiner.trim() is not "," | ";"
    if is_letters or (person.role is :partner and not starts_a_couple) {
      fail Mistake {
        message: "\"{person.text}\" would be counted as a guest; add it to the wedding file as a suffix, or put & before it",
      }
    }
  }
}

// "Mr. & Mrs. Rajesh and Sunita Sharma" is two people, and "Mr. & Mrs. Rao and Anil Shah" three.
// `name` is the couple's, and `next` comes after them.
pub fn refuse_half_a_couple(name: [Text], next: Person, wedding: Wedding) {
  if name.size == 1
      and next.name.size > 1
      and not next.name.has(name[0])
      and not next.has_honorific(wedding)
      and not vocabulary.is_introduction(next.joiner) {
    fail Mistake { message: "it isn't clear how many people this is; give each an honorific" }
  }
}

pub fn needs_a_name(person: Person) -> Mistake {
  Mistake { message: "\"{person.text}\" needs a name" }
}
