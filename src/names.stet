// Finds the name in a guest's wording, and the words of it that tell them from others in the house.
import ./remarks
import ./splitting
import ./vocabulary
import ./wedding { Wedding }
import ./words { Word }

// Returns the words of a name, without the honorifics around it or the "son" in "son Rohan".
pub fn find(text: Str, wedding: Wedding) -> List<Word> {
  found = wedding.split_name(text)
  start = found.find_where(word => {
    not (wedding.honorifics.has(word.key) or wedding.companions.has(word.key))
  }) else return []

  last = found.find_last_where(word => not wedding.suffixes.has(word.key)) else start
  copy found[start..max(start, last) + 1]
}

// Returns a name's words in their usual spellings. A surname of several words becomes one, so that
// "Mr. Roy Chowdhury" can't pass for a full name.
pub fn comparable(written: [Text], wedding: Wedding) -> List<Text> {
  name = wedding.spellings.apply(written)
  for surname in wedding.long_surnames {
    spelled = wedding.spellings.apply(surname)
    for at in 0..name.size {
      if name[at..].strip_prefix(spelled) is some(rest) {
        return name[..at].list() + [spelled.join("")] + rest.list()
      }
    }
  }

  name
}

// Returns the given names, initials and surname in a guest's wording, with a word for each initial.
// Of "his nephew Mr. AK Rao (Infosys)", those are "a", "k" and "rao".
pub fn own_words(text: Str, wedding: Wedding) -> List<Text> {
  found = without_description(text, wedding)
  var own = List<Text>()
  for at, word in found {
    if not is_own_word(word.key, at == found.size - 1, wedding) { continue }
    if is_initials(text, word) {
      own.extend(word.key.char_list().map(letter => "{letter}"))
    } else {
      own.push(word.key)
    }
  }

  comparable(own, wedding)
}

// Returns the last of a guest's own words as it was written. It's empty if that's one of several
// initials.
pub fn written_surname(text: Str, wedding: Wedding) -> Text {
  found = without_description(text, wedding)
  surname = own_words(text, wedding).last_items(1).list()
  for start in reverse 0..found.size {
    if comparable(found[start..].map(word => word.key), wedding) == surname {
      return text[found[start].start..found[found.size - 1].end]
    }
  }

  ""
}

// Says whether the last of a guest's own words is like "Kumari", which her household doesn't share.
pub fn is_a_womans_own(surname: Text, wedding: Wedding) -> Bool {
  vocabulary.womens_last_names.any(name => wedding.spellings.apply([name])[0] == surname)
}

// Says whether a wording starts as "son Ravi" and "his neighbour Om Shah" do.
pub fn is_of_a_relative(text: Str, wedding: Wedding) -> Bool {
  words.keys(text)
        .first_where(key => vocabulary.possessives.has(key) or not vocabulary.only_describes(key))
      is some(key)
    and (vocabulary.possessives.has(key) or wedding.companions.has(key))
}

// Says whether a word can tell one guest from another. An honorific that ends a name is a surname,
// as in "Meena Kumari".
fn is_own_word(key: Text, is_last: Bool, wedding: Wedding) -> Bool {
  not (vocabulary.only_describes(key)
    or wedding.follows_a_name(key)
    or wedding.companions.has(key)
    or vocabulary.titles.has(key)
    or (wedding.honorifics.has(key) and not is_last))
}

// Leaves out the words that their place shows not to be a name, whether they're known or not.
fn without_description(text: Str, wedding: Wedding) -> List<Word> {
  var found = wedding.split_name(remarks.before_whose(text))
  found.truncate(splitting.find_relation(text, found, wedding) else found.size)
  stop =
    found.find_where(word => vocabulary.stop_words.has(word.key) and not is_cut_short(text, word))
  found.truncate(stop else found.size)
  found.retain(word => text[..word.start].count("(") <= text[..word.start].count(")"))
  while found.last() is some(last) and wedding.follows_a_name(last.key) { _ = found.pop() }
  copy found[description_size(found.map(word => word.key), wedding)..]
}

// Returns how many words describe the guest, as the first two of "his neighbour Om Shah" do, and
// the first of "neighbour Mr. Shah".
fn description_size(keys: [Text], wedding: Wedding) -> Int {
  if keys.find_where(key => vocabulary.titles.has(key)) is some(at)
      and vocabulary.has_name(keys[at..], wedding) {
    return at
  }

  at = keys.find_where(key => not vocabulary.only_describes(key)) else return 0
  if keys[..at].any(key => vocabulary.possessives.has(key)) { at + 1 } else { 0 }
}

// Says whether a word is initials, as "AK", "kvs" and the "APJ" of "APJ Rao" are.
fn is_initials(text: Str, word: Word) -> Bool {
  if is_cut_short(text, word) { return true }
  if not word.key.bytes.is_ascii() { return false }
  (word.key.size == 2 and word.key != "om")
    or (word.key.size == 3
      and is_in_capitals(text[word.start..word.end])
      and not is_in_capitals(text[word.end..]))
    or word.key.bytes.find_in(ascii_set("aeiouy")) is none
}

// An initial such as the "के." of "के. राव" takes several letters, and may spell a word.
fn is_cut_short(text: Str, word: Word) -> Bool {
  word.key.char_count() <= 3
    and text[word.end..].strip_prefix(".") is some(rest)
    and not rest.is_blank()
}

fn is_in_capitals(text: Str) -> Bool { text == text.upper_ascii() }
