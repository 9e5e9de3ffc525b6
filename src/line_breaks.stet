// Tells a line break that only wraps a row's wording from one that stands for a comma.
import ./splitting
import ./vocabulary
import ./wedding { Wedding }
import ./words

// Says whether a line break between these two texts is only a space, as in "Anil Rao &" or "Mrs."
// and then "Sita Rao".
pub fn runs_on(before: Str, after: Str, wedding: Wedding) -> Bool {
  text = "{before} {after}"
  splitting.find_joiners(text).any(((start, end)) => {
    (end == before.size or start == before.size + 1) and text[start] is not ',' | ';'
  }) or awaits_a_name(before, wedding)
}

// Says whether a text ends with an honorific that comes before a name. The one in "Meena Kumari"
// ends a name, and "wife" needs none.
fn awaits_a_name(text: Str, wedding: Wedding) -> Bool {
  parts = splitting.split_at_joiners(text, wedding)
  part = parts.last()?.text else return false
  keys = words.keys(part)
  at = keys.find_last_where(key => wedding.companions.has(key) or not wedding.honorifics.has(key))
    else return true
  if at == keys.size - 1 { return false }

  // What comes before the honorifics is no name in "his wife Smt.", "s/o Shri" and "neighbour Mr."
  key = keys[at]
  (key == "o" and at > 0 and keys[at - 1].size == 1 and part.has('/'))
    or vocabulary.stop_words.has(key)
    or (vocabulary.is_known_word(key, wedding)
      and not (wedding.follows_a_name(key) or vocabulary.qualifiers.has(key)))
    or (vocabulary.titles.has(keys[keys.size - 1]) and text.ends_with("."))
}
