// Finds the remarks in a part of a row. A remark is in brackets, or comes after a dash.
import unicode
import ./vocabulary { fillers, only_describes, stop_words }
import ./words { Word }

// Returns the offset of the bracket or the dash that opens the remark which has the word `at`.
pub fn opening(text: Str, found: [Word], at: Int) -> Int? {
  var brackets = List<Int>(), dash: Int? = none, from = 0
  for word in found[..=at] {
    for (offset, c) in unicode.char_indices(text[from..word.start]) {
      match c {
        '(' | '[' | '{' => brackets.push(from + offset)
        ')' | ']' | '}' => _ = brackets.pop()
        '-' | '–' | '—' if brackets.is_empty() => dash = from + offset
        else => {}
      }
    }

    from = word.end
  }

  brackets.last() else dash
}

// The same, but only if a guest comes before the remark.
pub fn opening_after_guest(text: Str, found: [Word], at: Int) -> Int? {
  offset = try opening(text, found, at)
  before = found.filter(word => word.start < offset)
  if before.all(word => fillers.has(word.key) or stop_words.has(word.key)) { none } else { offset }
}

// Says whether a word is like the "sister's" of "(sister's friend)". Its key is that of "sisters",
// but it only says whose friend the guest is.
pub fn says_whose(text: Str, found: [Word], at: Int) -> Bool {
  is_possessive(text, found[at]) and opening(text, found, at) is not none
}

// Says whether the words from `from` on start as the remark in "Om Das - elder son's teacher" does.
pub fn starts_with_whose(text: Str, found: [Word], from: Int) -> Bool {
  found[from..].find_where(word => not only_describes(word.key)) is some(at)
    and says_whose(text, found, from + at)
}

pub fn is_possessive(text: Str, word: Word) -> Bool {
  word.key.ends_with("s") and ["'", "’"].any(mark => {
    text[word.start..word.end].trim_suffix("s").trim_suffix("S").ends_with(mark)
      or text[word.end..].starts_with(mark)
  })
}

// Returns the "Priya Shah " of "Priya Shah - sister's friend". Other remarks may be names, and
// stay.
pub fn before_whose(text: Str) -> Str {
  if not (text.has('\'') or text.contains("’")) { return text }
  found = words.split(text)
  for at, word in found {
    if is_possessive(text, word)
        and opening(text, found, at) is some(end)
        and end > found[0].start {
      return text[..end]
    }
  }

  text
}
