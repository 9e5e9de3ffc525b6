// Finds the words for several people in a part of a row, such as "family" and "sons", and decides
// whether a guest comes before them.
import ./remarks
import ./vocabulary { fillers, has_name, only_describes, stop_words, with_family_phrases }
import ./wedding { Wedding }
import ./words { Word }

// `found` has all of a part's words, and `keys` their keys. `start..end` are the ones for several.
pub data Several { text: Str, found: [Word], keys: List<Text>, start: Int, end: Int }

// Returns the first words for several people, such as "family friends". The remark "(sister's
// family)" has two of them, but "(sister's friend)" has none.
pub fn find(text: Str, found: [Word], wedding: Wedding) -> Several? {
  keys = found.map(word => word.key)
  for start in 0..keys.size {
    var end = start, next = start
    while phrase_size(keys[next..], wedding) is some(size) {
      next += size
      if not remarks.says_whose(text, found, next - 1) { end = next }
    }

    if end > start { return Several { text, found, keys, start, end } }
  }

  none
}

fn phrase_size(keys: [Text], wedding: Wedding) -> Int? {
  for size in reverse 1..=min(keys.size, wedding.most_family_words) {
    if wedding.family_phrases.has(keys[..size]) { return size }
  }

  none
}

// What else the row has around a word for several people.
pub type Setting =
  | before_names  // "Raj children Ravi"
  | introduced  // the "Raj parivar" of "with sons Raj parivar", which is known to start with a name
  | by_itself  // "Sharma parivar"

// If a guest comes before these words, returns the offset where that guest's wording ends.
//
// The setting matters because the other reading differs. With no names after them, the words may be
// a family's own name, as in "Sharma parivar", so it takes more to show a guest. Before names
// they're no such thing, and what isn't a guest can only be a description, as in "his college
// friends Ravi". So there any word will do, unless it's one that starts a description.
pub fn Several.guest_end(self, setting: Setting, wedding: Wedding) -> Int? {
  if @start == 0 { return none }
  first = @keys[0]
  is_guest = @follows_a_titled_guest(wedding) or match setting {
    :before_names => not only_describes(first) or (@start == 1 and @means_with_family())
    :introduced => not fillers.has(first)
    :by_itself => @means_with_family() or @follows_a_whole_name(wedding)
  }

  own_start = @found[@start].start
  if is_guest { return own_start }

  // A remark takes away no guest. But a dash may only lead from a description to the names, as in
  // "his neighbour priya - children Ravi".
  opening = try @remark_after_guest()
  if setting is not :before_names { return opening }
  if @text[opening] is '(' | '[' | '{' { own_start } else { none }
}

// A row that opens as "Sharma family Pune" does has no guest to introduce anyone, so all of that is
// a family's name. Says whether these words show more than that.
pub fn Several.can_introduce_from_first_part(self, wedding: Wedding) -> Bool {
  @means_with_family()
    or (@guest_end(:before_names, wedding) is not none
      and (@start >= 2 or @remark_after_guest() is not none))
}

// "His wife" and "the Hon'ble Om Shah" are one guest, whatever they start with.
fn Several.follows_a_titled_guest(self, wedding: Wedding) -> Bool {
  at = @keys[..@start].find_where(key => not only_describes(key)) else return false
  wedding.companions.has(@keys[at])
    or (wedding.honorifics.has(@keys[at]) and has_name(@keys[at..@start], wedding))
}

// It takes more than a surname to name a guest, and "Old school friends of Anil" names none.
fn Several.follows_a_whole_name(self, wedding: Wedding) -> Bool {
  @start >= 2
    and not fillers.has(@keys[0])
    and (@end == @keys.size or wedding.honorifics.has(@keys[0]))
}

// Says whether the phrase itself shows that a guest comes before it, as in "Raj sah parivar".
fn Several.means_with_family(self) -> Bool {
  @start > 0
    and not (fillers.has(@keys[0]) or stop_words.has(@keys[0]))
    and with_family_phrases.any(phrase => @keys[@start..].starts_with(phrase))
}

fn Several.remark_after_guest(self) -> Int? { remarks.opening_after_guest(@text, @found, @start) }
