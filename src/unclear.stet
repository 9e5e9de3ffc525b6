// Refuses wording that would be counted as a guest, but may be none.
import ./party { Person }
import ./problems { Mistake }
import ./splitting { Part }
import ./vocabulary
import ./wedding { Bearer, Wedding }
import ./words

// "Anil Rao (no kids)" would otherwise invite them.
pub fn refuse_negation(text: Str) {
  if words.keys(text).any(key => vocabulary.negations.has(key)) {
    fail Mistake { message: "it says who isn't invited; move that to a column \"notes\"" }
  }
}

// Refuses someone who has died, and the likes of "etc."
pub fn refuse_nobody(text: Str, wedding: Wedding) {
  found = words.split(text)
  first = found.first_where(word => {
    not (vocabulary.only_describes(word.key)
      or wedding.honorifics.has(word.key)
      or wedding.companions.has(word.key))
  })

  // After a name and outside brackets, "Late" is a surname.
  is_late = found.any(word => {
    vocabulary.words_for_late.has(word.key)
      and (word == first
        or (text[..word.start].ends_with("(") and word.end == found[found.size - 1].end))
  })

  if is_late {
    fail Mistake { message: "\"{text}\" would be counted as a guest; write \"Family of {text}\"" }
  }

  if found.all(word => vocabulary.fillers.has(word.key) or vocabulary.stop_words.has(word.key)) {
    fail Mistake {
      message: "\"{text}\" would be counted as a guest; for more people, write \"and family\" or \"+2\"",
    }
  }
}

// Refuses the likes of "Anil Rao, M.D." and "Anil Rao, Adv.", if those aren't known as suffixes.
pub fn refuse_letters(people: [Person]) {
  for at, person in people {
    if person.joiner.trim() != "," or person.bearer is not :anyone { continue }
    is_letters =
      not person.own_words.is_empty() and person.own_words.all(word => word.char_count() == 1)
    starts_a_couple = people.get(at + 1) is some(next)
      and next.bearer is :man | :woman
      and next.joiner.trim() is not "," | ";"
    if is_letters or (person.role is :partner and not starts_a_couple) {
      fail Mistake {
        message: "\"{person.text}\" would be counted as a guest; add it to the wedding file as a suffix, or put & before it",
      }
    }
  }
}

// A part that says who comes but names nobody, as "his wife", "2 kids" and "family" do.
pub data Unnamed { text: Text, bearer: Bearer = :anyone, how_many: HowMany }

pub type HowMany = one | stated | unknown

// "His wife, Sita" may be one guest or two. "His wife, Mr. Shah", "2 kids, Mrs. Shah" and "family
// including Ravi" are clear.
pub fn refuse_name_after(before: Unnamed, part: Part, person: Person) {
  if part.joiner.trim() != "," or before.bearer.rules_out(person.bearer) { return }
  if before.how_many is not :one and person.bearer is :man | :woman { return }
  if before.how_many is :unknown and part.is_included { return }
  fail Mistake {
    message: "it isn't clear whether \"{person.text}\" names \"{before.text}\"; leave out the comma and any number if so, or else put & there",
  }
}
