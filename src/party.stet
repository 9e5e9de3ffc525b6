// Reads whom a row invites from its wording, such as "Mr. & Mrs. Rajesh Sharma and family".
import ./counts { bare_number, count_of, split_count }
import ./names
import ./people { is_full_name }
import ./refusals { Unnamed }
import ./several { Setting }
import ./splitting { Part }
import ./vocabulary
import ./wedding { Bearer, Wedding }
import ./words

pub type Role =
  | named
  | partner          // the "Mrs." in "Mr. & Mrs. Rajesh Sharma"
  | companion(Text)  // the "wife" in "Rajesh Sharma and wife"

// A "+1" is the same person as "and guest", in other words.
const any_guest = "guest"

pub data Person {
  text: Text,    // as it was written, with its honorifics
  joiner: Text,  // what came before it, such as " & "
  // Their share of the row's wording, with any joiner. In "Mr. & Mrs. Anil Rao", his is only "Mr."
  share: Text = "",
  role: Role,
  bearer: Bearer,  // as their honorific shows, or else the wife or husband who comes with them
  titled_as: Bearer = :anyone,  // what the honorifics before their name say by themselves
  // The words to compare, in their usual spellings. Someone who isn't named has the name of the
  // person that they come with.
  name: List<Text>,
  own_words: List<Text> = [],  // the same, without what anyone could have, such as "his" or "jr"
  shared_surname: Text = "",  // the "Rao" that Anil has from "Anil & Sita Rao", as it was written
  relative_of: Int? = none,  // for "wife" or "son Ravi", the position of the name that they follow
}

// Says whether their text has no name in it, as in "and wife", "+1" and "& Mrs."
pub fn Person.is_unnamed(self) -> Bool {
  @role is :companion(_) or (@role is :partner and @relative_of is not none)
}

// Says whether they're written as only a number, as in "+1" and "plus one".
pub fn Person.is_plus_one(self) -> Bool { @role is :companion(_) and bare_number(@share) == 1 }

pub fn Person.has_honorific(self, wedding: Wedding) -> Bool {
  wedding.name_keys(@text).any(key => wedding.honorifics.has(key) or wedding.suffixes.has(key))
}

// How to speak of someone apart from their row. The text of a "+1" is only "1".
pub fn Person.display_name(self) -> Text {
  if @role is :companion(word) { "the {word}" } else { @text }
}

// Several people who aren't named. `text` begins with what joins it to the names, as in " and
// family". `size` is known for "+3" or "and 2 kids", and only the second `says_who` they are.
// "And 2 kids and family" has no size, but is `at_least` 2.
pub data FamilyPhrase { text: Text, size: Int?, says_who: Bool = false, at_least: Int = 0 }

pub data Party { people: List<Person> = [], family: FamilyPhrase? = none }

// Returns a row's wording as far as it's about these people.
pub fn wording_of(people: [Person]) -> Text { people.map(person => person.share).join("") }

// A row as far as it's been read. It may speak of a family more than once. `last_unnamed` is set if
// the last part was one that a name could belong to.
data Reading {
  people: List<Person> = [],
  phrases: List<FamilyPhrase> = [],
  last_unnamed: Unnamed? = none,
}

fn Reading.is_empty(self) -> Bool { @people.is_empty() and @phrases.is_empty() }

pub fn parse(text: Str, wedding: Wedding) -> Party {
  Reading { people, phrases, .. } = read_row(text, wedding)
  Party { people, family: one_family(phrases) }
}

fn read_row(text: Str, wedding: Wedding) -> Reading {
  refusals.check_row(text, wedding)
  var reading = read_parts(text, wedding)
  if reading.is_empty() { fail refusals.nobody_is_named() }
  refusals.refuse_letters(reading.people)
  name_partners(edit reading.people, wedding)
  share_surnames(edit reading.people, wedding)
  find_relatives(edit reading.people, wedding)
  name_companions(edit reading.people)
  reading
}

fn read_parts(text: Str, wedding: Wedding) -> Reading {
  var reading = Reading {}
  for part in splitting.split_parts(text, wedding) { reading.add_part(part, wedding) }
  reading
}

// Reads the start of a row, and says whether it has a guest.
pub fn has_a_guest(text: Str, wedding: Wedding) -> Bool {
  not read_parts(text, wedding).people.is_empty()
}

// Puts a row's family phrases together, and says none of them twice.
fn one_family(phrases: [FamilyPhrase]) -> FamilyPhrase? {
  if phrases.size <= 1 { return try phrases.first() }
  sizes = phrases.filter_map(phrase => phrase.size)
  kinds = phrases.group_by(phrase => {
    keys = vocabulary.essential_words(phrase.text)
    (keys.filter(key => phrase.size is none or count_of(key) is none), phrase.size is none)
  })

  FamilyPhrase {
    text: kinds.map((_, alike) => said_once(alike)).join(""),
    size: if sizes.size == phrases.size { sizes.sum() } else { none },
    says_who: phrases.any(phrase => phrase.says_who),
    at_least: if sizes.size == phrases.size { 0 } else { sizes.sum() },
  }
}

// Words the phrases that differ at most in their numbers. To drop the second "and 2 kids" would
// leave two people out, so that becomes "and 4 kids".
fn said_once(alike: [FamilyPhrase]) -> Text {
  first = alike[0].text
  if alike[0].size is none { return first }
  number = words.split(first).first_where(word => count_of(word.key) is not none)
    else panic("a size is read from a number")
  sizes = alike.filter_map(phrase => phrase.size)
  if Set.of(sizes).size == sizes.size { return alike.map(phrase => phrase.text).join("") }
  "{first[..number.start]}{sizes.sum()}{first[number.end..]}"
}

fn Reading.add_part(edit self, part: Part, wedding: Wedding) {
  (count, rest) = split_count(words.keys(part.text), wedding)
  is_family = wedding.family_phrases.has(rest)
  is_companion = rest.size == 1 and wedding.companions.has(rest[0])
  if not (is_family or is_companion or rest.is_empty()) { return @add_names(part, wedding) }
  @last_unnamed = none
  refusals.check_unnamed(part.text, count, rest, is_first: @is_empty())
  if count == 1 or (count is none and is_companion) {
    role = Role.companion(if rest.is_empty() { any_guest } else { words.last_written(part.text) })
    bearer = wedding.honorifics.get(rest.first() else any_guest) else :anyone
    @add_person(part, Person { text: part.text, joiner: part.joiner, role, bearer, name: [] })
    if not rest.is_empty() {
      @last_unnamed = Unnamed { text: part.text, bearer, how_many: :one }
    }
  } else {
    says_who = count is not none and not rest.is_empty()
    @phrases.push(FamilyPhrase { text: "{part.joiner}{part.text}", size: count, says_who })
    if not rest.is_empty() {
      @last_unnamed = Unnamed {
        text: part.text,
        how_many: if says_who { :stated } else { :unknown },
      }
    }
  }
}

// Adds a part that has a name in it: a person, a person "sah parivar", or "The Sharma family".
fn Reading.add_names(edit self, part: Part, wedding: Wedding) {
  found = words.split(part.text)
  refusals.refuse_number_in_name(part.text, found)
  phrase = several.find(part.text, found, wedding) else {
    person = read_person(part, wedding)
    if @last_unnamed.take() is some(before) and not names.is_of_a_relative(part.text, wedding) {
      refusals.refuse_name_after(before, part, person)
    }

    return @add_person(part, person)
  }

  setting: Setting = if vocabulary.is_introduction(part.joiner) { :introduced } else { :by_itself }
  if phrase.guest_end(setting, wedding) is some(at) {
    written = part.text[..at].trim_end().trim_suffix("(").trim_end()
    @add_part(Part { ..part, text: written }, wedding)
    @add_family("", part.text[written.size..])
  } else {
    @add_family(if part.joiner.is_empty() { " & " } else { part.joiner }, part.text)
  }
}

fn Reading.add_person(edit self, part: Part, take person: Person) {
  person.share = "{if @people.is_empty() { "" } else { part.joiner }}{part.text}"
  @people.push(person)
}

fn Reading.add_family(edit self, joiner: Str, text: Str) {
  @phrases.push(FamilyPhrase { text: "{joiner}{text}", size: none })
  @last_unnamed = Unnamed { text: text.trim(), how_many: :unknown }
}

fn read_person(part: Part, wedding: Wedding) -> Person {
  refusals.refuse_second_person(part.text, wedding)
  refusals.refuse_nobody(part.text, wedding)
  name = names.find(part.text, wedding)
  var bearer = Bearer.anyone
  for key in words.keys(part.text[..(name.first()?.start else part.text.size)]) {
    said = wedding.honorifics.get(key) else continue
    if said is :anyone { continue }
    refusals.refuse_second_honorific(part.text, bearer, said)
    if bearer is not :child { bearer = said }
  }

  Person {
    // In "Anil Rao (with Ravi)", the bracket isn't Ravi's.
    text: if part.text.contains("(") { part.text } else { part.text.trim_suffix(")") },
    joiner: part.joiner,
    role: if name.is_empty() { :partner } else { :named },
    bearer,
    titled_as: bearer,
    name: names.comparable(name.map(word => word.key), wedding),
    own_words: names.own_words(part.text, wedding),
  }
}

// Gives the name in "Mr. & Mrs. Rajesh Sharma" to both. It's the man's, whichever comes first.
fn name_partners(edit people: [Person], wedding: Wedding) {
  for at in 1..people.size {
    if people[at - 1].role is not :partner or not people[at - 1].name.is_empty() { continue }
    if people[at].role is not :named or vocabulary.is_introduction(people[at].joiner) { continue }
    name = copy people[at].name
    if people.get(at + 1) is some(next) { refusals.refuse_half_a_couple(name, next, wedding) }
    start = names.find(people[at].text, wedding)[0].start
    people[at - 1].text = "{people[at - 1].text} {people[at].text[start..]}"
    people[at - 1].name = name
    people[at - 1].own_words = people[at].own_words
    if people[at].bearer is :woman and people[at - 1].bearer is not :woman {
      people[at - 1].role = :named
      people[at].role = :partner
    }

    (holder, partner) = if people[at].role is :named { (at, at - 1) } else { (at - 1, at) }
    if people[holder].bearer is :anyone and people[partner].bearer is :woman {
      people[holder].bearer = :man
    }
  }
}

// Completes "Rajesh" in "Rajesh & Sunita Sharma". After an honorific, one word may be a surname
// itself, so that's left alone. The Sita of "Anil Rao & Sita, Om Shah" goes with the name before
// her.
fn share_surnames(edit people: [Person], wedding: Wedding) {
  for at in reverse 1..people.size {
    [_, .., surname] = people[at].own_words else continue
    is_paired = at >= 2
      and vocabulary.is_and(people[at - 1].joiner)
      and is_full_name(people[at - 2].own_words)
    if is_paired or names.is_a_womans_own(surname, wedding) { continue }
    written = if people[at].shared_surname.is_empty() {
      names.written_surname(people[at].text, wedding)
    } else {
      copy people[at].shared_surname
    }

    edit person = people[at - 1]
    if person.name.size == 1 and person.name[0] != surname and not person.has_honorific(wedding) {
      person.name.push(surname)
      person.own_words.push(surname)
      person.shared_surname = written
    }
  }
}

// A "+1" is nobody's relative.
fn find_relatives(edit people: [Person], wedding: Wedding) {
  var last_named: Int? = none
  for at in 0..people.size {
    edit person = people[at]
    is_relative = person.name.is_empty() or names.is_of_a_relative(person.text, wedding)
    if is_relative and person.role != :companion(any_guest) { person.relative_of = last_named }
    if not person.name.is_empty() { last_named = at }
    if person.relative_of is some(other) and people[other].bearer is :anyone {
      people[other].bearer = bearer_of_spouse(people[at], people[other + 1..at])
    }
  }
}

// "Anil Rao and wife" is a man, and so isn't "Mrs. Anil Rao". In "Anil Rao with daughter and her
// husband", the husband shows nothing, as he may belong to someone in `between`.
fn bearer_of_spouse(relative: Person, between: [Person]) -> Bearer {
  word = words.keys(relative.text).first_where(key => not vocabulary.only_describes(key))
  if word == "wife" or (relative.role is :partner and relative.bearer is :woman) { return :man }
  if word == "husband" and between.all(person => person.bearer is :man) { :woman } else { :anyone }
}

fn name_companions(edit people: [Person]) {
  for at in 0..people.size {
    if not people[at].name.is_empty() { continue }
    if at == 0 { fail refusals.needs_a_name(people[at]) }
    people[at].name = people[at - 1].name
    people[at].own_words = people[at - 1].own_words
  }
}
