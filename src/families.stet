// How many people an "and family" or an "and 2 kids" may stand for.
import ./overlaps { Overlaps }
import ./questions { Inquiry, Question }
import ./range { Range }

pub type FamilySize =
  // The row and its family come to this many. Guests who are named in other rows of the household
  // are among them.
  | in_all(Range)
  // The families have said that this many come besides those who are named.
  | unnamed(Range)
  // "And 2 kids": the row comes to `at_least`, and `unnamed` of its number aren't named elsewhere.
  | numbered(at_least: Int, unnamed: Range)

// How many come from a household that has this family and `named` guests.
pub fn FamilySize.total(self, named: Int) -> Range {
  match self {
    :in_all(size) => Range.exactly(named).larger(size)
    :unnamed(size) => Range.exactly(named).plus(size)
    :numbered(at_least, unnamed) =>
      Range.exactly(named).plus(unnamed).larger(Range.exactly(at_least))
  }
}

// A row's family. It has several sizes while the answers to other questions could change its size.
pub data Family { row: Int, sizes: List<FamilySize> }

// Asks how many of a household's "2 kids" come unnamed, if guests in other rows could be among
// them, and returns the answer. As with any family, a household is asked once, and the larger of
// two answers stands.
pub fn ask_unnamed(found: Overlaps, household: [Int], edit inquiry: Inquiry) -> Int? {
  numbers = household.filter_map(row => (row, try found.rows[row].number_with_word()))
  (first, _) = try numbers.first_where(((row, _)) => found.named_besides(row) > 0)
  var allowed = Range.exactly(0), answers = List<(Int, Question)>()
  for (row, number) in numbers {
    allowed = allowed.larger(Range { low: number - found.named_besides(row), high: number })
    question = size_question(found, row)
    if inquiry.one_number(question) is some(answer) { answers.push((answer, question)) }
  }

  (unnamed, question) = answers.max_by(((answer, _)) => answer) else {
    inquiry.leave_open(size_question(found, first))
    return none
  }

  if not (allowed.low <= unnamed <= allowed.high) {
    fail questions.contradiction(
      question,
      "the lists need it to be one number, {allowed.describe()}",
    )
  }

  unnamed
}

// Returns the families of each household, and asks about those of unknown size. `unnamed` has what
// `ask_unnamed` returned for each household.
pub fn by_household(
  found: Overlaps,
  unnamed: [Int?],
  assumed: Range,
  edit inquiry: Inquiry,
) -> List<List<Family>> {
  answers = found.households.groups.map(rows => ask_size(found, rows, edit inquiry))
  var answers_nearby = List.filled(found.possible_households.groups.size, List<FamilySize>())
  for household, rows in found.households.groups {
    answer = answers[household] else continue
    answers_nearby[found.possible_households.group_of[rows[0]]].push_unique(:unnamed(answer))
  }

  unsettled = unsettled_clusters(found)
  found.households.groups.map(rows => rows.filter_map(row => {
    party = found.rows[row].party
    if found.rows[row].number_with_word() is some(number) {
      range = if unnamed[found.households.group_of[row]] is some(answer)
          and not unsettled.has(found.possible_households.group_of[row]) {
        Range.exactly(min(answer, number))
      } else {
        Range { low: 0, high: number }
      }

      return Family { row, sizes: [:numbered(party.people.size + number, range)] }
    }

    people = Range.exactly(party.people.size)
    family = try party.family
    if family.size is some(stated) {
      return Family { row, sizes: [:in_all(people.plus(Range.exactly(stated)))] }
    }

    var sizes = copy answers_nearby[found.possible_households.group_of[row]]
    if answers[found.households.group_of[row]] is none {
      // The family of "and 2 kids and family" may be those two, or come as well as them.
      guess = Range { low: max(family.at_least, assumed.low), high: family.at_least + assumed.high }
      sizes.push(:in_all(people.plus(guess)))
    }

    Family { row, sizes }
  }))
}

// Returns the groups of possible households in which an answer about "2 kids" may not be the last
// word. It lapses if the other guests turn out to be the row's own, and a household that joins can
// bring a larger one.
fn unsettled_clusters(found: Overlaps) -> Set<Int> {
  var unsettled = Set<Int>(), numbered_household = Map<Int, Int>()
  for mentions in found.possible_guests.groups {
    if mentions.any(other => not found.guests.together(mentions[0], other)) {
      unsettled.add(found.possible_households.group_of[found.mentions[mentions[0]].row])
    }
  }

  for at, row in found.rows {
    if row.number_with_word() is none { continue }
    (cluster, household) = (found.possible_households.group_of[at], found.households.group_of[at])
    if numbered_household.get_or_insert(cluster, household) != household { unsettled.add(cluster) }
  }

  unsettled
}

// A household has one family, so it's asked once. If households that were asked separately have
// since been joined, the larger answer stands.
fn ask_size(found: Overlaps, household: [Int], edit inquiry: Inquiry) -> Range? {
  vague =
    household.filter(row => found.rows[row].party.family is some(family) and family.size is none)
  first = try vague.first()
  var largest: Range? = none
  for row in vague {
    answer = inquiry.number_or_range(size_question(found, row)) else continue
    largest = answer.larger(largest else answer)
  }

  if largest is none { inquiry.suggest(size_question(found, first)) }
  largest
}

fn size_question(found: Overlaps, row: Int) -> Question {
  Question {
    id: questions.id("size", [found.rows[row].fingerprint]),
    text: "How many who aren't named in either list come with {found.rows[row].describe()}?",
    choices: [],
    rows: [row],
  }
}
