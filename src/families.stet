// How many people an "and family" may stand for.
import ./overlaps { Overlaps }
import ./questions { Inquiry, Question }
import ./range { Range }

pub type FamilySize =
  // The row and its family come to this many. Guests who are named in other rows of the household
  // are among them.
  | in_all(Range)
  // The families have said that this many come besides those who are named.
  | unnamed(Range)

// How many come from a household that has this family and `named` guests.
pub fn FamilySize.total(self, named: Int) -> Range {
  match self {
    :in_all(size) => Range.exactly(named).larger(size)
    :unnamed(size) => Range.exactly(named).plus(size)
  }
}

// A row's family. It has several sizes while the answers to other questions could change its size.
pub data Family { row: Int, sizes: List<FamilySize> }

// Returns the families of each household, and asks about those of unknown size.
pub fn by_household(found: Overlaps, assumed: Range, edit inquiry: Inquiry) -> List<List<Family>> {
  answers = found.households.groups.map(rows => ask_size(found, rows, edit inquiry))
  var answers_nearby = List.filled(found.possible_households.groups.size, List<FamilySize>())
  for household, rows in found.households.groups {
    answer = answers[household] else continue
    answers_nearby[found.possible_households.group_of[rows[0]]].push_unique(:unnamed(answer))
  }

  found.households.groups.map(rows => rows.filter_map(row => {
    party = found.rows[row].party
    people = Range.exactly(party.people.size)
    if (try party.family).size is some(stated) {
      return Family { row, sizes: [:in_all(people.plus(Range.exactly(stated)))] }
    }

    var sizes = copy answers_nearby[found.possible_households.group_of[row]]
    if answers[found.households.group_of[row]] is none { sizes.push(:in_all(people.plus(assumed))) }
    Family { row, sizes }
  }))
}

// A household has one family, so it's asked once. If households that were asked separately have
// since been joined, the larger answer stands.
fn ask_size(found: Overlaps, household: [Int], edit inquiry: Inquiry) -> Range? {
  vague =
    household.filter(row => found.rows[row].party.family is some(family) and family.size is none)
  first = try vague.first()
  var largest: Range? = none
  for row in vague {
    answer = inquiry.number(size_question(found, row)) else continue
    largest = answer.larger(largest else answer)
  }

  if largest is none { inquiry.suggest(size_question(found, first)) }
  largest
}

fn size_question(found: Overlaps, row: Int) -> Question {
  Question {
    id: questions.id("size", [found.rows[row].fingerprint]),
    text: "How many who aren't named in either list come with {found.rows[row].describe()}?",
    choices: [],
    rows: [],
  }
}
