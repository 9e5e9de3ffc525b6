// A slow, plain model of who is who and how many come, written from NOTES.md and README.md. It
// shares no code with the program, and is told who is in each wording, so it parses none.
import ../questions { Question }

pub table Invitation | text: Str {
  mehndi             | "Mehndi"
  wedding            | "Wedding"
  both               | "Sangeet, Wedding"
}

pub type Others = nobody | unknown | bare(Int) | worded(Int)

// Wordings that leave as much doubt as possible. `people` is how a question speaks of each person.
pub table Vague | text: Str                            | people: Str                  | others: Others {
  full          | "Shri Anil Rao"                      | "Shri Anil Rao"              | :nobody
  initial       | "A. Rao"                             | "A. Rao"                     | :nobody
  surname       | "Mr. Rao"                            | "Mr. Rao"                    | :nobody
  couple        | "Mr. & Mrs. Anil Rao"                | "Mr. Anil Rao,Mrs. Anil Rao" | :nobody
  named_couple  | "Anil & Sita Rao"                    | "Anil,Sita Rao"              | :nobody
  with_wife     | "Anil Rao and wife"                  | "Anil Rao,the wife"          | :nobody
  with_guest    | "Ravi Rao +1"                        | "Ravi Rao,the guest"         | :nobody
  three         | "Anil Rao, Sita Rao & Ravi Rao"      | "Anil Rao,Sita Rao,Ravi Rao" | :nobody
  son           | "Ravi Rao"                           | "Ravi Rao"                   | :nobody
  family        | "Anil Rao and family"                | "Anil Rao"                   | :unknown
  sons_family   | "Ravi Rao sah parivar"               | "Ravi Rao"                   | :unknown
  stated        | "Sita Rao +2"                        | "Sita Rao"                   | :bare(2)
  kids          | "Anil Rao and 2 kids"                | "Anil Rao"                   | :worded(2)
  friends       | "Anil Rao & Ravi Rao with 3 friends" | "Anil Rao,Ravi Rao"          | :worded(3)
  nobody        | "The Rao family"                     | ""                           | :unknown
}

pub fn Vague.display_names(self) -> List<Text> {
  @people.split(',').filter(shown => not shown.is_empty()).map(shown => "{shown}")
}

// Returns what's the same however a person is shown, or none if this isn't a full name.
table full_name(shown: Str) -> Str? {
  "A. Rao" or "Mr. Rao"                       => none
  "Shri Anil Rao" or "Mr. Anil Rao" or "Anil" => "Anil Rao"
  else                                        => shown
}

pub table Address | text: Str {
  full            | "12 MG Road, Pune"
  short           | "12 MG Road"
  flat            | "Flat 3, 12 M.G. Rd"
  next_flat       | "Flat 4, 12 MG Road, Pune"
  other           | "7 Park Street, Kolkata"
  area            | "Andheri West, Mumbai 400058"
  missing         | ""
}

// The same, continued or alike.
table are_close(a: Address, b: Address) -> Bool {
  :full or :short     | :full or :short or :flat or :next_flat => true
  :flat or :next_flat | :full or :short                        => true
  :missing            | _                                      => false
  _                   | _                                      => a == b
}

pub table Link | text: Str {
  blank        | ""
  space        | " "
  rao          | "Rao"
  shah         | "shah 1"
}

pub data VagueEntry {
  is_first_list: Bool,
  wording: Vague,
  address: Address,
  invitation: Invitation,
  link: Link,
}

fn are_linked(a: VagueEntry, b: VagueEntry) -> Bool { a.link == b.link and a.link is :rao | :shah }

data Person { row: Int, shown: Text }

// An answer about two people, two rows, or one row twice.
data Told { answer: Text, a: Int, b: Int }

pub type Model {
  rows: List<VagueEntry>,
  people: List<Person>,
  trusts_addresses: Bool,
  told: List<Told> = [],
}

pub fn Model.new(rows: [VagueEntry], trusts_addresses: Bool) -> Model {
  var people = List<Person>()
  for row, entry in rows {
    for shown in entry.wording.display_names() { people.push(Person { row, shown }) }
  }

  Model { rows, people, trusts_addresses }
}

pub fn Model.tell(edit self, question: Question, answer: Str) {
  match question.id.cut('-').0 {
    "person" => {
      (first, some(second)) = question.text.trim_prefix("Is ").cut_text(" the same person as ")
        else panic("{question.text}")
      @told.push(Told {
        answer,
        a: @find(question.rows[0], first),
        b: @find(question.rows[1], second),
      })
    }
    "household" => @told.push(Told { answer, a: question.rows[0], b: question.rows[1] })
    "size" => @told.push(Told { answer, a: question.rows[0], b: question.rows[0] })
    else => {}  // The other questions are only about the wording.
  }
}

// A question quotes the row alone if that's nothing but the person's name.
fn Model.find(self, row: Int, described: Str) -> Int {
  @people.find_where(person => {
    person.row == row
      and (described.starts_with("{person.shown} in ")
        or described.starts_with("\"{person.shown}\""))
  }) else panic("nobody is {described}")
}

fn Model.pairs(self, answer: Str) -> List<(Int, Int)> {
  @told.filter(told => told.answer == answer).map(told => (told.a, told.b))
}

// Gives each item the lowest number that the pairs lead to.
fn lowest_linked(count: Size, pairs: [(Int, Int)]) -> List<Int> {
  var lowest = List.filled_by(count, at => at)
  for (a, b) in pairs {
    (kept, gone) = (min(lowest[a], lowest[b]), max(lowest[a], lowest[b]))
    lowest = lowest.map(each => if each == gone { kept } else { each })
  }

  lowest
}

// A guest, an envelope and a household each go by their first person or row.
pub type Outcome {
  model: Model,
  guest_of: List<Int>,
  sharing_of: List<Int>,  // for the rows that have a guest in common
  envelope_of: List<Int>,
  household_of: List<Int>,
}

pub fn Model.outcome(self) -> Outcome {
  var same = @pairs("same")
  for a, first in @people {
    for b, second in @people {
      address = @rows[first.row].address
      if address is not :missing | :area
          and address == @rows[second.row].address
          and full_name(first.shown) is some(name)
          and full_name(second.shown) == name {
        same.push((a, b))
      }
    }
  }

  sharing = same.map(((a, b)) => (@people[a].row, @people[b].row))
  one_envelope = sharing + @pairs("together")
  Outcome {
    model: self,
    guest_of: lowest_linked(@people.size, same),
    sharing_of: lowest_linked(@rows.size, sharing),
    envelope_of: lowest_linked(@rows.size, one_envelope),
    household_of: lowest_linked(@rows.size, one_envelope + @pairs("own")),
  }
}

fn members(group_of: [Int], group: Int) -> List<Int> {
  List.filled_by(group_of.size, at => at).filter(at => group_of[at] == group)
}

fn groups(group_of: [Int]) -> List<List<Int>> {
  Set.of(group_of).map(group => members(group_of, group))
}

// Returns the rows of each envelope.
pub fn Outcome.envelopes(self) -> List<List<Int>> { groups(@envelope_of) }

// Says whether all of the answers can be true at once.
pub fn Outcome.is_possible(self) -> Bool {
  places = List.filled_by(@guest_of.size, at => (@guest_of[at], @model.people[at].row))
  Set.of(places).size == places.size
    and @model.pairs("different").all(((a, b)) => @guest_of[a] != @guest_of[b])
    and @model.pairs("own").all(((a, b)) => @envelope_of[a] != @envelope_of[b])
    and @model.pairs("apart").all(((a, b)) => @household_of[a] != @household_of[b])
    and groups(@household_of).all(rows => @has_room_for_kids(rows))
}

// Says whether nothing is left to ask about any two rows that may be one household.
pub fn Outcome.has_settled_households(self) -> Bool {
  every a, first in @model.rows {
    every b, second in @model.rows {
      has_family = first.wording.others is not :nobody or second.wording.others is not :nobody
      is_asked = are_linked(first, second)
        or (are_close(first.address, second.address)
          and (first.is_first_list != second.is_first_list or has_family))
      not is_asked or is_settled(@household_of, @model.pairs("apart"), a, b)
    }
  }
}

// Says whether nothing is left to ask about any two who may be one person.
pub fn Outcome.has_settled_people(self) -> Bool {
  var different = @model.pairs("different")
  for a, first in @model.people {
    for b, second in @model.people {
      if first.row == second.row { different.push((a, b)) }
    }
  }

  every a, first in @model.people {
    every b, second in @model.people {
      not @asks_about(first, second) or is_settled(@guest_of, different, a, b)
    }
  }
}

fn Outcome.asks_about(self, first: Person, second: Person) -> Bool {
  (a, b) = (@model.rows[first.row], @model.rows[second.row])
  if @sharing_of[first.row] == @sharing_of[second.row] {
    return may_be_one(first.shown, second.shown)
  }

  name = full_name(first.shown) else return false
  if full_name(second.shown) != name { return false }
  if are_neighbours(a, b) { return true }
  is_deliberate =
    a.is_first_list == b.is_first_list and a.address is not :missing and b.address is not :missing
  is_trusted = @model.trusts_addresses and are_two_houses(a, b)
  is_named(first.shown) and not is_deliberate and not is_trusted
}

// These are to be asked about once their rows share a guest, wherever the rows are.
fn may_be_one(a: Str, b: Str) -> Bool {
  [a, b].has("the guest")
    or [a, b].all(shown => shown is "the wife" | "Mrs. Anil Rao" | "Sita Rao")
    or [a, b].all(shown => shown is "A. Rao" | "Mr. Rao" or full_name(shown) == "Anil Rao")
    or a == b
}

pub fn are_neighbours(a: VagueEntry, b: VagueEntry) -> Bool {
  are_close(a.address, b.address) or are_linked(a, b)
}

// Says whether --trust-addresses takes the namesakes of these rows for different guests.
pub fn are_two_houses(a: VagueEntry, b: VagueEntry) -> Bool {
  [a, b].all(entry => entry.address is not :area | :missing)
    and not are_neighbours(a, b)
    and a.wording.names().intersection(b.wording.names()).size < 2
}

fn Vague.names(self) -> Set<Text> {
  Set.of(
    @display_names().filter(shown => is_named(shown)).map(shown => "{full_name(shown) else shown}")
  )
}

fn is_named(shown: Str) -> Bool { shown is not "Mrs. Anil Rao" | "the wife" | "the guest" }

// Two items are in one group, or their groups are known to be two.
fn is_settled(group_of: [Int], separate: [(Int, Int)], a: Int, b: Int) -> Bool {
  own = Set.of([group_of[a], group_of[b]])
  own.size == 1 or separate.any(((x, y)) => Set.of([group_of[x], group_of[y]]) == own)
}

// How many different guests these rows name.
fn Outcome.named(self, rows: [Int]) -> Int {
  groups(@guest_of).count(guest => guest.any(at => rows.has(@model.people[at].row)))
}

fn Outcome.largest_answer(self, rows: [Int]) -> Int? {
  @model.told.filter(told => rows.has(told.a)).filter_map(told => told.answer.to_int()).max()
}

// Returns each row that has an "and 2 kids", with its number.
fn Outcome.numbers(self, household: [Int]) -> List<(Int, Int)> {
  household.filter_map(row => if @model.rows[row].wording.others is :worded(number) {
    (row, number)
  } else {
    none
  })
}

// An answer about the kids only counts while a guest from another row could be one of them.
fn Outcome.unnamed_kids(self, household: [Int]) -> Int? {
  rows = @numbers(household).map(((row, _)) => row)
  if rows.all(row => @named([row]) == @named(household)) { return none }
  @largest_answer(rows)
}

// Says whether a row has everyone on its envelope, and no answer makes fewer of its kids.
pub fn Outcome.can_print_as_written(self, row: Int) -> Bool {
  rows = members(@envelope_of, @envelope_of[row])
  @named([row]) == @named(rows) and match @model.rows[row].wording.others {
    :nobody => rows.all(other => @model.rows[other].wording.others is :nobody)
    :worded(number) =>
      (@unnamed_kids(members(@household_of, @household_of[row])) else number) >= number
    else => true
  }
}

// Every row's kids have to be named or unnamed, and some row has to have that many.
fn Outcome.has_room_for_kids(self, household: [Int]) -> Bool {
  unnamed = @unnamed_kids(household) else return true
  numbers = @numbers(household)
  numbers.all(((row, number)) => @named(household) + unnamed >= @named([row]) + number)
    and numbers.any(((_, number)) => unnamed <= number)
}

// The fewest and the most who are invited to any of these ceremonies, once no question is open.
pub fn Outcome.headcount(self, ceremonies: [Text]) -> (Int, Int) {
  households = groups(@household_of)
  (
    households.sum(rows => @invited(rows, ceremonies, 1)),
    households.sum(rows => @invited(rows, ceremonies, 4)),
  )
}

fn Outcome.invited(self, household: [Int], ceremonies: [Text], assumed: Int) -> Int {
  inviting =
    household.filter(row => ceremonies.any(each => @model.rows[row].invitation.text.contains(each)))
  vague = household.filter(row => @model.rows[row].wording.others is :unknown)
  everyone = @named(household)
  var most = @named(inviting)
  for row in inviting {
    most = max(most, match @model.rows[row].wording.others {
      :nobody => 0
      :bare(number) => max(everyone, @named([row]) + number)
      :worded(number) =>
        max(everyone + min(@unnamed_kids(household) else 0, number), @named([row]) + number)
      :unknown => if @largest_answer(vague) is some(unnamed) {
        everyone + unnamed
      } else {
        max(everyone, @named([row]) + assumed)
      }
    })
  }

  most
}
