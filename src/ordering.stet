// Orders the names on an envelope that's made from several rows.
import ./overlaps { Overlaps }

// `names` has the mention to print for each guest, in the order in which the guests first appear.
// A row whose names are all printed stays together, except that a relative from another row, such
// as "and wife", comes right after the guest whose relative they are.
pub fn arrange(found: Overlaps, names: [Int]) -> List<Int> {
  claim every at in names { result.has(at) }

  by_row = names.group_by(at => found.mentions[at].row)
  var order = List<Int>(), waiting = List<Int>()
  for done, at in names {
    invariant every earlier in names[..done] { order.has(earlier) or waiting.has(earlier) }

    mention = found.mentions[at]
    if by_row[mention.row].size == found.rows[mention.row].party.people.size {
      prove by_row[mention.row].has(at)
      if not order.has(at) { order.extend(by_row[mention.row].sorted()) }
    } else if mention.person.relative_of is none {
      order.push(at)
    } else {
      waiting.push(at)
    }
  }

  // A relative may wait for another. If two wait for each other, one has to go last.
  waiting.sort()
  while not waiting.is_empty() {
    invariant every name in names { order.has(name) or waiting.has(name) }

    next = waiting.find_where(at => place_for(found, order, at) is not none) else 0
    at = waiting.remove(next)
    order.insert(place_for(found, order, at) else order.size, at)
  }

  order
}

// Moves the guests of the followed row to the front, in its order.
pub fn row_first(found: Overlaps, names: [Int], followed: Int?) -> List<Int> {
  claim every at in names { result.has(at) }

  names.sorted_by(at => found.mention_in(followed, at) else found.mentions.size)
}

// Returns where a relative goes, if their guest is in `order` yet.
fn place_for(found: Overlaps, order: [Int], relative: Int) -> Int? {
  guest = try found.host_of(relative)
  var place = 1 + try order.find_where(at => found.guests.together(at, guest))

  // Nobody comes between the two in "Mr. & Mrs. Anil Rao", or in "Anil Rao and wife".
  while order.get(place) is some(next) {
    person = found.mentions[next].person
    if not (person.is_unnamed() or person.name == found.mentions[order[place - 1]].person.name) {
      break
    }

    place += 1
  }

  place
}

// Returns the rows whose people are all in `order`, one after another.
pub fn unbroken_rows(found: Overlaps, order: [Int]) -> Set<Int> {
  runs = order.chunks_by(at => found.mentions[at].row)
  Set.of(runs.filter_map(run => {
    row = found.mentions[run[0]].row
    if run.size == found.rows[row].party.people.size { row } else { none }
  }))
}
