// Decides when two mentions in the lists are certainly one person, and when they only may be.
import ./grouping { Grouping }
import ./lists { Row }
import ./party { Person, Role }
import ./wedding { Bearer }

// A person as one row has them. A guest is one or more mentions.
pub data Mention { row: Int, position: Int, person: Person, address: Text?, has_house_number: Bool }

// Each person in a row has one mention, with that row's address, and there are no others.
pub spec fn are_mentions_of(mentions: [Mention], rows: [Row]) -> Bool {
  are_distinct(mentions)
    and every mention in mentions { is_from(mention, rows) }
    and every at, row in rows { has_first_people(mentions, at, row.party.people.size) }
}

spec fn has_first_people(mentions: [Mention], row: Int, count: Int) -> Bool {
  every position in 0..count {
    any mention in mentions { mention.row == row and mention.position == position }
  }
}

spec fn is_from(mention: Mention, rows: [Row]) -> Bool {
  rows.get(mention.row) is some(row)
    and row.party.people.get(mention.position) == mention.person
    and row.address.keys.last() == mention.address
    and row.address.has_house_number() == mention.has_house_number
}

spec fn are_distinct(mentions: [Mention]) -> Bool {
  every at, mention in mentions {
    every other in mentions[..at] {
      other.row != mention.row or other.position != mention.position
    }
  }
}

pub fn mentions_in(rows: [Row]) -> List<Mention> {
  claim are_mentions_of(result, rows)

  var mentions = List<Mention>()
  for at, row in rows {
    for position, person in row.party.people {
      invariant every mention in mentions {
        is_from(mention, rows)
          and (mention.row < at or (mention.row == at and mention.position < position))
      }

      mentions.push(Mention {
        row: at,
        position,
        person,
        address: row.address.key(),
        has_house_number: row.address.has_house_number(),
      })
    }
  }

  mentions
}

// "Sharma" and "R. Sharma" could be anyone in the house, so a full name has two words that aren't
// initials.
pub fn is_full_name(name: [Text]) -> Bool { name.count(word => word.char_count() > 1) >= 2 }

// Someone who isn't named has their host's name, so it takes the host's bearer to tell them apart.
type Identity = known(Namesakes, own: Bearer, host: Bearer?) | alone(Int)

// What all the mentions of one full name at one address share.
data Namesakes { name: List<Text>, role: Role, address: Text }

fn Mention.namesakes(self) -> Namesakes? {
  // "His brother Mr. Rao" and "Rao Jr." are no more than a surname.
  if not is_full_name(@person.own_words) { return none }

  // There may be many of one name in "Andheri West, Mumbai 400058".
  if not @has_house_number { return none }
  Namesakes { name: @person.name, role: @person.role, address: try @address }
}

// A shared surname or address never makes two people one: it takes the whole name and the address.
pub spec fn only_joins_namesakes(mentions: [Mention], guests: Grouping) -> Bool {
  guests.group_of.size == mentions.size and every a, first in mentions {
    every b, second in mentions {
      if a != b and guests.together(a, b) {
        first.person.name == second.person.name
          and has_two_words_of_its_own(first.person)
          and first.address == second.address
          and first.address is not none
          and first.has_house_number
          and hides_no_man(first.person, second.person)
      }
    }
  }
}

spec fn has_two_words_of_its_own(person: Person) -> Bool {
  person.own_words.count(word => word.char_count() > 1) >= 2
}

// A wife or a child may go by a man's name, so their honorific has to be borne out by the other.
spec fn hides_no_man(person: Person, other: Person) -> Bool {
  if person.titled_as is :woman | :child { other.bearer == person.bearer }
}

// Groups the mentions that have the same full name at the same house, unless something shows that
// two people there may have that name.
pub fn certain_matches(mentions: [Mention]) -> Grouping {
  claim only_joins_namesakes(mentions, result)

  var by_name = Map<Namesakes, List<Mention>>()
  for at, mention in mentions {
    invariant every done in mentions[..at] {
      if done.namesakes() is some(key) { by_name.get(key) is some(listed) and listed.has(done) }
    }

    if mention.namesakes() is some(key) { by_name.get_or_insert(key, []).push(mention) }
  }

  Grouping.by_key(
    List.filled_by(mentions.size, at => identify(mentions, at, by_name) else :alone(at))
  )
}

// Returns none if the mention can't be matched with any other.
fn identify(mentions: [Mention], at: Int, by_name: Map<Namesakes, List<Mention>>) -> Identity? {
  mention = mentions[at]
  key = try mention.namesakes()
  own = try bearer_among(mention.person.bearer, by_name[key])
  if mention.person.role is not :companion(_) { return :known(key, own, none) }
  host = mentions[..at].last_where(other => other.person.role is :named)
    else panic("a companion comes after a name")
  :known(key, own, try bearer_among(host.person.bearer, by_name[try host.namesakes()]))
}

// Says which of the namesakes a mention is, or returns none if that can't be told.
fn bearer_among(own: Bearer, namesakes: [Mention]) -> Bearer? {
  var bearers = List<Bearer>()
  for at, mention in namesakes {
    if at > 0 and namesakes[at - 1].row == mention.row { return none }
    if mention.person.bearer is not :anyone { bearers.push_unique(mention.person.bearer) }
  }

  // "Anil Rao" is taken for "Mr. Anil Rao", but may be the husband of "Mrs. Anil Rao".
  has_wife_or_child = namesakes.any(mention => mention.person.titled_as is :woman | :child)
  match bearers {
    [] => own
    [only] => if has_wife_or_child { own } else { only }
    else => if own is :anyone { none } else { own }
  }
}
