// Works out which people and households the two lists have in common.
import ./grouping { Grouping }
import ./households
import ./identity
import ./lists { Row }
import ./people { Mention }
import ./questions { Inquiry }

pub data Overlaps {
  rows: List<Row>,
  mentions: List<Mention>,
  guests: Grouping,      // of mentions
  households: Grouping,  // of rows. An "and family" covers everyone in its household.
  envelopes: Grouping,   // of rows. A household may have more than one.
  named_in_household: List<Int>,
  // What `guests` and `households` would be if every open question joined what it asks about.
  possible_guests: Grouping,
  possible_households: Grouping,
}

pub fn find(take rows: List<Row>, edit inquiry: Inquiry) -> Overlaps {
  // Every mention in the rows belongs to a guest, whatever was answered.
  claim if succeeds {
    result.mentions == people.mentions_in(old rows)
      and result.guests.group_of.size == result.mentions.size
  }

  mentions = people.mentions_in(rows)
  known = identity.settle(rows, mentions, edit inquiry)
  homes = households.settle(rows, mentions, known, edit inquiry)
  Overlaps {
    named_in_household: count_guests(homes.households, mentions, known.guests),
    possible_guests: known.guests.joined(known.undecided),
    possible_households: homes.households.joined(homes.undecided),
    rows,
    mentions,
    guests: known.guests,
    households: homes.households,
    envelopes: homes.envelopes,
  }
}

// How many guests in a row's household are only named in other rows.
pub fn Overlaps.named_besides(self, row: Int) -> Int {
  @named_in_household[@households.group_of[row]] - @rows[row].party.people.size
}

fn count_guests(households: Grouping, mentions: [Mention], guests: Grouping) -> List<Int> {
  var counts = List.filled(households.groups.size, 0)
  for guest in guests.groups { counts[households.group_of[mentions[guest[0]].row]] += 1 }
  counts
}
