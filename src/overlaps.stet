// Works out which people and households the two lists have in common.
import ./grouping { Grouping, Link }
import ./identity
import ./lists { Row }
import ./people { Mention }
import ./questions { Inquiry }

pub data Overlaps {
  rows: List<Row>,
  mentions: List<Mention>,
  guests: Grouping,      // of mentions
  households: Grouping,  // of rows. An "and family" covers everyone in its household.
  envelopes: Grouping,   // of rows. A household may have more than one.
  named_in_household: List<Int>,
}

pub fn find(take rows: List<Row>, edit inquiry: Inquiry) -> Overlaps {
  mentions = people.mentions_in(rows)
  guests = identity.settle(rows, mentions, edit inquiry).guests
  envelopes = rows_sharing_guests(rows.size, mentions, guests)
  households = envelopes
  named_in_household = count_guests(households, mentions, guests)
  Overlaps { rows, mentions, guests, households, envelopes, named_in_household }
}

// How many guests in a row's household are only named in other rows.
pub fn Overlaps.named_besides(self, row: Int) -> Int {
  @named_in_household[@households.group_of[row]] - @rows[row].party.people.size
}

fn count_guests(households: Grouping, mentions: [Mention], guests: Grouping) -> List<Int> {
  var counts = List.filled(households.groups.size, 0)
  for guest in guests.groups { counts[households.group_of[mentions[guest[0]].row]] += 1 }
  counts
}

// A guest can only be on one envelope, and a row is never split, so these rows go together.
fn rows_sharing_guests(row_count: Size, mentions: [Mention], guests: Grouping) -> Grouping {
  links = List.filled_by(mentions.size, at => {
    Link { a: mentions[at].row, b: mentions[guests.groups[guests.group_of[at]][0]].row }
  })

  Grouping.separate(row_count).joined(links)
}
