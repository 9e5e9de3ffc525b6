// Works out which people and households the two lists have in common.
import ./grouping { Grouping, Link }
import ./lists { Row }
import ./people { Mention }

pub data Overlaps {
  rows: List<Row>,
  mentions: List<Mention>,
  guests: Grouping,      // of mentions
  households: Grouping,  // of rows. An "and family" covers everyone in its household.
  envelopes: Grouping,   // of rows. A household may have more than one.
}

pub fn find(take rows: List<Row>) -> Overlaps {
  mentions = people.mentions_in(rows)
  guests = people.certain_matches(mentions)
  envelopes = rows_sharing_guests(rows.size, mentions, guests)
  Overlaps { rows, mentions, guests, households: envelopes, envelopes }
}

// A guest can only be on one envelope, and a row is never split, so these rows go together.
fn rows_sharing_guests(row_count: Size, mentions: [Mention], guests: Grouping) -> Grouping {
  links = List.filled_by(mentions.size, at => {
    Link { a: mentions[at].row, b: mentions[guests.groups[guests.group_of[at]][0]].row }
  })

  Grouping.separate(row_count).joined(links)
}
