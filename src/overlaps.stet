// Works out which people and households the two lists have in common.
import ./doubts
import ./grouping { Grouping }
import ./households
import ./identity
import ./lists { Row }
import ./people { Mention }
import ./questions { Answers, Inquiry }

pub type Overlaps {
  pub readonly rows: List<Row>,
  pub readonly mentions: List<Mention>,
  pub readonly guests: Grouping,      // of mentions
  pub readonly households: Grouping,  // of rows. An "and family" covers everyone in its household.
  pub readonly envelopes: Grouping,   // of rows. A household may have more than one.
  pub readonly named_in_household: List<Int>,
  // What `guests` and `households` would be if every open question joined what it asks about. For
  // the guests, so would each question that those answers would raise about rows that share a
  // guest. In a very large group of such rows, any two may be one guest.
  pub readonly possible_guests: Grouping,
  pub readonly possible_households: Grouping,
}
  // Everyone in the rows belongs to a guest, and every row to an envelope.
  claim people.are_mentions_of(@mentions, @rows)
  claim @guests.group_of.size == @mentions.size and @envelopes.group_of.size == @rows.size
  // No guest is split between two envelopes, and no envelope between two households.
  claim identity.splits_no_guest(@envelopes, @mentions, @guests)
  claim @households.keeps_together(@envelopes)

// Nobody was merged on a surname or an address alone, unless these answers say so.
pub spec fn Overlaps.merges_only_as_told(self, answers: Answers) -> Bool {
  identity.merges_with_reason(@rows, @mentions, answers, @guests)
}

// Rows share an envelope or a household only through a shared guest, or as these answers say.
pub spec fn Overlaps.joins_rows_only_as_told(self, answers: Answers) -> Bool {
  households.joins_only_on("own", @rows, answers, @envelopes, @households)
    and any sharing: Grouping {
      identity.joins_only_by_guests(sharing, @mentions, @guests)
        and households.joins_only_on("together", @rows, answers, sharing, @envelopes)
    }
}

pub fn find(take rows: List<Row>, trusts_addresses: Bool, edit inquiry: Inquiry) -> Overlaps {
  claim if succeeds { identical(result.rows, old rows) }
  claim if succeeds { result.merges_only_as_told(old inquiry.answers) }
  claim if succeeds { result.joins_rows_only_as_told(old inquiry.answers) }

  mentions = people.mentions_in(rows)
  near = doubts.neighbours(rows)
  known = identity.settle(rows, mentions, near, trusts_addresses, edit inquiry)
  homes = households.settle(rows, mentions, near, known, edit inquiry)
  Overlaps {
    named_in_household: count_guests(homes.households, mentions, known.guests),
    possible_guests: known.possible_guests,
    possible_households: homes.households.joined(homes.undecided),
    rows,
    mentions,
    guests: known.guests,
    households: homes.households,
    envelopes: homes.envelopes,
  }
}

// Returns the mention that a row has of the same guest as the mention `at`.
pub fn Overlaps.mention_in(self, row: Int?, at: Int) -> Int? {
  wanted = try row
  try @guests.groups[@guests.group_of[at]].first_where(other => @mentions[other].row == wanted)
}

// For a mention such as "wife" or "son Ravi", returns the one that it follows in its row.
pub fn Overlaps.host_of(self, relative: Int) -> Int? {
  mention = @mentions[relative]
  relative - mention.position + try mention.person.relative_of
}

// How many guests in a row's household are only named in other rows.
pub fn Overlaps.named_besides(self, row: Int) -> Int {
  @named_in_household[@households.group_of[row]] - @rows[row].party.people.size
}

fn count_guests(households: Grouping, mentions: [Mention], guests: Grouping) -> List<Int> {
  var counts = List.filled(households.groups.size, 0)
  for guest in guests.groups { counts[households.group_of[mentions[guest[0]].row]] += 1 }
  counts
}
