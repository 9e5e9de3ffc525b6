// Lemmas for the claims in identity.stet.
part of identity

// The rows that share a guest were found from the `early` answers. They're the same after all of
// those that are `confirmed`, since the later ones are all about such rows.
proof fn same_rows_share(
  mentions: [Mention],
  sharing: Grouping,
  certain: Grouping,
  so_far: Grouping,
  guests: Grouping,
  early: [Pair],
  confirmed: [Pair],
) {
  require so_far.is_joined_from(certain, early), guests.is_joined_from(certain, confirmed)
  require guests.keeps_together(certain), splits_no_guest(sharing, mentions, certain)
  require every pair in early {
    guests.group_of.get(pair.a) is some(guest) and guests.group_of.get(pair.b) == guest
  }

  require every pair in confirmed { doubts.is_within(mentions, sharing, pair) }
  require joins_only_by_guests(sharing, mentions, so_far)
  claim splits_no_guest(sharing, mentions, guests)
  claim joins_only_by_guests(sharing, mentions, guests)

  // No confirmed pair leaves its group of rows, so no guest does.
  groups = mentions.map(mention => Int(sharing.group_of.get(mention.row) else -1))
  grouping.joining_keeps_key(certain, confirmed, guests, groups)

  // The later answers only make guests larger, so rows that shared one still do.
  grouping.joining_keeps_key(certain, early, so_far, guests.group_of.map(guest => Int(guest)))
  prove every rows: Pair {
    if have_one_guest(mentions, so_far, rows) { have_one_guest(mentions, guests, rows) }
  }
}
