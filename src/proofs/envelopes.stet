// Lemmas for the claims in envelopes.stet.
part of envelopes

proof fn needs_what_its_rows_do(found: Overlaps, envelopes: [Envelope], own: Int) {
  require are_filled(found, envelopes), 0 <= own < envelopes.size
  require every mention in 0..found.mentions.size { is_placed(found, envelopes, mention) }
  claim every ceremony: Int {
    envelopes[own].needs_card(ceremony) == need_card(found, envelopes[own].rows, ceremony)
  }

  envelope = envelopes[own]
  prove is_filled(found, envelope)

  // A row that names anyone has a guest on the envelope.
  prove every row in envelope.rows {
    if found.rows[row].party.people.size > 0 {
      any guest in envelope.guests {
        any at in guest.mentions { found.mentions[at].row == row }
      }
    }
  } by {
    prove any mention in found.mentions { mention.row == row and mention.position == 0 }
  }
}
