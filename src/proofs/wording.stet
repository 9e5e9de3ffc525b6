// Lemmas for the claims in wording.stet.
part of wording

proof fn piece_is_added(text: [u8], joiner: [u8], pieces: [Piece], at: Int) {
  require 0 <= at < pieces.size, has_in_turn(text, pieces[..at])
  claim has_in_turn(
    text + joiner + pieces[at].text.bytes + pieces[at].surname.bytes,
    pieces[..at + 1],
  )

  before = text + joiner
  after = before + pieces[at].text.bytes + pieces[at].surname.bytes
  prove after[..before.size] == before and after[before.size..].starts_with(pieces[at].text)
}
