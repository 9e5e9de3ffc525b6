// Lemmas for the claims in wording.stet.
part of wording

proof fn more_text_keeps_pieces(text: [u8], more: [u8], pieces: [Piece]) {
  require has_in_turn(text, pieces)
  claim has_in_turn(text + more, pieces)

  prove every start in 0..=text.size {
    (text + more)[..start] == text[..start] and (text + more)[start..] == text[start..] + more
  }
}

proof fn next_piece_follows(before: [u8], text: [u8], pieces: [Piece], at: Int) {
  require 0 <= at < pieces.size, has_in_turn(before, pieces[..at])
  require text == before + pieces[at].text.bytes
  claim has_in_turn(text, pieces[..at + 1])

  prove text[..before.size] == before and text[before.size..].starts_with(pieces[at].text)
  prove pieces[..at + 1][..at] == pieces[..at]
}

proof fn piece_is_added(text: [u8], joiner: [u8], pieces: [Piece], at: Int) {
  require 0 <= at < pieces.size, has_in_turn(text, pieces[..at])
  claim has_in_turn(
    text + joiner + pieces[at].text.bytes + pieces[at].surname.bytes,
    pieces[..at + 1],
  )

  more_text_keeps_pieces(text, joiner, pieces[..at])
  with_piece = text + joiner + pieces[at].text.bytes
  next_piece_follows(text + joiner, with_piece, pieces, at)
  more_text_keeps_pieces(with_piece, pieces[at].surname, pieces[..at + 1])
}
