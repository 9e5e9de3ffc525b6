// Returns the guest's wording before names, after an introduction and by itself, or "-" for none.
fn guests(text: Str) -> Text {
  known = wedding.parse("ceremony: Wedding")
  all = words.split(text)
  found = find(text, all, known) else panic("each case has a word for several people")
  Setting.all
    .map(setting => found.guest_end(setting, known).map(end => "{text[..end].trim()}") else "-")
    .join("|")
}

test guests {
  "sons"                           => "-|-|-"
  "his college friends"            => "-|-|-"
  "his wife children"              => "his wife|his wife|his wife"
  "Om Das family"                  => "Om Das|Om Das|Om Das"
  "Raj sah parivar"                => "Raj|Raj|Raj"
  "Sharma parivar"                 => "Sharma|Sharma|-"
  "Old school friends of Anil"     => "Old school|Old school|-"
  "Lovely Singh sah parivar"       => "-|Lovely Singh|Lovely Singh"
  "his neighbour priya (children)" => "his neighbour priya (|his neighbour priya|his neighbour priya"
  "his neighbour priya - children" => "-|his neighbour priya|his neighbour priya"
}
