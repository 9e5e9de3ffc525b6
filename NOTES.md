# Notes

## Open questions about the spec
None.

## Rules that must always hold
1. Everyone whom a row names is a guest, on exactly one envelope. They're printed on it, even if
   their name is part of another's. But a preferred row's "and wife", "& Mrs." or "+1" may stand for
   a guest whom the other list names.
2. Nobody loses an invitation to a ceremony, whichever family made it.
3. Two people are never taken for one just because they share a surname or an address.
4. Honorifics are printed as a family wrote them.
5. The number of insert cards for a ceremony is the number of envelopes that need one.
6. However the families settle who is who, the headcount stays within the range that they were
   given.
7. A row that has its household to itself is printed word for word as the family wrote it.
8. Nobody takes the place of one of "2 kids" unless the families say so.
9. Answering an open question never changes an envelope that isn't on hold.
10. "Anil Rao" and "Mrs. Anil Rao" are two guests unless the families say that they're one.
11. Nobody is merged unasked at an address that has no number but its PIN code.
12. An alike address or a link only raises questions. If each is answered `different` or `apart`,
    the envelopes, cards and headcount are as they'd be without it.
13. `--trust-addresses` never overrides an answer, or hides a question about linked rows or alike
    addresses.
14. `--prefer` never changes which rows share an envelope, the card quantities or the headcount.
15. `--prefer` never overrides an answer.
16. A remark in brackets never takes away the guest who is named before it.
17. Rows that share a guest always have their other guests compared.

## Other rules
- A full name has two words that aren't initials, honorifics or the likes of "his", "elder",
  "brother" and "Jr.". So "Lovely Singh" and "Babu Rao" are asked about, but the honorific that ends
  "Meena Kumari" counts.
- Nor do these count toward a full name: words in brackets or before a title such as "Mr.", the word
  after "his", and all from an "s/o" or a remark such as "from" on.
- Initials needn't have dots. They're any two letters but "Om", a word with no vowel, and three
  capitals before a surname that isn't in capitals. A short word with a dot, as "आर.", is one too.
- A full address has at least three words or numbers. One that has no digit, and says "by hand" or
  "to follow", in any case and with or without a hyphen, isn't one.
- A PIN code is six digits, perhaps with a space after the third. Namesakes at a full address that
  has no other digit are asked about, but it counts as an address for everything else.
- In alike addresses, "07" isn't the number "7". An ordinal has "st", "nd", "rd" or "th" directly
  after its digits, so "3 rd" isn't one, and it's still one of the address's numbers. The three
  letters or digits after a number may be those of the PIN code, and a vowel sign is a letter. If an
  address has several PIN codes, it's enough that the other has one of them.
- Several spaces inside a link count as one. A label's rows are counted over both lists.
- With `--trust-addresses`, a second name in common may be one word, as in "Anil Rao & Sita". The
  "Mrs. Rao" or "Mrs. Anil Rao" beside "Anil Rao" isn't one, and nor is "his elder son". While other
  questions may yet give two rows a guest in common, the headcount allows for their namesakes too.
- Duplicates within one list are matched in the same way as those between the lists.
- Namesakes at one address aren't matched if one's honorific is a man's and the other's a woman's or
  a child's, or if one row has both. To keep a father and son apart, add "Jr." to one,
  with or without a comma. Someone who comes with a wife is taken for a man, and with a husband for
  a woman, unless he may be another's, as in "with daughter and her husband".
- If one namesake has a woman's or a child's honorific, and nothing shows whether the other is a
  man, a woman or a child, they're asked about. "Wife" or "daughter" before a name is such an
  honorific. "And husband" after a name isn't, so that woman is still matched with her bare name.
- Two who aren't named, such as "+1" or "and mother", are only matched unasked if their hosts are.
- Initials before a name stay initials. "M. Adam" isn't the suffix "Madam", but "B. Tech" is a
  suffix if the wedding file has it with a dot or a second capital, as in "BTech".
- After a word for several people, "of", "from", "too" and the like start a remark, and any other
  unknown word is a name. So is one before it, apart from the likes of "two" and "twin". With
  "including" or an accepted comma before the names, the family stays as well. A number in digits,
  as in "2 sons Ravi and Raj", is refused.
- After a guest, "family" or "parivar" can't come directly before such a name, even with a dash or a
  colon between them. It can before an honorific, unless that's in a remark and has no name, as in
  "(family pandit)". "And family - sister's friend" is a family and a remark.
- Even one word is a guest before a built-in phrase that means "with family", as in "Raj sah
  parivar", unless it's the likes of "all" or "also". Before any other word for several people, a
  single word is the family's own name, as in "Sita parivar". So is anything after one that opens
  its row, as in "Sharma family Pune" and "Kids Ravi".
- What comes before a remark, in brackets or after a dash, is a guest even if it's one word. So
  "Sharma (family)" is a guest and a family. A remark with a word such as "sister's" or "parents'"
  ends the guest's name, and a given name before it borrows no surname.
- A name without an honorific after "his" or "the" is the family's name too, as in "the Anil Rao
  family" and "his neighbour Priya Shah sah parivar". In "his neighbour priya - children Ravi",
  she's a description, and isn't counted. Supplying "neighbour" as a `companion` makes her a guest.
- After "his", "the" or "two", the words before a word for several people are a guest if they start
  with an honorific or the likes of "wife". Otherwise, if names follow, they're a description in
  lower case ("his college friends Ravi and Raj"), and refused with a capital or an honorific.
- A comma that's typed before a line break stays. A line's last honorific is taken to end a name,
  and not to start one, if it follows an unknown word and isn't a title with a dot, such as "Mr.".
- A word that introduces guests, such as "sons", is left out if the row's names aren't all printed
  together from that row, unless it's a preferred row.
- On an envelope made from several rows, names come in the order in which they first appear. But
  "and wife", "& Mrs." and "son Ravi" come right after the guest whom they follow in their own row,
  and the Anil of "Anil & Sita Rao" is printed as "Anil Rao" unless the next name is a Rao too.
- The "and" that keeps a lone name from borrowing a surname may be "aur", "एवं" or the like, but
  not "and sons". A family phrase between it and the full name makes no difference.
- A row is never split, so rows that share a guest share an envelope.
- The same name at two addresses is asked about, unless one family lists both. That exception
  and `--trust-addresses` don't cover neighbours: rows that are linked, or whose addresses are the
  same, continued or alike. Nor do they cover rows that share a guest.
- A similar name is only asked about between neighbours, or once the two rows are known to share a
  guest, or to be joined by a chain of rows that do. A description doesn't hide a name: "his son
  Ravi" is similar to "Ravi Rao", and "his elder son" to anyone.
- Neighbours are asked about as a household, unless they're from one list, aren't linked and neither
  has a family.
- A grown son at his parents' address keeps his own envelope until the families answer otherwise.
- A household has one family, however many of its rows mention one. Its invitations cover every
  named guest in the household. Those from other rows count toward its size, unless it's a number
  with a word. "And kids", "and parents" and "and brother's wife" are read as the family too.
- If rows speak of the family in different words, even as "parents" and "kids", the families or
  `--prefer` choose one phrase, and the largest is counted. Choosing "2 kids" over "3 kids" still
  counts three.
- A row's numbers are one family, so "and 2 kids +1" is asked about as three, and "and 2 kids and
  family" is of unknown size, from those two up to four more. A household with such numbers in
  several rows is asked once, and the answer has to leave room for each row's number.
- If one row has all of an envelope's names and its family, they're printed in that row's order,
  unless another row is preferred. Other envelopes have the names first, and then each family phrase
  once. A repeated number is added up, so "and 2 kids" twice in a row is printed as "and 4 kids".
- If two bare numbers would be side by side, as in "+1 +2", all of the envelope's bare numbers are
  added up, and printed after its names. That isn't done if a row has just that wording.
- If the lists disagree about an honorific, one list's wording is printed whole, and the families
  are asked which, unless `--prefer` settles it. Two wordings are never mixed.
- Unless `--prefer` settles it, a name is replaced without asking only by one that has all of its
  words, and "and wife" or "+1" is replaced by whatever else the same guest is called.
- A preferred row's "and wife" or "+1" is that guest's wording, even if the other list has her name.
  The name is only printed if the families chose it, or if another row's "and mother" or the like
  has to follow it.
- A preferred row's "+3" only goes down if guests are added to its own envelope. Its "2 kids"
  follows the answer about their number, as any row's does.
- A guest or a family whom the preferred row leaves out is worded as a draft would have it, unasked.
- If a preferred row can't be printed word for word, its guests come first, in its order and with
  its joining words, and the family comes last. But relatives still follow their own guest, and
  another row whose names are all printed stays in one piece. "Mr. & Mrs. Anil Rao" is written out
  as two names if an answer replaces any name in its row.
- An envelope gets one card for a ceremony, however many people are on it.
- One person's invitation doesn't extend to the others on the envelope, unless it was made to "and
  family". The card has a note of whom it's for. That doesn't say whose "the wife" is, even if the
  envelope has two.
- A family of unknown size is one to four people, unless the printer changes that. It doesn't hold
  up the printing. An answer about it counts only those who aren't named, and may be outside the
  assumed range.
- If two households whose sizes were answered are joined, the larger answer stands.
- The headcount is of invitations, and not of who will come. While many questions are open, it can
  be wider than it need be. If they could join rows that have over 100 names, its low end takes any
  two of those for one guest, unless a row has both.
- Rewording a row or its address asks its questions afresh. An answer that fits no question is
  pointed out and ignored, unless `--prefer` refuses it. Answers that contradict each other or the
  lists are refused.
- A list is refused if it has a column or a cell that would be left out, a row with no ceremony
  or an unknown one, wording that can't be counted, or a guest who is called "Late".
- So is wording that may be no guest: "etc." or unknown initials after a comma, a "no" or "without",
  and a name after "wife," or after any word for several people and a comma. There, "wife, Mr.
  Shah", "family, Mrs. Shah" and "2 kids, cousin Ravi" are more guests, and so is "+2, Ravi". "s/o",
  "c/o" and "son of" only describe the guest before them.
- Any other unknown word after a comma or an "and" is a guest, so "Anil Rao and co." is two.
- "Lt. Shri Anil Rao" is a lieutenant, and not "Late".
