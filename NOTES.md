# Notes

## Open questions about the spec
None.

## Rules that must always hold
The known mistakes in README.md break some of these. Each is a bug, and the rule stands.

1. Everyone whom a row names is a guest, on exactly one envelope, whatever remark in brackets comes
   after them. They're printed on it, even if their name is part of another's. But a preferred row's
   "and wife", "& Mrs." or "+1" may stand for a guest whom the other list names.
2. Nobody loses an invitation to a ceremony, whichever family made it.
3. Two people are never taken for one just because they share a surname or an address. Unless the
   families say so, "Anil Rao" and "Mrs. Anil Rao" are two guests, and nobody is merged at an
   address that has no number but its PIN code.
4. Rows that share a guest always have their other guests compared.
5. Honorifics are printed as a family wrote them, and so is the whole of a row that has its
   household to itself.
6. The number of insert cards for a ceremony is the number of envelopes that need one.
7. However the families settle who is who, the headcount stays within the range that they were
   given.
8. Nobody takes the place of one of "2 kids" unless the families say so.
9. Answering an open question never changes an envelope that isn't on hold.
10. An alike address or a link only raises questions, which `--trust-addresses` never hides. If each
    is answered `different` or `apart`, the envelopes, cards and headcount are as they'd be without
    it.
11. Neither `--trust-addresses` nor `--prefer` ever overrides an answer.
12. `--prefer` never changes which rows share an envelope, the card quantities or the headcount.

## Other rules
These are the ones that neither SPEC.md nor README.md gives.

### Reading a row
- After a word for several people, "of", "from", "too" and the like lead to no name, and any other
  unknown word is a name. So is one before it, apart from the likes of "two" and "twin". With
  "including" or an accepted comma before the names, the family stays as well. A number in digits,
  as in "2 sons Ravi and Raj", is refused.
- After a guest, "family" may come directly before an honorific, unless that's in a remark and has
  no name, as in "(family pandit)". "And family - sister's friend" is a family and a remark.
- The likes of "all" and "also" are no guest before "sah parivar". Whatever follows a word for
  several people that opens its row is the family's own name, as in "Kids Ravi".
- What comes before a remark is a guest even if it's one word, so "Sharma (family)" is a guest and a
  family. A remark with a word such as "sister's" or "parents'" ends the guest's name, and a given
  name before it borrows no surname.
- After "his", "the" or "two", the words before a word for several people are a guest if they start
  with an honorific or the likes of "wife", or with a supplied `companion`. Otherwise they're the
  family's name, as in "the Anil Rao family" and "his neighbour Priya Shah sah parivar". If names
  follow, they're a description in lower case ("his college friends Ravi and Raj"), and are refused
  with a capital or an honorific.
- "And kids", "and parents" and "and brother's wife" are all read as the family. A row's numbers are
  one family, so "and 2 kids +1" is asked about as three, and "and 2 kids and family" is of unknown
  size, from those two up to four more.
- The "and" that keeps a lone name from borrowing a surname may be "aur", "एवं" or the like, but
  not "and sons". A family phrase between it and the full name makes no difference.
- A line's last honorific is taken to end a name, and not to start one, if it follows an unknown
  word and isn't a title with a dot, such as "Mr.".
- "M. Adam" isn't the suffix "Madam", but "B. Tech" is a suffix if the wedding file has it with a
  dot or a second capital, as in "BTech".
- A list is refused if it has a column or a cell that would be left out, a row with no ceremony or
  an unknown one, wording that can't be counted, a guest who is called "Late", an "etc." after a
  comma, or a "no" or "without", though "w/o" is missed. A name may follow the comma in "wife, Mr.
  Shah" and "+2, Ravi".

### Who is who
- A full name has two words that aren't initials, honorifics or the likes of "his", "elder",
  "brother" and "Jr.". So "Lovely Singh" and "Babu Rao" are asked about, but the honorific that ends
  "Meena Kumari" counts. Nor do words count if they're in brackets, before a title such as "Mr.",
  directly after "his", or after an "s/o" or a word such as "from".
- Initials needn't have dots. They're any two letters but "Om", a word with no vowel, and three
  capitals before a surname that isn't in capitals. A short word with a dot, as "आर.", is one too.
  The exception is those that spell an honorific, such as "MS", which is a known mistake.
- Duplicates within one list are matched in the same way as those between the lists.
- Namesakes at one address aren't matched if one's honorific is a man's and the other's a woman's or
  a child's, or if one row has both. "Wife" or "daughter" before a name is a woman's honorific.
- Someone who comes with a wife is taken for a man, and with a husband for a woman, unless he may be
  another's, as in "with daughter and her husband". That woman is still matched with her bare name.
- Two who aren't named, such as "+1" or "and mother", are only matched unasked if their hosts are.
  The exception is "brother and his wife", which is a known mistake.
- The same name at two addresses isn't asked about if one family lists both, unless the rows share a
  guest or are neighbours: linked, or at addresses that are the same, continued or alike.
- A similar name is only asked about between neighbours, or rows that are joined by shared guests. A
  description doesn't hide a name: "his son Ravi" is similar to "Ravi Rao", and "his elder son" to
  anyone.
- With `--trust-addresses`, a second name in common may be one word, as in "Anil Rao & Sita". The
  "Mrs. Rao" or "Mrs. Anil Rao" beside "Anil Rao" isn't one, and nor is "his elder son".

### Addresses and households
- A number is one of a full address's three words. "By hand" and "to follow" may be in any case, and
  have a hyphen. An address with no number but its PIN code is still a full one.
- In alike addresses, an ordinal has "st", "nd", "rd" or "th" directly after its digits, so "3 rd"
  isn't one, and it's still one of the address's numbers. The three letters or digits after a number
  may be those of the PIN code, and a vowel sign is a letter. If an address has several PIN codes,
  it's enough that the other has one of them.
- Several spaces inside a link count as one.
- Neighbours from one list aren't asked about as a household unless they're linked or one has a
  family.
- A row is never split, so rows that share a guest share an envelope.
- A family's invitations cover every named guest in its household, but one person's extend to nobody
  else on the envelope.

### Wording an envelope
- Two wordings of a name are never mixed. Unless `--prefer` settles it, one is replaced unasked only
  by one that has all of its words, and "and wife" or "+1" by whatever else that guest is called.
- If one row has all of an envelope's names and its family, they're printed in that row's order,
  unless another row is preferred. Otherwise the names come in the order in which they first appear,
  and then each family phrase once. But "and wife", "& Mrs." and "son Ravi" come right after the
  guest whom they follow in their own row, and the Anil of "Anil & Sita Rao" is printed as "Anil
  Rao" unless the next name is a Rao too.
- A word that introduces guests, such as "sons", is left out if the row's names aren't all printed
  together from that row, unless it's a preferred row.
- Where an envelope is put together from several rows, "and 2 kids" twice in a row is printed as
  "and 4 kids". If two bare numbers would be side by side, all of the envelope's are added up, and
  printed after its names, unless a row has just that wording.
- A preferred row's "and wife" or "+1" only gives way to her name if the families chose it, or if
  another row's "and mother" or the like has to follow it. Its "+3" only goes down if guests are
  added to its own envelope. Whomever it leaves out is worded as a draft would have it, unasked.
- If a preferred row can't be printed word for word, its guests come first, in its order and with
  its joining words, and the family comes last. But relatives still follow their own guest, and
  another row whose names are all printed stays in one piece. "Mr. & Mrs. Anil Rao" is written out
  as two names if an answer replaces any name in its row.

### Answers and the headcount
- Rewording a row or its address asks its questions afresh. An answer that fits no question is
  pointed out and ignored, unless `--prefer` refuses it.
- Guests from a household's other rows count toward its family's size, unless that's a number with a
  word. A household with such numbers in several rows is asked once, and the answer has to leave
  room for each row's number.
- An answer about a family of unknown size counts only those who aren't named, and may be outside
  the assumed range. If two households whose sizes were answered are joined, the larger stands.
- The headcount is of invitations, and not of who will come. While other questions may yet give two
  rows a guest in common, it allows for their namesakes, even with `--trust-addresses`. With many
  questions open, it can be wider than it need be. If they could join rows that have over 100 names,
  its low end takes any two of those for one guest, unless a row has both.
