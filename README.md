# envelopes

This command is for a printer of Indian wedding invitations, who gets a guest list from each of the
two families. The lists overlap: one may have a couple "and family", while the other has their grown
son at the same address. It merges them into envelopes, and gives the wording and the insert cards
for each, how many cards to print, and a range for the headcount. Where it can't tell who is who, it
writes a question for the families.

## From two lists to the envelopes
These steps use the files in [example/](example). First build the program, which writes `tmp/main`.

    stet build
    cd example

### 1. Prepare three files
Each family's list is a CSV file with a row for each invitation. This is the start of `bride.csv`.

    guests,address,ceremonies
    Shri Rajesh Sharma & Smt. Sunita Sharma and family,"12 MG Road, Pune","Sangeet, Wedding"

The wedding file names the ceremonies, and any spellings and honorifics that you want to supply.
These are some of the lines in `wedding.txt`.

    ceremony: Wedding, Shaadi
    spelling: Lakshmi, Laxmi
    man: Thakur

### 2. Make a draft

    ../tmp/main wedding.txt bride.csv groom.csv

That prints [the envelopes, the quantities and the questions](example/draft.txt). Here Rohan may be
one of the Sharmas' family, so his envelope and theirs are on hold.

    DRAFT: 4 envelopes on hold, for 3 questions
    ...
    5. Mr. Rohan Sharma
       12 M.G. Rd, Pune
       Cards: Wedding, Reception
       From: groom.csv row 2
       On hold for: household-75e723ab9b

### 3. Send the families the questions

    ../tmp/main wedding.txt bride.csv groom.csv --csv questions > ../tmp/questions.csv

The sheet opens in a spreadsheet. Each row has a question, its choices, and an empty `answer` cell
for the families to fill in. The start of a question's id says what it's about.

| Id | What it asks | The answers |
|-|-|-|
| `person` | Are these two the same person? | `same` or `different` |
| `household` | Are these two rows one household? | `together` for one envelope, `own` for one family with separate envelopes, or `apart` |
| `name`, `family`, `address` | Which of these should be printed? | The number of a choice |
| `address` | Can a missing address be added? | Add it to the list, or answer `by-hand` |
| `size` | How many come who aren't named? | A number. For "and family" it may be a range such as `2 to 4`, and printing needn't wait for it |

### 4. Read their answers
Pass the sheet back with `--answers`. Only its `id` and `answer` columns are read, so the example's
`answers.csv` has just those.

    id,answer
    household-75e723ab9b,together
    name-e75bfe2531,1
    name-66283ff963,1

With those answers, Rohan joins his parents' envelope, and nothing is left on hold.

    ../tmp/main wedding.txt bride.csv groom.csv --answers answers.csv

The report now says so, and its table has the number of cards to print for each ceremony.

    READY TO PRINT
    ...
    CEREMONY      INSERT CARDS  HEADCOUNT
    Mehndi                   2     3 to 6
    Sangeet                  2    5 to 11
    Wedding                  4    9 to 15

An answer can raise a new question. If so, make another sheet with the answers so far, and give
`--answers` once for each round's sheet. Always name the two lists in the same order.

### 5. Print the envelopes

    ../tmp/main wedding.txt bride.csv groom.csv --answers answers.csv --csv envelopes

That prints a sheet for a mail merge. Read it through before you print, since the program has some
[known mistakes](#known-mistakes).

    number,wording,address,cards,on hold for
    ...
    3,Mr. & Mrs. Vikram Agarwal,"B-7 Civil Lines, Jaipur","Wedding, Reception (only for Mr. Vikram Agarwal)",

The program writes no files. It exits with 0 if the envelopes are ready to print, 1 if questions are
open, 2 for bad input and 3 if the output was lost.

## What's proved, and what's tested
The proofs start from the rows as the program read them, and end at the plan that it prints
([src/plan.stet](src/plan.stet)). The reading is only tested, so a misread row can break any rule
below. That covers whom a row names, what counts as a full name, who is a woman or a child, and
which addresses are full, are the same or have a house number. The [known mistakes](#known-mistakes)
are listed at the end.

These are proved for any rows, links, answers and options that aren't refused:
- Each row is on exactly one envelope, and each person in it is one guest on that envelope.
- Every guest is printed as one of their rows has them, and never only as a part of another's name,
  like "Ravi" in "Ravindra". That may be just "wife" or "+1", even if another row has her name.
  Where a row's wording is copied whole, it's only tested that this includes each of its names.
  A "+1" may be counted in a larger number instead, and it's only tested that the number is right.
- A guest has a card for each ceremony that one of their rows, or their household's family, is
  invited to. If a card isn't for every guest on the envelope, it has a note of whom it's for.
- An envelope has one card for a ceremony if a guest or a family on it is invited, and otherwise
  none. The cards under the envelopes add up to the quantities to print.
- Two entries are only taken for one person if the families answered `same`, or if they have the
  same full name and the same full address with a house number, or through a chain of these.
  Someone who isn't named, such as "and wife", goes by the name before them in their row. So it
  isn't proved that she's kept apart from her husband, or from someone else's wife.
- Unless the families say so, someone with a woman's honorific is only merged with a woman, and
  someone with a child's only with a child.
- Rows only share an envelope through a shared guest or the answer `together`, and a household
  through those or `own`. So an alike address or a link never joins anything by itself.
- With `--prefer`, no numbered answer to a `name`, `family` or `address` question is left unused.
  That a used one is printed is only tested.

These are proved for one step of the work ([src/doubts.stet](src/doubts.stet),
[src/choosing.stet](src/choosing.stet), [src/cards.stet](src/cards.stet)), and only tested from
there to what's printed:
- Every two rows with one link are compared, to see what needs asking.
- So are the people of every two rows in a group. That the groups are the rows which share a guest
  is only tested.
- `--trust-addresses` never drops or puts off a question about two people in linked rows, or in rows
  that were found to be at the same or alike addresses. Telling whether they may be one person is
  only tested.
- `--prefer` applies to an envelope just when it has rows of both lists, and only one from the
  preferred list. Nothing is then asked about its names or its family.
- If that row's address is full, it isn't asked about either, and the envelope goes there. That it
  goes there is only proved while no `address` question has been answered, about any envelope.
- A card's note lists just the guests who are invited. It may not tell two of them apart, as when
  an envelope has two who are "the wife".

Every run checks the answers that it uses, and refuses those that contradict each other or the
lists.

These are only tested:
- Reading names, honorifics and addresses from the lists. An honorific, a two-word surname or a word
  such as "neighbour" that's neither built in nor supplied can be read as part of a full name.
  Generated rows try that everyone who is named is found, that nobody else is counted, that dots in
  an honorific make no difference, and that no description makes a surname pass for a full name.
  They also try that no remark takes away a guest, that nobody gets another's surname, and that
  line breaks are read as described.
- That real matches are found, which questions are asked, and which address is printed.
- Which addresses are alike. The pairs are compared with those that a plain model finds.
- That alike addresses and links change nothing once their questions are answered `different` or
  `apart`, and that `--trust-addresses` overrides no answer and hides no question about such rows.
  Generated lists are planned with and without each.
- That `--prefer` prints the row word for word, overrides no answer, and changes neither the other
  envelopes and questions, nor which rows share an envelope, the quantities or the headcount.
  Generated lists are planned with and without it, after each answer.
- That answers are followed, that just the impossible ones are refused, and that the headcount is
  right once no question is open. These are compared with a plain model
  ([src/rules/model.tests](src/rules/model.tests)) on generated lists of up to six rows, answered in
  any order. There, answering an open question also mustn't widen the headcount, or change an
  envelope that isn't on hold.
- The rest of the wording: which of a guest's texts is chosen, that it's there only once, and how
  the family is spoken of. A generated row by itself has to be printed word for word, and joined
  with another row it has to keep every name and honorific, with each relative after their own
  guest. Rows whose names are parts of each other have to keep every word, as often as they have it.
- That nobody takes the place of one of "2 kids" unasked, on small households with every answer.
- That the report and the sheet of envelopes say what the plan does, by reading them back.

## Writing the lists
Each list is a UTF-8 CSV file with a row for each invitation. It may also have a column
[`link`](#links), and columns whose names start with "note" or "phone", which are ignored. The
`ceremonies` cell has names from the wedding file, with commas between them, or `all`.

| `guests` | Is read as |
|-|-|
| `Dr. (Mrs.) Sita Rao, I.A.S.`, `Anil Rao, Jr.`, `Anil Rao, Advocate` | one guest. What follows a comma has to be a built-in or supplied `suffix`, `Jr.` or `Sr.`. Other initials are refused, and another word is a second guest |
| `Smt. Sita Rao, w/o Late Shri Anil Rao` | one guest, as with `s/o`, `c/o` and `son of`, but not if a couple or a family follows |
| `Anil, Sita & Ravi Rao` | three guests, all Raos. A comma separates people, so don't write `Rao, Anil` |
| `Mr. & Mrs. Anil Rao`, `Anil Rao and wife`, `Anil Rao +1` | two guests, of whom the other list may name the second |
| `Anil Rao and his wife Sita` | two guests. With a comma after `wife`, it's refused |
| `Anil Rao and family`, `Raj sah parivar`, `Anil Rao & kids` | one guest, and a family of unknown size |
| `Anil Rao +3`, `Anil Rao and 3 kids`, `Anil Rao plus three` | one guest, and a family of three. Numbers up to ten can be words, except before an unknown plural, as in `two aunts` |
| `Anil Rao with sons Ravi and Raj` | three guests. Directly before names, a word for several people only introduces them |
| `Priya Shah (sister's friend)`, `Om Das - son's class teacher` | one guest. `(with sister's family)` adds a family |
| `The Rao family`, `Sharma parivar`, `Family of Late Shri Anil Rao` | a family with nobody named, except in `Family of` a couple |

### One guest or two
Two people need `&`, a comma or a word such as `and` between them. `Anil Rao / Sita Rao`,
`Mr. Anil Mrs. Sita Rao` and `Anil Rao (wife Sita)` are refused. But where no slash or title shows a
second person, as in `Anil Rao (Sita)`, it's read as one name.

An unknown word after a comma or an `and` is a guest, so `Anil Rao, Architect`, `Anil Rao and co.`
and `Anil Rao, Advocate High Court` each count two. Supply `Architect` as a `suffix`, and move
longer descriptions to a column of notes.

A lone name takes the surname of the name after it, as in `Anil & Sita Rao`, with two exceptions:
- Kumari, Kaur, Devi, Begum and Bai are never lent, in Latin letters, in Devanagari or in a supplied
  spelling. Any other last word is, such as `Rani`. `Mr. & Mrs.` still share the whole of one name.
- A name that `&` or `and` joins to a full name before it takes none, like the Sita of
  `Anil Rao & Sita, Om Shah`. She's still a Shah after a comma or `with`, or after a name that isn't
  full, such as `A. Rao` or `Mr. Rao`.

A line break in `guests` is a space beside `&`, `+` or a joining word such as `and` or `with`, and
after an honorific that comes before a name, such as `Mrs.`. Anywhere else it's a comma, as it is in
an address. So a break inside a name makes two guests, and one before `sah parivar` or
`(with family)` prints a comma. A line that ends in `Meena Kumari`, `Rao ji` or `wife` doesn't run
on, but one that's only honorifics does, even `Mr. Pandit`. A comma that's typed before a break
stays.

### Words for several people
One word is a guest before `sah parivar`, `saparivar` or `sahkutumb`, in their built-in spellings,
even if it's a surname. Before `parivar`, `family` or a supplied phrase it isn't, so `Sita parivar`
names nobody.

Names in brackets after a word for several people, as in `Anil Rao and family (Ravi, Raj)`, are
refused, since nobody can tell if they're the whole family. Write `Anil Rao with Ravi and Raj` if
they are, and `Anil Rao, Ravi, Raj and family` if not. A town in those brackets is refused too.

A comma and a name after a word for several people are refused in the same way, as in
`with sons, Ravi and Raj` and `The Rao family, Pune`. Leave out the comma if the names only say who
those people are, or write `&` if they're more guests. A name with a man's or a woman's honorific,
or after a word such as `cousin`, is taken for one more guest, so `with sons, Mr. Ravi and Mr. Raj`
still counts other sons too. `Dr.` and `Master` aren't enough.

After a guest, `family`, `parivar` or a phrase that means "with family" is refused directly before
an unknown word or a word for one person, even across a dash or a colon. That's
`Anil Rao (family friend)`, `Anil Rao and family Jaipur` and `Anil Rao sah parivar Ravi`. Put `&`
before a guest, or move the remark to a column of notes. `Sharma family Pune` and
`and family from Pune` are read as families. The rule knows only the built-in spellings, and no
other word for several people. So `Anil Rao and family members Pune` and `Anil Rao and kids Pune`
each count two, and `Anil Rao (family friends)` adds a family.

### Remarks
A remark in brackets never takes away the guest before it. Nor does one after a dash, apart from a
description before names, as in `his neighbour priya - children Ravi`. But:
- It needs its apostrophe. `(sisters friend)` adds a family, as `(friends from Pune)` and
  `(sister's friends)` do.
- A comma or an `and` in it starts another guest, so `(sister's friend, Pune)` counts two. So does
  `Anil Rao, IAS (teacher)`, where the remark doesn't say whose.
- A name in it isn't counted, so `Anil Rao (brother's wife Sita)` is one guest.

## The wedding file
Each line is a label, a colon and some words with commas between them, as in
[example/wedding.txt](example/wedding.txt). Only `ceremony` is needed. The usual honorifics and
phrases are [built in](src/common_words.txt), and the file adds to them.

| Label | What it gives |
|-|-|
| `ceremony` | one ceremony: the name to print, and then its other names |
| `spelling` | spellings that mean the same, in a name or an address |
| `man`, `woman`, `child`, `honorific` | honorifics that come before a name. `honorific` is for those that anyone may have |
| `suffix` | honorifics that come after a name. They're the same with or without dots |
| `surname` | surnames of more than one word |
| `family`, `companion` | words for several people who aren't named, and for one |
| `family size` | how many a family of unknown size adds: `1-4` unless you change it |

## Who is who
Two entries are taken for one person if they have the same full name and the same full address,
apart from case, punctuation and the supplied spellings. Anything less is at most a question. Until
it's answered, the people stay apart and their envelopes are marked as on hold.

Once two rows share a guest, their other guests are asked about as a neighbour's are, even if the
rows are in one list, or are only joined through others. That finds the same or a similar name, and
anyone whom a `wife` or a `+1` could be. It misses a wife who goes by her husband's name.

Two kinds of namesake at one address are asked about, and not merged:
- Those of whom one has a woman's or a child's honorific, if nothing shows whether the other is a
  man, a woman or a child. That's `Anil Rao` or `Dr. Anil Rao` with `Mrs. Anil Rao`, and `Sita Rao`
  with `Mrs. Sita Rao` too. Only a `woman` or `child` honorific before the name counts, and not a
  suffix such as `Aunty`. A father and son are still merged if they're `Anil Rao` and
  `Mr. Anil Rao`, so add `Jr.` to one.
- Those whose address has no digit outside a PIN code, which is written as `411038` or
  `411 038`. Any other digit passes for a house number, so namesakes are still merged at
  `Sector 17, Chandigarh`, `Andheri West, Mumbai 58` and `Kothrud, Pune 411-038`.

## Addresses and households
Rows that may be one household keep their own envelopes until the families answer otherwise.

An address isn't full if it has fewer than three words, or if it has no digit and says `by hand` or
`to follow`. Other notes, such as `will collect in person`, pass for an address, so the rows that
have one are asked about as a household, two at a time.

### Alike addresses
Rows are asked about, for the same or a similar name and as a household, if their addresses are the
same, if one continues the other, or if they're alike. An address's numbers are its runs of digits,
apart from its PIN code, and two full addresses are alike if all of these hold:
- One has all of the other's numbers, as often, in any order.
- Some number is followed in both by the same three letters or digits, after the supplied spellings,
  ignoring case, spaces and punctuation. An ordinal such as `3rd` can't be that number.
- They don't have different PIN codes.

So `12 MG Road, Kothrud, Pune` is alike to `H.No. 12, M.G. Rd, Pune`. `7 Park Street` is alike to
both `Flat 3, 7 Park Street` and `Flat 4, 7 Park Street`, but those two aren't alike. Even namesakes
at alike addresses aren't merged unasked. If joined rows give different addresses, the families
choose one unless a list is [preferred](#preferring-one-list). An envelope of its own keeps its own.

This misses one house where:
- It has no number, or only an ordinal, as in `1st Floor, Shanti Niwas, Udupi`.
- Other words follow the number. `12 MG Road` isn't alike to `12, Shanti Niwas, MG Road`,
  `12A MG Road` or `MG Road 12`, nor to `12 Mahatma Gandhi Road` unless that spelling is supplied.
- Each has a number that the other lacks, as with `Flat 3, 7 Park Street` and
  `7 Park Street, Kolkata 16`.
- A number or a PIN code is mistyped, or is written another way, as `07` or `Seven`.

It also asks about some that are plainly two houses. `12 MG Road, Pune` is alike to
`12 MG Road, Bengaluru` unless both have PIN codes, and a bare `Sector 17, Chandigarh` is alike to
every house there.

### Links
No rule finds a son who lives in another town. Add a column `link` to either list, or to both, and
type the same text on the rows that belong together. Case and surrounding spaces don't count, and a
blank is no link.

    guests,address,ceremonies,link
    Mr. & Mrs. Anil Rao and family,"12 MG Road, Pune",all,rao
    Mr. Rohan Rao,"88 Hill Road, Bengaluru",Wedding,rao

Every two rows with one link are asked about as if their addresses were alike, even with no address
at all. They're asked about as a household even if they're in one list and neither has a family. A
link joins nothing by itself, is never printed, and doesn't undo the answers that you have. But keep
it once its questions are answered, or those answers may no longer be used.

A row has one link. If a link is on only one row of the two lists, or on more than ten, the lists
are refused. A slip that turns one link into another may not be noticed.

## Families and their sizes
A household has one family, so one list's `and parents` and the other's `and kids` are taken for the
same people. The larger is counted, though only for the ceremonies in its own row, and the families
choose which phrase to print. To invite both, write both in one row, as in
`Anil Rao with 2 parents and 2 kids`, and choose that row's phrase if you're asked. Without the
numbers, they're counted together as one family of unknown size.

If a household has `and 2 kids` in one row, and guests whom only other rows name, the families are
asked how many of the two come unnamed, and its envelopes wait. The answer is one number that keeps
the headcount within its range. The full number prints the phrase as written, a smaller one prints
as `+1` and so on, and 0 prints nothing. A bare `+2` goes down by one for each such guest, unasked.
Bare numbers that would be side by side are added up, so `Amit Shah +1` and one unnamed kid print as
`Amit Shah +2`. One with a word isn't, so `+1 guest +1` can be printed.

## Asking fewer questions
Two options settle some of the questions for you.

### Trusting the addresses
The same name in both lists is asked about, wherever the two live, unless it's misread as one word.
With `--trust-addresses`, they're two guests, unasked, if both rows have a full address with a house
number, and the rows are neither linked nor at addresses that are the same, continued or alike.
Nothing is held for them, and the headcount has both. It works with `--answers` and both sheets, so
give it on every run. But:
- Rows that have two named guests' names in common are still asked about. The `Mrs.` of
  `Mr. & Mrs. Amit Shah` is no second name.
- An answer that was already given about such namesakes stands, unless a row that's added later
  changes the question.
- Once two rows are known to share a guest, their other guests are asked about as usual.

So with this option, a man who is listed at his home and at his office gets two envelopes, and is
counted twice. So does one who has moved, or whose house is written in ways that aren't alike. Link
his rows to be asked about him.

### Preferring one list
If one family says "just write it our way", give `--prefer first` or `--prefer second` for their
list, on every run. It works with `--answers`, `--trust-addresses` and both sheets.

    ../tmp/main wedding.txt bride.csv groom.csv --prefer first

It applies to each envelope that's made from rows of both lists, of which just one is from the
preferred list. No `name` or `family` question is asked about such an envelope, or holds it up.
- It has that row's wording, word for word, even if the other list has a `Dr.` that the row lacks,
  or the name of its `and wife`. A card's note calls a guest what the envelope does.
- It goes to that row's address, unasked, even if another row's is longer. If that isn't a full
  address, the address is chosen as usual.
- An answer that was already given about a name, the family or the address stands, and the rest
  still follows the row. So does an answer about how many of its `2 kids` come unnamed.
- Nobody is left off. If the other list has a guest or a family whom the row leaves out, they're
  added in that list's words. So the preferred `Shri Anil Rao` and the other list's
  `Mr. Anil Rao & Mrs. Sita Rao and family` make `Shri Anil Rao & Mrs. Sita Rao and family`.

If both rows speak of a family, only the preferred phrase is printed, though the larger family is
still counted. So `and 2 kids` can take the place of the other list's `and parents`, unasked.

Another answer or an edited row can change what a `name`, `family` or `address` question offers, and
then the answer that it had fits no question. With `--prefer`, such a numbered answer is refused, so
that the row can't override it. Remove it, and settle that envelope without the option. This goes
for any envelope, even one that follows no row or is gone, since an id doesn't say which it was
about. Other unused answers, including `by-hand`, are only pointed out.

Other envelopes are as usual, including one with two rows from the preferred list, and so are the
questions about people, households and sizes. The option never changes which rows share an envelope,
the card quantities or the headcount.

## Large lists
Two lists of 20,000 rows take about a second, even as 40,000 different houses in one sector. Each
pair of namesakes or of alike addresses adds to that, even if it isn't asked about. With only 500
names among those rows, there are 800,000 pairs, which take some three seconds and a gigabyte.

A place with no house numbers gets too many questions to answer. Two lists of 150 "and family" rows
at `Village Rampur, Dist. Sitapur 261001` raise 44,850 of them, and hold every envelope.

## Known mistakes
In most of these cases the program says that it's ready, and gives no warning.

### In reading a row
- A second person or a family after `s/o`, `son of` or `c/o` is invited. So
  `Ravi Rao, son of Shri Anil Rao and Smt. Sita Rao` counts two, and `Ravi Rao, c/o Sharma family`
  adds a family. Name one person there, or put the `c/o` in the address.
- A number in words before an unknown plural is one person, so `Anil Rao and two aunts` counts two.
  Write `+2`, or supply `aunts` as a `family` word.
- `Family of` or `Parents of` a couple is cut in two, and one of them becomes a guest, as in
  `Family of Late Mr. & Mrs. Anil Rao`. `Mr. Anil Rao's parents` adds a guest too. Write
  `Parents of Anil Rao`, with one name.
- `w/o` isn't read as "without", so `Mr. & Mrs. Anil Rao (w/o children)` invites the children. Move
  it to a column of notes.
- A name that's spelled like an honorific is taken for one. `Mr. MS Rao`, `Smt. Sree Lakshmi Nair`
  and `Mr. Pandit` are refused, `Mr. & Mrs. MS Rao` can lose its initials, and the Selvi of
  `Selvi & Murugan Pillai` can be printed as `Selvi Murugan Pillai`. Put dots in initials, supply
  `Sree` as an `honorific`, and give each person a whole name.
- Other unknown wording gives an exact but wrong headcount. `Anil Rao & Fam` and
  `Anil Rao plus twelve` count two. `The Sharmas`, `Anil Rao (couple)`, `Anil Rao - Sita Rao`,
  `Shri Anil Rao sapatnik` and `Shri Anil Rao-saparivar` count one. Reword them as in
  [the table](#writing-the-lists).
- Any number after a comma is that many guests, so `Anil Rao, 45` counts 46. Keep ages and PIN codes
  out of that cell.
- `Lt. Shri Anil Rao` is invited as a lieutenant. If he has died, write
  `Family of Late Shri Anil Rao`.

### In telling who is who
- `Mr. Anil Rao with brother and his wife` and `Mr. Anil Rao and wife` are taken to have one wife
  between them, unasked. Name the brother to be asked. The same goes for `daughter and her husband`.
- A wife who goes by her husband's name can be counted twice. Nobody asks whether the `Mrs. Rao` of
  `Mr. Anil Rao & Mrs. Rao` is the other list's `wife Sita`, so write `Mr. & Mrs. Anil Rao`. Even
  then, a `Mrs. Anil Rao` in another town is only asked about as his wife if the rows are linked.
- `Dr. MS Rao` and `Mr. Suresh Babu` are read as one word and honorifics, so they aren't asked about
  at two addresses. Nor is `Ravi Rao`, beside `Mr. Ravi & Mrs. Priya Rao` or
  `Anil Rao with sons Ravi and Raj` in another town. Link such rows.
- Two `Thakur Singh` at one house are merged unasked, unless you supply `Thakur` as an honorific.
  `Kumari Sita Rao` and `Smt. Sita Rao` are merged too. Only a `name` question shows that, and
  `--prefer` takes it away.

### In using the answers
An edit can lose an answer, or give it to another guest, even if its own rows aren't reworded. Once
there are answers, don't sort the lists, and look into each answer that's reported as unused.
- If you add another row for a guest, his `same` may be lost. With `--trust-addresses` he isn't
  asked about again, and gets two envelopes.
- If you add `spelling: Road, Rd`, namesakes at `12 MG Road` and `12 MG Rd` are merged, even though
  they were answered `different`.
- If two rows of a list both say `Mr. Shah` at one address, swapping them swaps their answers, with
  no warning.

### In the envelopes and the headcount
- Half of a pair of brackets can be printed. `Anil Rao (with wife and 2 kids)` and
  `Anil Rao & Sita Rao` make `Anil Rao & Sita Rao and 2 kids)`. Leave the brackets out.
- A husband's letters can be printed on his wife. If `Shri Anil Rao` is chosen for the husband in
  `Mr. & Mrs. Anil Rao, IAS`, she becomes `Mrs. Anil Rao, IAS`. Word him alike in both lists.
- A ceremony's headcount can be less than its cards invite. If `Anil Rao and 2 kids` has the Sangeet
  and the other list's `Anil Rao and 5 kids` is printed, the card invites six and three are counted.
  Give both rows the same number.
- The size of `Anil Rao and 2 kids and family` can be answered `0`, which prints the kids and counts
  one guest. Include the kids in the answer.
- A card "only for Mr. Anil Rao & the wife" doesn't say whose wife, even if the envelope has two.
  Name her in the list.
- `--prefer` can print fewer people than it counts, as with a preferred `+2` and the other list's
  `+5`. It also adds a son's name to a preferred `and family` that already covers him.

### In the addresses
- A note such as `same as above` or `T.B.D.` is printed as the address. A note can also replace a
  real address, as `12 MG Road, Pune (old address, do not post)` replaces `12 MG Road, Pune`. Keep
  notes in their own column.
- Of two short addresses, only the longer is offered, so `by hand, through Sita` hides
  `Rampur, Sitapur`. Write the address in full.
- `--prefer` can choose an address that the post can't use, such as `will collect in person` or
  `Flat 3, Tower B`, over a whole one. Mend the preferred row.
- The sheet of envelopes puts an apostrophe before an address that starts with `+`, `-` or `@`, so
  that a spreadsheet won't run it. A mail merge may print that, so start the address with a word.
