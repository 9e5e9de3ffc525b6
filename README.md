# envelopes

Merges two families' wedding lists. It prints the wording and insert cards for each envelope, how
many cards to print, a headcount range, and the questions that the families have to settle first.

    stet build                 # writes tmp/main
    cd example
    ../tmp/main wedding.txt bride.csv groom.csv

That prints [example/draft.txt](example/draft.txt). It exits with 0 if the envelopes are ready to
print, 1 if questions are open, 2 for bad input and 3 if the output was lost. It writes no files.

## The lists
Each is a UTF-8 CSV file with a row for each invitation. It may also have columns whose names start
with "note" or "phone", which are ignored.

    guests,address,ceremonies
    Shri Rajesh Sharma & Smt. Sunita Sharma and family,"12 MG Road, Pune","Sangeet, Wedding"

| `guests` | Is read as |
|-|-|
| `Dr. (Mrs.) Sita Rao, I.A.S.`, `Anil Rao, Jr.` | one guest. Letters after a comma have to be a built-in or supplied `suffix`, `Jr.` or `Sr.` |
| `Anil, Sita & Ravi Rao` | three guests, all Raos. A comma separates people, so don't write `Rao, Anil` |
| `Mr. & Mrs. Anil Rao`, `Anil Rao and wife`, `Anil Rao +1` | two guests, of whom the other list may name the second |
| `Anil Rao and family`, `Anil Rao sah parivar`, `Anil Rao & kids` | one guest, and a family of unknown size |
| `Anil Rao +3`, `Anil Rao and 3 kids` | one guest, and a family of three |
| `Anil Rao with sons Ravi and Raj` | three guests. Directly before names, a word for several people only introduces them |
| `The Rao family`, `Family of Late Shri Anil Rao` | a family with nobody named |

Names in brackets after a word for several people, as in `Anil Rao and family (Ravi, Raj)`, are
refused, since nobody can tell if they're the whole family. Write `Anil Rao with Ravi and Raj` if
they are, and `Anil Rao, Ravi, Raj and family` if not. A town in those brackets is refused too.

`ceremonies` has names from the wedding file, with commas between them, or `all`.

## The wedding file
Each line is a label, a colon and some words with commas between them, as in
[example/wedding.txt](example/wedding.txt). Only `ceremony` is needed. The usual honorifics and
phrases are [built in](src/common_words.txt), and the file adds to them.

| Label | What it gives |
|-|-|
| `ceremony` | one ceremony: the name to print, and then its other names |
| `spelling` | spellings that mean the same, in a name or an address |
| `man`, `woman`, `child`, `honorific` | honorifics that come before a name. `honorific` is for those that anyone may have |
| `suffix` | honorifics that come after a name. They're the same with or without dots |
| `surname` | surnames of more than one word |
| `family`, `companion` | words for several people who aren't named, and for one |
| `family size` | how many a family of unknown size adds: `1-4` unless you change it |

## The questions
Two entries are taken for one person if they have the same full name and the same full address,
apart from case, punctuation and the supplied spellings. Anything less is at most a question. Until
it's answered, the people stay apart and their envelopes are marked as on hold.

    ../tmp/main wedding.txt bride.csv groom.csv --csv questions > ../tmp/questions.csv

The families fill in that sheet's `answer` column. Pass it back with `--answers`, and keep the lists
in the same order. An answer can raise a new question, so give `--answers` once for each round's
sheet. `--csv envelopes` prints a sheet for a mail merge.

    ../tmp/main wedding.txt bride.csv groom.csv --answers answers.csv
    ../tmp/main wedding.txt bride.csv groom.csv --answers answers.csv --csv envelopes

If a household has `and 2 kids` in one row, and guests whom only other rows name, the families are
asked how many of the two come unnamed, and its envelopes wait. The answer is one number that keeps
the headcount within its range. The full number prints the phrase as written, a smaller one prints
as `+1` and so on, and 0 prints nothing. A bare `+2` goes down by one for each such guest, unasked.

## What's proved, and what's tested
Proved, for any rows that have been read:
- Each person in a row is put on exactly one envelope, once, and keeps all of that row's ceremonies.
- The automatic matching only takes two entries for one person if they have the same name, of at
  least two words, and the same full address.
- The number of cards for a ceremony is the number of envelopes on which someone is invited to it.

Only tested:
- Reading names, honorifics and addresses from the lists. An honorific or a two-word surname that's
  neither built in nor supplied is read as part of a full name. That everyone whom a row names is
  found, and that dots in an honorific make no difference, are tried on generated rows.
- That real matches are found, which questions are asked, and that answers are followed.
- The printed wording, with its honorifics, and the cards that are listed under it. These are
  compared with a plain model on generated lists. A generated row by itself has to be printed word
  for word.
- That nobody takes the place of one of "2 kids" unasked, on small households with every answer.
- That the headcount only narrows as questions are settled, on generated lists with random answers.

Two lists of 20,000 rows take about a second.
