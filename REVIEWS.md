# Reviews
Bugs 1, 2, 6, 8 and 9 have been fixed since these reviews. The others are still open.

## 2027-01-09, of commit 5fe598f
I read the code and its claims, and ran the built program on:
- About 280 cases written by hand: couples, relatives, remarks in brackets, numbers in words, Hindi,
  line breaks, repeated rows and broken CSV files, and the gaps that README.md and NOTES.md name.
- About 15,000 random pairs of small lists, answered one question at a time, with and without
  `--prefer` and `--trust-addresses`. No answer widened the headcount or changed an envelope that
  wasn't on hold, `--prefer` never changed the headcount or which rows share an envelope, and
  nothing panicked.
- Two lists of 20,000 rows with 500 names. They took 4.3 seconds and a gigabyte, as README.md says.

Below, the wedding file has the ceremonies Sangeet, Wedding and Reception and nothing else. A row is
at `12 MG Road, Pune` and invited to the Wedding, unless it says otherwise. "Ready" means that the
program printed READY TO PRINT and exited with 0.

### Bugs, worst first

**1. A remark such as "(sister's friend)" or "(family friend)" loses a guest, or invents one.**
Each of these rows names one person, who should be one guest, on exactly one envelope (SPEC.md,
rule 1 of NOTES.md). README.md says that `Anil Rao (Sita)` is read as one name, and
`Anil Rao (father's friend)` is indeed counted as 1. Refusing these rows would be safe too.

| First list | Second list | What the program did |
|-|-|-|
| `Priya Shah (sister's friend)` | `Priya Shah`, at `7 Park Street, Kolkata` | Ready, with two envelopes. It doesn't ask whether they're one person, as it does for namesakes |
| `Priya Shah (sister's friend)` | `Priya Shah` | Asks only about the household. After `together`, ready with `Priya Shah & Priya Shah (sister's friend)` |
| `Mr. Om Shah and family` | `Priya Shah (sister's friend)` | After `together`, with `--prefer first`, ready with `Mr. Om Shah and family`. Priya is on no envelope |
| `Anil Rao (family friend)` | | Ready, with a headcount of 1 to 4. With `Mr.` before it, 2 to 5 |
| `Dr. Anil Rao (family doctor)` | | Ready, with a headcount of 2 |
| `Dr. Anil Rao (family doctor)` | `Shri Anil Rao` | After the name is answered `2`, ready with `Shri Anil Rao & doctor` |
| `Priya Shah (son's class teacher)` | `Om Das (son's class teacher)` | Ready, unasked, with one envelope for three: `Priya Shah (son's class teacher), Om Das` |

**2. `--prefer` prints the very choice that the families turned down.** The ticket says that an
answer "stands, and isn't reported as unused", and that the option "never overrides an answer"
(rule 15). In each case, both answers are to questions on one sheet, made without `--prefer`, and
the lists don't change. With those answers and `--prefer first`, the program is ready, and only says
on standard error that the second answer "wasn't used". Without the option, it holds the envelope
and asks again.
- First list `Anil Rao and 2 kids`, second `Anil Rao & Ravi Rao and family`. Answer the size `1`,
  and the family `2`, which is "and family". It should print `Anil Rao & Ravi Rao and family`. It
  printed `Anil Rao & Ravi Rao +1`.
- First list `Shri Anil Rao`. Second list `Mr. Anil Rao`, and `Mr. Anil Rao & Mrs. Sita Rao` at
  `H.No. 12, MG Road, Pune`. Answer the person `same`, and the name `2`, which is "Mr. Anil Rao". It
  should print `Mr. Anil Rao & Mrs. Sita Rao`. It printed `Shri Anil Rao & Mrs. Sita Rao`.
- First list `Anil Rao` at `7 Park Street, Kolkata`. Second list `Anil Rao`, and `Anil Rao` at
  `4 Hill Road, Mumbai`. Answer `same` about the one in Pune. On the next sheet, answer `same` about
  the one in Mumbai, and the address `2`, which is Pune. It should go to Pune. It went to Kolkata.

**3. A man's wife is merged with his brother's wife, unasked.** First list
`Mr. Anil Rao with brother and his wife`, second `Mr. Anil Rao and wife`, for the Sangeet. That's
four people, or at least a question, since two who aren't named are only matched unasked if their
hosts are (NOTES.md). It was ready with a headcount of 3, and the envelope
`Mr. Anil Rao with brother and his wife` leaves Anil's own wife off. The same happens to the husband
with `Mrs. Sita Rao with daughter and her husband` and `Mrs. Sita Rao and husband`.

**4. Those after "son of", "s/o" or "c/o" are invited.** NOTES.md says that these "only describe
the guest before them", so each of these rows is one guest.
- `Ravi Rao, son of Shri Anil Rao and Smt. Sita Rao` is ready with a headcount of 2, and so is
  `Ravi Rao s/o Mr. & Mrs. Anil Rao`.
- Give the first of those the Sangeet, and put `Smt. Sita Rao` in the second list. It's ready,
  unasked, with her own envelope merged into his, and she's invited to the Sangeet.
- `Ravi Rao, c/o Sharma family` is ready with a headcount of 2 to 5.

**5. A number in words is counted as one person.** `Anil Rao and two aunts`, `and two adults` and
`and three drivers` are each ready with a headcount of exactly 2. They're 3, 3 and 4, and README.md
says that numbers up to ten can be words. `Anil Rao and 2 adults` is refused, which is safe.

**6. A line break in a `guests` cell puts a comma on the envelope.** A row by itself is to be
printed word for word (rule 7). With ⏎ for a line break in a quoted cell,
`Mr. Anil Rao &⏎Mrs. Sita Rao` is ready as `Mr. Anil Rao &, Mrs. Sita Rao`, and
`Mr. Anil Rao and⏎family` as `Mr. Anil Rao and, family`. A space would be right.

**7. Half of a pair of brackets is printed.** First list `Anil Rao (with wife and 2 kids)`, second
`Anil Rao & Sita Rao`, with the wife answered `same`. It's ready as
`Anil Rao & Sita Rao and 2 kids)`. It should have both brackets or neither.

### For the owner to decide
README.md or NOTES.md names most of these, and an owner could want them. But each could hurt a user.
All were ready with no warning, apart from the village.
- **`--prefer` can leave a named guest's name off every envelope.** A preferred `Anil Rao +1` with
  `Anil Rao & Dr. Sita Rao`, answered `same`, prints `Anil Rao +1`. That's the ticket's "word for
  word", but rule 1 says that everyone who is named is printed.
- **Elsewhere it isn't word for word.** A preferred `Anil Rao and family` with `Rohan Rao`, answered
  `together`, prints `Anil Rao & Rohan Rao and family`, though the client's wording already covers
  him. This is the open question in NOTES.md.
- **It can print fewer people than it counts.** A preferred `Anil Rao +2` with `Anil Rao +5` prints
  `+2` and counts 6. A preferred `and 2 kids` drops the other list's `and parents`.
- **It can prefer an address that the post can't use.** After `same`, `will collect in person`
  replaces `12 MG Road, Pune`, and `Flat 3, Tower B` replaces
  `Flat 3, Tower B, Hill Road, Pune 411038`.
- **Some namesakes are merged unasked,** such as two `Mr. Anil Rao` at `Sector 17, Chandigarh`, and
  two `Thakur Singh` at one house, unless `Thakur` is supplied as an honorific. `Kumari Sita Rao`
  and `Smt. Sita Rao` are one guest too, and `--prefer` takes away the only question that shows it.
- **One house may be missed.** `Ravi Rao` at `12, Shanti Niwas, MG Road, Pune` isn't asked about
  beside `Anil Rao and family`. With `--trust-addresses`, an `Anil Rao` at each gets two envelopes.
- **A card's note may not say who is meant.** `Mr. Anil Rao and wife, Mr. Sunil Rao and wife` can
  have a card "only for Mr. Anil Rao & the wife".
- **Unknown words give an exact but wrong headcount.** `Anil Rao, Architect`, `Anil Rao & Fam` and
  `Anil Rao plus twelve` each count 2. `The Sharmas`, `Anil Rao (couple)`, `Anil Rao - Sita Rao` and
  `Shri Anil Rao sapatnik` each count 1. `Lt. Shri Anil Rao` is invited, though it may mean "Late".
- **A village gets too many questions to answer.** Two lists of 150 different "and family" rows at
  `Village Rampur, Dist. Sitapur 261001` raise 44,850 questions, and hold every envelope.
- **`--csv envelopes` puts an apostrophe before an address that starts with `+`, `-` or `@`**, as in
  `'@ Hotel Taj, Room 4`. That stops a spreadsheet from running it, but a mail merge may print it.

## 2027-01-09, a second review, of commit b36f858
The code is as it was for the review above, so I looked elsewhere, and number the bugs on from its
seven. The wedding file, the usual row and "ready" are as they are there. I ran the built program on:
- About 230 cases written by hand: a guest in three rows, shared surnames, names that are also
  honorifics, families invited to different ceremonies, and lists or spellings that change between
  two rounds of answers.
- About 30 odd files: cut short, repeated, linked, piped, in UTF-16, with other line endings, and
  its own sheets given back to it, and a full disk for its output. I found no bug there.
- 200,000 random `guests` cells, and 8,000 pairs of small lists made from them, with random answers.
  I only looked for panics there, and saw none.
- Large input: a row of 300 names, 40,000 rows with no address, 20,000 guests who are in both lists,
  and 2,000 at one office. The office was the slowest, at 3 seconds.

### Bugs, worst first

**8. A guest is given someone else's surname, which is printed, and merges two people.** Every named
guest is to be on the envelope as a row has them (README.md), and two people are never to be taken
for one by a surname or an address (rule 3). Each of these was ready, with no question asked.

| First list | Second list | The right answer | What the program did |
|-|-|-|-|
| `Dr. Priya Kumari` | `Rahul & Priya Kumari` | He stays `Rahul` | `Dr. Priya Kumari & Rahul Kumari` |
| `Dr. Simran Kaur` | `Gurdeep & Simran Kaur` | He stays `Gurdeep` | `Dr. Simran Kaur & Gurdeep Kaur` |
| `Mr. Om Shah` | `Anil Rao & Sita, Om Shah` | Anil's partner stays `Sita` | `Mr. Om Shah, Anil Rao & Sita Shah` |
| `Anil Rao & Sita, Om Shah & Priya` | `Sita Shah`, for the Sangeet | Ask if they're one Sita | One guest, on `Anil Rao, Sita Shah, Om Shah & Priya` |

NOTES.md does have the Anil of "Anil & Sita Rao" printed as "Anil Rao". But no owner would post an
envelope that gives a man a woman's `Kumari`, or Anil's wife the surname of the next couple.

**9. A wife is printed and counted twice, when her husband is in three rows.** README.md says that
"once two rows are known to share a guest, their other guests are asked about as usual". She isn't
asked about, so the families can't put it right. Each envelope should be for two.
- First list `Anil Rao and wife`, and the same at `4 Hill Road, Mumbai`. Second list `Anil Rao`.
  Answer `same` about Anil, and the address `1`. It's ready as `Anil Rao and wife and wife`, with a
  headcount of 3. With `& Sita Rao` for `and wife`, it's `Anil Rao & Sita Rao, Sita Rao`.
- First list `Anil Rao`, and `A. Rao and wife`. Second list `Anil Rao & Sita Rao`, in Mumbai. Answer
  `same` about all three men, the name `2` and the address `1`. It's ready as
  `Anil Rao and wife & Sita Rao`, with a headcount of 3.

**10. So is a wife who goes by her husband's name.** Each should ask whether the two women are one,
and none does. The first two do ask if the first list is written as `Mr. & Mrs. Anil Rao`.
- `Mr. Anil Rao & Mrs. Rao` with `Mr. Anil Rao and wife Sita` is ready, unasked, as
  `Mr. Anil Rao, wife Sita & Mrs. Rao`, with a headcount of 3.
- `Mr. Anil Rao & Mrs. Anil Rao` with `Mr. Anil Rao & Mrs. Sita Rao`, once he's answered `same`, is
  ready as `Mr. Anil Rao & Mrs. Anil Rao, Mrs. Sita Rao`, with a headcount of 3.
- `Mr. & Mrs. Anil Rao` with `Mrs. Anil Rao` in Mumbai only asks whether she's *Mr.* Anil Rao. After
  `different`, it's ready with her on two envelopes.

**11. A ceremony's headcount is less than its cards invite.** First list `Anil Rao and 2 kids`, for
the Sangeet, and second `Anil Rao and 5 kids`. Answer the family `2`. It's ready as
`Anil Rao and 5 kids`, with a Sangeet card that has no note, so six are invited to the Sangeet. The
headcount should be 6, as "the largest is counted" (NOTES.md), or else the card should say whom it's
for. It was exactly 3. So it was with `Anil Rao +2` and an `Anil Rao and family` answered as 6 more,
where the card invites seven.

**12. A husband's degree or rank is printed on his wife.** Honorifics are to be preserved as
supplied (SPEC.md, rule 4). In each case she should be `Mrs. Anil Rao`.
- `Dr. & Mrs. Anil Rao, Ph.D.` with `Prof. Dr. Anil Rao, Ph.D.` is ready, unasked, as
  `Prof. Dr. Anil Rao, Ph.D. & Mrs. Anil Rao, Ph.D.`
- `Mr. & Mrs. Anil Rao, IAS` with `Shri Anil Rao`, and the name answered `2`, is ready as
  `Shri Anil Rao & Mrs. Anil Rao, IAS`, so only she is in the IAS.

**13. An answer is lost, or passes to another guest, when something else is edited.** The rows that
were asked about aren't reworded in any of these.
- First list `Anil Rao`, second `Anil Rao` in Mumbai. Answer `same`, and the address `1`. Then add
  `Anil Rao & Sita Rao`, in Mumbai, to the end of the first list, and run with `--trust-addresses`.
  The answer should stand (rule 13). It's ready with Anil on two envelopes, and only says on
  standard error that the answers weren't used. Without the option, it asks again.
- First list `Anil Rao`, second `Mr. Anil Rao` at `12 MG Rd, Pune`. Answer `different`, `together`
  and the address `1`, for a father and son. Then add `spelling: Road, Rd` to the wedding file. They
  should stay two, or the answer be refused (NOTES.md), as it is after `apart`. It's ready with one
  guest, `Mr. Anil Rao`, and again only says so on standard error.
- First list `Mr. Shah` for the Sangeet, and another `Mr. Shah`. Second list `Mr. Om Shah`, for the
  Reception. Answer that the two are `different`, that the first is the `same` as Om, and `apart`.
  Then swap the first list's rows, as sorting it would. Om should keep the Sangeet. It's ready, with
  no warning, and the other man has it. README.md's "keep the lists in the same order" may be meant
  to cover this one, but reads as being about the two files.

**14. A name that's spelled like an honorific is refused, dropped or added to.** NOTES.md says that
initials needn't have dots, and are "any two letters but Om". Each of these is an ordinary name.
- `Mr. MS Rao`, `Mr. KM Nair`, `Smt. Sree Lakshmi Nair` and `Mr. & Mrs. Sardar Singh` are refused,
  as having "two people's honorifics". `Mr. Pandit` is refused, as needing a name.
- `Mr. & Mrs. MS Rao` with `Mrs. Sita Rao`, answered `same` and the name `2`, is ready as
  `Mr. Rao & Mrs. Sita Rao`. He should keep his initials, as `Mr. AK Rao` does.
- `Dr. MS Rao` in both lists, in Pune and in Mumbai, is ready with two envelopes. It should ask, as
  it does about `Dr. M.S. Rao`. Nor does it ask about `Mr. Suresh Babu`.
- `Selvi & Murugan Pillai` with `Mr. Murugan Pillai` is ready, unasked, as
  `Selvi Murugan Pillai & Mr. Murugan Pillai`. Neither list calls her that.

**15. "Family of" a couple is cut in two, and one of them becomes a guest.** README.md reads
`Family of Late Shri Anil Rao` as a family with nobody named, and these should be read in the same
way, or refused. This is close to bug 4, but it also scrambles the envelope.
- `Family of Late Mr. & Mrs. Anil Rao` counts 2 to 5, and not 1 to 4. With `Ravi Rao`, answered
  `together`, it's ready as `Mrs. Anil Rao & Ravi Rao & Family of Late Mr.`
- `Parents of Anil & Sita Rao` with `Anil & Sita Rao` is ready, unasked, as
  `Anil & Sita Rao & Parents of Anil`.
- `Mr. Anil Rao's parents` counts 2 to 5 as well, and raises questions about a guest who is called
  `Mr. Anil Rao's`.

**16. "w/o kids" invites the kids.** `Mr. & Mrs. Anil Rao (w/o children)` is two guests, or should
be refused as "without" is (NOTES.md). It was ready with a headcount of 3 to 6.

### For the owner to decide
All were ready with no warning, apart from the short address.
- **A note passes for an address to post to.** README.md names this gap, but `same as above`,
  `address not known` and `T.B.D.` are common in a list, and each is printed as the address.
- **A note can win over a real address.** After `same`, `12 MG Road, Pune (old address, do not post)`
  replaces `12 MG Road, Pune`. Of two short addresses, the longer is kept, so the families are shown
  `by hand, through Sita`, and can't choose `Rampur, Sitapur`.
- **Any number after a comma is that many guests.** `Anil Rao, 45` counts 46, and a stray PIN code in
  `Anil Rao, 411038` counts 411,039.
- **An answer may be less than the row's own number.** `Anil Rao and 2 kids and family`, with the
  size answered `0`, prints the kids and counts 1.
- **A guest whose surname is only implied may get two envelopes.** `Ravi Rao` in Mumbai
  isn't asked about beside `Mr. Ravi & Mrs. Priya Rao`, or `Anil Rao with sons Ravi and Raj`, in
  Pune. He is beside `Ravi & Priya Rao`.
- **A hyphen without spaces hides a family.** `Shri Anil Rao-saparivar` counts exactly 1.
