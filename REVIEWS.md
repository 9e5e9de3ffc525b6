# Reviews

## 2027-01-09, of commit 5fe598f
I read the code and its claims, and ran the built program on:
- About 280 cases written by hand: couples, relatives, remarks in brackets, numbers in words, Hindi,
  line breaks, repeated rows and broken CSV files, and the gaps that README.md and NOTES.md name.
- About 15,000 random pairs of small lists, answered one question at a time, with and without
  `--prefer` and `--trust-addresses`. No answer widened the headcount or changed an envelope that
  wasn't on hold, `--prefer` never changed the headcount or which rows share an envelope, and
  nothing panicked.
- Two lists of 20,000 rows with 500 names. They took 4.3 seconds and a gigabyte, as README.md says.

Below, the wedding file has the ceremonies Sangeet, Wedding and Reception and nothing else. A row is
at `12 MG Road, Pune` and invited to the Wedding, unless it says otherwise. "Ready" means that the
program printed READY TO PRINT and exited with 0.

### Bugs, worst first

**1. A remark such as "(sister's friend)" or "(family friend)" loses a guest, or invents one.**
Each of these rows names one person, who should be one guest, on exactly one envelope (SPEC.md,
rule 1 of NOTES.md). README.md says that `Anil Rao (Sita)` is read as one name, and
`Anil Rao (father's friend)` is indeed counted as 1. Refusing these rows would be safe too.

| First list | Second list | What the program did |
|-|-|-|
| `Priya Shah (sister's friend)` | `Priya Shah`, at `7 Park Street, Kolkata` | Ready, with two envelopes. It doesn't ask whether they're one person, as it does for namesakes |
| `Priya Shah (sister's friend)` | `Priya Shah` | Asks only about the household. After `together`, ready with `Priya Shah & Priya Shah (sister's friend)` |
| `Mr. Om Shah and family` | `Priya Shah (sister's friend)` | After `together`, with `--prefer first`, ready with `Mr. Om Shah and family`. Priya is on no envelope |
| `Anil Rao (family friend)` | | Ready, with a headcount of 1 to 4. With `Mr.` before it, 2 to 5 |
| `Dr. Anil Rao (family doctor)` | | Ready, with a headcount of 2 |
| `Dr. Anil Rao (family doctor)` | `Shri Anil Rao` | After the name is answered `2`, ready with `Shri Anil Rao & doctor` |
| `Priya Shah (son's class teacher)` | `Om Das (son's class teacher)` | Ready, unasked, with one envelope for three: `Priya Shah (son's class teacher), Om Das` |

**2. `--prefer` prints the very choice that the families turned down.** The ticket says that an
answer "stands, and isn't reported as unused", and that the option "never overrides an answer"
(rule 15). In each case, both answers are to questions on one sheet, made without `--prefer`, and
the lists don't change. With those answers and `--prefer first`, the program is ready, and only says
on standard error that the second answer "wasn't used". Without the option, it holds the envelope
and asks again.
- First list `Anil Rao and 2 kids`, second `Anil Rao & Ravi Rao and family`. Answer the size `1`,
  and the family `2`, which is "and family". It should print `Anil Rao & Ravi Rao and family`. It
  printed `Anil Rao & Ravi Rao +1`.
- First list `Shri Anil Rao`. Second list `Mr. Anil Rao`, and `Mr. Anil Rao & Mrs. Sita Rao` at
  `H.No. 12, MG Road, Pune`. Answer the person `same`, and the name `2`, which is "Mr. Anil Rao". It
  should print `Mr. Anil Rao & Mrs. Sita Rao`. It printed `Shri Anil Rao & Mrs. Sita Rao`.
- First list `Anil Rao` at `7 Park Street, Kolkata`. Second list `Anil Rao`, and `Anil Rao` at
  `4 Hill Road, Mumbai`. Answer `same` about the one in Pune. On the next sheet, answer `same` about
  the one in Mumbai, and the address `2`, which is Pune. It should go to Pune. It went to Kolkata.

**3. A man's wife is merged with his brother's wife, unasked.** First list
`Mr. Anil Rao with brother and his wife`, second `Mr. Anil Rao and wife`, for the Sangeet. That's
four people, or at least a question, since two who aren't named are only matched unasked if their
hosts are (NOTES.md). It was ready with a headcount of 3, and the envelope
`Mr. Anil Rao with brother and his wife` leaves Anil's own wife off. The same happens to the husband
with `Mrs. Sita Rao with daughter and her husband` and `Mrs. Sita Rao and husband`.

**4. Those after "son of", "s/o" or "c/o" are invited.** NOTES.md says that these "only describe
the guest before them", so each of these rows is one guest.
- `Ravi Rao, son of Shri Anil Rao and Smt. Sita Rao` is ready with a headcount of 2, and so is
  `Ravi Rao s/o Mr. & Mrs. Anil Rao`.
- Give the first of those the Sangeet, and put `Smt. Sita Rao` in the second list. It's ready,
  unasked, with her own envelope merged into his, and she's invited to the Sangeet.
- `Ravi Rao, c/o Sharma family` is ready with a headcount of 2 to 5.

**5. A number in words is counted as one person.** `Anil Rao and two aunts`, `and two adults` and
`and three drivers` are each ready with a headcount of exactly 2. They're 3, 3 and 4, and README.md
says that numbers up to ten can be words. `Anil Rao and 2 adults` is refused, which is safe.

**6. A line break in a `guests` cell puts a comma on the envelope.** A row by itself is to be
printed word for word (rule 7). With ⏎ for a line break in a quoted cell,
`Mr. Anil Rao &⏎Mrs. Sita Rao` is ready as `Mr. Anil Rao &, Mrs. Sita Rao`, and
`Mr. Anil Rao and⏎family` as `Mr. Anil Rao and, family`. A space would be right.

**7. Half of a pair of brackets is printed.** First list `Anil Rao (with wife and 2 kids)`, second
`Anil Rao & Sita Rao`, with the wife answered `same`. It's ready as
`Anil Rao & Sita Rao and 2 kids)`. It should have both brackets or neither.

### For the owner to decide
README.md or NOTES.md names most of these, and an owner could want them. But each could hurt a user.
All were ready with no warning, apart from the village.
- **`--prefer` can leave a named guest's name off every envelope.** A preferred `Anil Rao +1` with
  `Anil Rao & Dr. Sita Rao`, answered `same`, prints `Anil Rao +1`. That's the ticket's "word for
  word", but rule 1 says that everyone who is named is printed.
- **Elsewhere it isn't word for word.** A preferred `Anil Rao and family` with `Rohan Rao`, answered
  `together`, prints `Anil Rao & Rohan Rao and family`, though the client's wording already covers
  him. This is the open question in NOTES.md.
- **It can print fewer people than it counts.** A preferred `Anil Rao +2` with `Anil Rao +5` prints
  `+2` and counts 6. A preferred `and 2 kids` drops the other list's `and parents`.
- **It can prefer an address that the post can't use.** After `same`, `will collect in person`
  replaces `12 MG Road, Pune`, and `Flat 3, Tower B` replaces
  `Flat 3, Tower B, Hill Road, Pune 411038`.
- **Some namesakes are merged unasked,** such as two `Mr. Anil Rao` at `Sector 17, Chandigarh`, and
  two `Thakur Singh` at one house, unless `Thakur` is supplied as an honorific. `Kumari Sita Rao`
  and `Smt. Sita Rao` are one guest too, and `--prefer` takes away the only question that shows it.
- **One house may be missed.** `Ravi Rao` at `12, Shanti Niwas, MG Road, Pune` isn't asked about
  beside `Anil Rao and family`. With `--trust-addresses`, an `Anil Rao` at each gets two envelopes.
- **A card's note may not say who is meant.** `Mr. Anil Rao and wife, Mr. Sunil Rao and wife` can
  have a card "only for Mr. Anil Rao & the wife".
- **Unknown words give an exact but wrong headcount.** `Anil Rao, Architect`, `Anil Rao & Fam` and
  `Anil Rao plus twelve` each count 2. `The Sharmas`, `Anil Rao (couple)`, `Anil Rao - Sita Rao` and
  `Shri Anil Rao sapatnik` each count 1. `Lt. Shri Anil Rao` is invited, though it may mean "Late".
- **A village gets too many questions to answer.** Two lists of 150 different "and family" rows at
  `Village Rampur, Dist. Sitapur 261001` raise 44,850 questions, and hold every envelope.
- **`--csv envelopes` puts an apostrophe before an address that starts with `+`, `-` or `@`**, as in
  `'@ Hotel Taj, Room 4`. That stops a spreadsheet from running it, but a mail merge may print it.
