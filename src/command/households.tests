// Which rows are asked about as a household, by their addresses and links.
import server/scenarios { CommandResult }
import ../helpers { home, row }
import ./running { expect_run }

test "a son is asked about, however his parents' address is written" with scenarios {
  first =
    row("Mr. & Mrs. Anil Rao and family", "12 MG Road, Kothrud, Pune 411038", "Sangeet, Wedding")
  second = row("Mr. Rohan Rao", "H.No. 12, M.G. Rd, Pune", "Wedding")
  stdout = """
    DRAFT: 2 envelopes on hold, for 1 question

    ENVELOPES: 2

    1. Mr. & Mrs. Anil Rao and family
       12 MG Road, Kothrud, Pune 411038
       Cards: Sangeet, Wedding
       From: a.csv row 2
       On hold for: household-79a15f0d69

    2. Mr. Rohan Rao
       H.No. 12, M.G. Rd, Pune
       Cards: Wedding
       From: b.csv row 2
       On hold for: household-79a15f0d69

    CEREMONY      INSERT CARDS  HEADCOUNT
    Sangeet                  1     3 to 6
    Wedding                  2     3 to 7
    Any ceremony                   3 to 7

    A family of unknown size is counted as 1 to 4 more.

    TO SETTLE BEFORE PRINTING: 1

    household-79a15f0d69
       Is "Mr. Rohan Rao" (b.csv row 2; H.No. 12, M.G. Rd, Pune) part of the family in "Mr. & Mrs. Anil Rao and family" (a.csv row 2; 12 MG Road, Kothrud, Pune 411038)?
       - together: one household, with one envelope
       - own: one family, counted once and invited together, but separate envelopes
       - apart: separate households, with separate envelopes

    TO NARROW THE HEADCOUNT, AT ANY TIME: 1

    size-ae31aee9f8
       How many who aren't named in either list come with "Mr. & Mrs. Anil Rao and family" (a.csv row 2; 12 MG Road, Kothrud, Pune 411038)?

    """
  expect_run(first, second, CommandResult { exit_code: 1, stdout })
}

test "rows that are joined at alike addresses go to the one that's chosen" with scenarios {
  first =
    row("Mr. & Mrs. Anil Rao and family", "12 MG Road, Kothrud, Pune 411038", "Sangeet, Wedding")
  second = row("Mr. Rohan Rao", "H.No. 12, M.G. Rd, Pune", "Wedding")
  stdout = """
    READY TO PRINT

    ENVELOPES: 1

    1. Mr. & Mrs. Anil Rao, Mr. Rohan Rao and family
       12 MG Road, Kothrud, Pune 411038
       Cards: Sangeet, Wedding
       From: a.csv row 2, b.csv row 2

    CEREMONY      INSERT CARDS  HEADCOUNT
    Sangeet                  1     3 to 6
    Wedding                  1     3 to 6
    Any ceremony                   3 to 6

    A family of unknown size is counted as 1 to 4 more.

    TO NARROW THE HEADCOUNT, AT ANY TIME: 1

    size-ae31aee9f8
       How many who aren't named in either list come with "Mr. & Mrs. Anil Rao and family" (a.csv row 2; 12 MG Road, Kothrud, Pune 411038)?

    """
  expect_run(
    first,
    second,
    CommandResult { exit_code: 0, stdout },
    "household-79a15f0d69,together\naddress-2f3cf30653,1\n",
  )
}

test "other flats, towns and houses aren't alike" with scenarios {
  first = row("Mr. Amit Shah", "Flat 3, 7 Park Street, Kolkata", "Sangeet")
    + row("Mr. Anil Rao", "12 MG Road, Pune 411001", "Sangeet")
    + row("Mr. Alok Jain", "1st Floor, Shanti Niwas, Udupi", "Sangeet")
    + row("Mr. Arun Gill", "17 Sector 17, Chandigarh", "Sangeet")
  second = row("Mr. Vijay Shah", "Flat 4, 7 Park Street, Kolkata", "Wedding")
    + row("Mr. Rohan Rao", "12 MG Road, Bengaluru 560001", "Wedding")
    + row("Mr. Mohan Jain", "1st Floor, 9 Lake Road, Udupi", "Wedding")
    + row("Mr. Karan Gill", "45 Sector 17, Chandigarh", "Wedding")
  stdout = """
    READY TO PRINT

    ENVELOPES: 8

    1. Mr. Amit Shah
       Flat 3, 7 Park Street, Kolkata
       Cards: Sangeet
       From: a.csv row 2

    2. Mr. Anil Rao
       12 MG Road, Pune 411001
       Cards: Sangeet
       From: a.csv row 3

    3. Mr. Alok Jain
       1st Floor, Shanti Niwas, Udupi
       Cards: Sangeet
       From: a.csv row 4

    4. Mr. Arun Gill
       17 Sector 17, Chandigarh
       Cards: Sangeet
       From: a.csv row 5

    5. Mr. Vijay Shah
       Flat 4, 7 Park Street, Kolkata
       Cards: Wedding
       From: b.csv row 2

    6. Mr. Rohan Rao
       12 MG Road, Bengaluru 560001
       Cards: Wedding
       From: b.csv row 3

    7. Mr. Mohan Jain
       1st Floor, 9 Lake Road, Udupi
       Cards: Wedding
       From: b.csv row 4

    8. Mr. Karan Gill
       45 Sector 17, Chandigarh
       Cards: Wedding
       From: b.csv row 5

    CEREMONY      INSERT CARDS  HEADCOUNT
    Sangeet                  4          4
    Wedding                  4          4
    Any ceremony                        8

    """
  expect_run(first, second, CommandResult { exit_code: 0, stdout })
}

test "cards that go by hand aren't asked about as a household" with scenarios {
  first = row("Mr. Anil Rao", "To be given BY HAND")
    + row("Mr. Mohan Pai", "Shanti Niwas, Temple Road, Udupi")
  second = row("Mr. Vijay Shah", "To be given BY HAND", "Sangeet")
    + row("Mr. Kiran Pai", "Shanti Niwas, Temple Road, Udupi")
  stdout = """
    DRAFT: 4 envelopes on hold, for 3 questions

    ENVELOPES: 4

    1. Mr. Anil Rao
       To be given BY HAND
       Cards: Wedding
       From: a.csv row 2
       On hold for: address-ecc4994ecf

    2. Mr. Mohan Pai
       Shanti Niwas, Temple Road, Udupi
       Cards: Wedding
       From: a.csv row 3
       On hold for: household-2dbe96702e

    3. Mr. Vijay Shah
       To be given BY HAND
       Cards: Sangeet
       From: b.csv row 2
       On hold for: address-eb3c7f2f87

    4. Mr. Kiran Pai
       Shanti Niwas, Temple Road, Udupi
       Cards: Wedding
       From: b.csv row 3
       On hold for: household-2dbe96702e

    CEREMONY      INSERT CARDS  HEADCOUNT
    Sangeet                  1          1
    Wedding                  3          3
    Any ceremony                        4

    TO SETTLE BEFORE PRINTING: 3

    household-2dbe96702e
       Are "Mr. Mohan Pai" (a.csv row 3; Shanti Niwas, Temple Road, Udupi) and "Mr. Kiran Pai" (b.csv row 3; Shanti Niwas, Temple Road, Udupi) one household?
       - together: one household, with one envelope
       - own: one family, counted once and invited together, but separate envelopes
       - apart: separate households, with separate envelopes

    address-ecc4994ecf
       "Mr. Anil Rao" (a.csv row 2; To be given BY HAND) has no full address. Can it be added to the list?
       - by-hand: no, print it as it is

    address-eb3c7f2f87
       "Mr. Vijay Shah" (b.csv row 2; To be given BY HAND) has no full address. Can it be added to the list?
       - by-hand: no, print it as it is

    """
  expect_run(first, second, CommandResult { exit_code: 1, stdout })
}

test "rows that share a guest can't be answered \"apart\"" with scenarios {
  (first, second) = (row("Anil Rao and family"), row("Anil Rao", home, "Sangeet"))
  stderr = "envelopes: the answer to household-2da6fd433a can't be right, as a shared guest or another answer makes one household of them. It asks: Is \"Anil Rao\" (b.csv row 2; 12 MG Road, Pune) part of the family in \"Anil Rao and family\" (a.csv row 2; 12 MG Road, Pune)?\n"
  expect_run(first, second, CommandResult { exit_code: 2, stderr }, "household-2da6fd433a,apart\n")
}

test "linked rows are asked about, wherever they live" with scenarios {
  first = row(
    "Mr. & Mrs. Anil Rao and family",
    "12 MG Road, Kothrud, Pune 411038",
    "Sangeet, Wedding",
    "Rao",
  )
    + row("Smt. Kamla Shah", "7 Park Street, Kolkata", "Wedding", "shah 1")
    + row("Mr. Vijay Shah", "3 Lake Road, Kolkata", "Wedding", "Shah 1")
  second = row("Mr. Rohan Rao", "88 Hill Road, Bengaluru", "Wedding", " rao ")
  stdout = """
    DRAFT: 2 envelopes on hold, for 1 question

    ENVELOPES: 4

    1. Mr. & Mrs. Anil Rao and family
       12 MG Road, Kothrud, Pune 411038
       Cards: Sangeet, Wedding
       From: a.csv row 2

    2. Smt. Kamla Shah
       7 Park Street, Kolkata
       Cards: Wedding
       From: a.csv row 3
       On hold for: household-906faefbb0

    3. Mr. Vijay Shah
       3 Lake Road, Kolkata
       Cards: Wedding
       From: a.csv row 4
       On hold for: household-906faefbb0

    4. Mr. Rohan Rao
       88 Hill Road, Bengaluru
       Cards: Sangeet, Wedding
       From: b.csv row 2

    CEREMONY      INSERT CARDS  HEADCOUNT
    Sangeet                  2     3 to 6
    Wedding                  4     5 to 8
    Any ceremony                   5 to 8

    A family of unknown size is counted as 1 to 4 more.

    TO SETTLE BEFORE PRINTING: 1

    household-906faefbb0
       Are "Smt. Kamla Shah" (a.csv row 3; 7 Park Street, Kolkata) and "Mr. Vijay Shah" (a.csv row 4; 3 Lake Road, Kolkata) one household?
       - together: one household, with one envelope
       - own: one family, counted once and invited together, but separate envelopes
       - apart: separate households, with separate envelopes

    TO NARROW THE HEADCOUNT, AT ANY TIME: 1

    size-ae31aee9f8
       How many who aren't named in either list come with "Mr. & Mrs. Anil Rao and family" (a.csv row 2; 12 MG Road, Kothrud, Pune 411038)?

    """
  expect_run(first, second, CommandResult { exit_code: 1, stdout }, "household-0124b53f13,own\n")
}

test "a link that only one row has is refused" with scenarios {
  parents = "12 MG Road, Kothrud, Pune 411038"
  first = row("Mr. & Mrs. Anil Rao and family", parents, "Sangeet, Wedding", "rao")
    + row("Mr. Vijay Shah", "3 Lake Road, Kolkata", "Wedding", "shha")
  second = row("Mr. Rohan Rao", "88 Hill Road, Bengaluru", "Wedding", "rao")
  stderr = "envelopes: a.csv row 3: no other row has the link \"shha\"\n"
  expect_run(first, second, CommandResult { exit_code: 2, stderr })
}

test "a link isn't blamed for a row that couldn't be read" with scenarios {
  stderr = "envelopes: b.csv: row 2: nobody is named\n"
  expect_run(row("Anil Rao", link: "rao"), row("", link: "rao"), CommandResult {
    exit_code: 2,
    stderr,
  })
}
