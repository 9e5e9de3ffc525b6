// Who is taken for whom, and who is asked about.
import server/scenarios { CommandResult }
import ../helpers { elsewhere, home, row }
import ./running { expect_run }

test "a named child is matched with the other list" with scenarios {
  first = row("Mr. Anil Rao with sons Ravi Rao and Karan Rao", home, "Sangeet, Wedding")
  second = row("Ravi Rao")
  stdout = """
    READY TO PRINT

    ENVELOPES: 1

    1. Mr. Anil Rao with sons Ravi Rao and Karan Rao
       12 MG Road, Pune
       Cards: Sangeet, Wedding
       From: a.csv row 2, b.csv row 2

    CEREMONY      INSERT CARDS  HEADCOUNT
    Sangeet                  1          3
    Wedding                  1          3
    Any ceremony                        3

    """
  expect_run(first, second, CommandResult { exit_code: 0, stdout })
}

test "a bare name isn't merged with a woman's or a child's" with scenarios {
  first = row("Anil Rao") + row("Dr. Vijay Shah", elsewhere)
  second = row("Mrs. Anil Rao", home, "Sangeet") + row("Master Vijay Shah", elsewhere, "Sangeet")
  stdout = """
    DRAFT: 4 envelopes on hold, for 2 questions

    ENVELOPES: 4

    1. Anil Rao
       12 MG Road, Pune
       Cards: Wedding
       From: a.csv row 2
       On hold for: person-87a380e28a

    2. Dr. Vijay Shah
       7 Park Street, Kolkata
       Cards: Wedding
       From: a.csv row 3
       On hold for: person-3d785f31a4

    3. Mrs. Anil Rao
       12 MG Road, Pune
       Cards: Sangeet
       From: b.csv row 2
       On hold for: person-87a380e28a

    4. Master Vijay Shah
       7 Park Street, Kolkata
       Cards: Sangeet
       From: b.csv row 3
       On hold for: person-3d785f31a4

    CEREMONY      INSERT CARDS  HEADCOUNT
    Sangeet                  2          2
    Wedding                  2          2
    Any ceremony                   2 to 4

    TO SETTLE BEFORE PRINTING: 2

    person-87a380e28a
       Is "Anil Rao" (a.csv row 2; 12 MG Road, Pune) the same person as "Mrs. Anil Rao" (b.csv row 2; 12 MG Road, Pune)?
       - same: one guest, with the invitations from both rows
       - different: two guests

    person-3d785f31a4
       Is "Dr. Vijay Shah" (a.csv row 3; 7 Park Street, Kolkata) the same person as "Master Vijay Shah" (b.csv row 3; 7 Park Street, Kolkata)?
       - same: one guest, with the invitations from both rows
       - different: two guests

    """
  expect_run(first, second, CommandResult { exit_code: 1, stdout })
}

test "the families say whether a bare name is the wife's" with scenarios {
  first = row("Anil Rao")
    + row("Sita Sen", elsewhere)
    + row("Mohan Das", "4 Temple Road, Chennai", "Sangeet")
  second = row("Mrs. Anil Rao", home, "Sangeet, Wedding")
    + row("Mrs. Sita Sen", elsewhere, "Sangeet")
    + row("Mr. & Mrs. Mohan Das", "4 Temple Road, Chennai")
  stdout = """
    READY TO PRINT

    ENVELOPES: 3

    1. Anil Rao & Mrs. Anil Rao
       12 MG Road, Pune
       Cards: Sangeet (only for Mrs. Anil Rao), Wedding
       From: a.csv row 2, b.csv row 2

    2. Mrs. Sita Sen
       7 Park Street, Kolkata
       Cards: Sangeet, Wedding
       From: a.csv row 3, b.csv row 3

    3. Mr. & Mrs. Mohan Das
       4 Temple Road, Chennai
       Cards: Sangeet (only for Mr. Mohan Das), Wedding
       From: a.csv row 4, b.csv row 4

    CEREMONY      INSERT CARDS  HEADCOUNT
    Sangeet                  3          3
    Wedding                  3          5
    Any ceremony                        5

    """
  expect_run(
    first,
    second,
    CommandResult { exit_code: 0, stdout },
    "person-87a380e28a,different\nhousehold-5ed1da8b52,together\nperson-a4055c6f68,same\n",
  )
}

test "namesakes are asked about if their address has no number but its PIN code" with scenarios {
  first = row("Mr. Anil Rao", "Andheri West, Mumbai 400058")
    + row("Mr. Vijay Shah", "12 MG Road, Pune 411001")
    + row("Mr. Mohan Das", "Kothrud, Pune - 411 038")
  second = row("Mr. Anil Rao", "Andheri West, Mumbai 400058", "Sangeet")
    + row("Mr. Vijay Shah", "12 MG Road, Pune 411001", "Sangeet")
    + row("Mr. Mohan Das", "Kothrud, Pune - 411 038", "Sangeet")
  stdout = """
    DRAFT: 4 envelopes on hold, for 2 questions

    ENVELOPES: 5

    1. Mr. Anil Rao
       Andheri West, Mumbai 400058
       Cards: Wedding
       From: a.csv row 2
       On hold for: person-7f2d11053d

    2. Mr. Vijay Shah
       12 MG Road, Pune 411001
       Cards: Sangeet, Wedding
       From: a.csv row 3, b.csv row 3

    3. Mr. Mohan Das
       Kothrud, Pune - 411 038
       Cards: Wedding
       From: a.csv row 4
       On hold for: person-d6898b31b4

    4. Mr. Anil Rao
       Andheri West, Mumbai 400058
       Cards: Sangeet
       From: b.csv row 2
       On hold for: person-7f2d11053d

    5. Mr. Mohan Das
       Kothrud, Pune - 411 038
       Cards: Sangeet
       From: b.csv row 4
       On hold for: person-d6898b31b4

    CEREMONY      INSERT CARDS  HEADCOUNT
    Sangeet                  3          3
    Wedding                  3          3
    Any ceremony                   3 to 5

    TO SETTLE BEFORE PRINTING: 2

    person-7f2d11053d
       Is "Mr. Anil Rao" (a.csv row 2; Andheri West, Mumbai 400058) the same person as "Mr. Anil Rao" (b.csv row 2; Andheri West, Mumbai 400058)?
       - same: one guest, with the invitations from both rows
       - different: two guests

    person-d6898b31b4
       Is "Mr. Mohan Das" (a.csv row 4; Kothrud, Pune - 411 038) the same person as "Mr. Mohan Das" (b.csv row 4; Kothrud, Pune - 411 038)?
       - same: one guest, with the invitations from both rows
       - different: two guests

    """
  expect_run(first, second, CommandResult { exit_code: 1, stdout })
}

test "a wife isn't given the next couple's surname" with scenarios {
  first = row("Anil Rao & Sita, Om Shah & Priya")
  second = row("Sita Shah", home, "Sangeet")
  stdout = """
    DRAFT: 2 envelopes on hold, for 1 question

    ENVELOPES: 2

    1. Anil Rao & Sita, Om Shah & Priya
       12 MG Road, Pune
       Cards: Wedding
       From: a.csv row 2
       On hold for: person-186625832b

    2. Sita Shah
       12 MG Road, Pune
       Cards: Sangeet
       From: b.csv row 2
       On hold for: person-186625832b

    CEREMONY      INSERT CARDS  HEADCOUNT
    Sangeet                  1          1
    Wedding                  1          4
    Any ceremony                   4 to 5

    TO SETTLE BEFORE PRINTING: 1

    person-186625832b
       Is Sita in "Anil Rao & Sita, Om Shah & Priya" (a.csv row 2; 12 MG Road, Pune) the same person as "Sita Shah" (b.csv row 2; 12 MG Road, Pune)?
       - same: one guest, with the invitations from both rows
       - different: two guests

    """
  expect_run(first, second, CommandResult { exit_code: 1, stdout })
}

test "the headcount allows for a wife who is only asked about once her husband is settled"
    with scenarios {
  first = row("Anil Rao and wife") + row("Anil Rao and wife", "4 Hill Road, Mumbai")
  second = row("Anil Rao", home, "Sangeet")
  stdout = """
    DRAFT: 2 envelopes on hold, for 1 question

    ENVELOPES: 2

    1. Anil Rao and wife
       12 MG Road, Pune
       Cards: Sangeet (only for Anil Rao), Wedding
       From: a.csv row 2, b.csv row 2
       On hold for: person-1ac4eb3037

    2. Anil Rao and wife
       4 Hill Road, Mumbai
       Cards: Wedding
       From: a.csv row 3
       On hold for: person-1ac4eb3037

    CEREMONY      INSERT CARDS  HEADCOUNT
    Sangeet                  1          1
    Wedding                  2     2 to 4
    Any ceremony                   2 to 4

    TO SETTLE BEFORE PRINTING: 1

    person-1ac4eb3037
       Is Anil Rao in "Anil Rao and wife" (a.csv row 2; 12 MG Road, Pune) the same person as Anil Rao in "Anil Rao and wife" (a.csv row 3; 4 Hill Road, Mumbai)?
       - same: one guest, with the invitations from both rows
       - different: two guests

    """
  expect_run(first, second, CommandResult { exit_code: 1, stdout })
}

test "a wife in two rows is one guest, and \"+1\" and one kid are \"+2\"" with scenarios {
  first = row("Anil Rao and wife")
    + row("Anil Rao and wife", "4 Hill Road, Mumbai")
    + row("Amit Shah and 2 kids", elsewhere)
  second = row("Anil Rao") + row("Amit Shah +1", elsewhere)
  answered =
    "person-1ac4eb3037,same\nperson-da7cb951d5,same\naddress-341ee511c9,1\nsize-be03e52cdf,1\n"
  stdout = """
    READY TO PRINT

    ENVELOPES: 2

    1. Anil Rao and wife
       12 MG Road, Pune
       Cards: Wedding
       From: a.csv row 2, a.csv row 3, b.csv row 2

    2. Amit Shah +2
       7 Park Street, Kolkata
       Cards: Wedding
       From: a.csv row 4, b.csv row 3

    CEREMONY      INSERT CARDS  HEADCOUNT
    Sangeet                  0          0
    Wedding                  2          5
    Any ceremony                        5

    """
  expect_run(first, second, CommandResult { exit_code: 0, stdout }, answered)
}
