// The option --trust-addresses.
import server/scenarios { CommandResult, run_command, write_file }
import ../helpers { elsewhere, header, row }
import ./running { example, expect_run, with_example }

test "--trust-addresses hides no question about alike addresses" with scenarios {
  first = row("Mr. Vijay Shah", "Flat 3, 7 Park Street, Kolkata", "Sangeet")
    + row("Mr. Rajesh Jain", "#45, Sec-17, Chandigarh", "Sangeet")
  second = row("Mr. Vijay Shah", "7 Park Street, near Post Office, Kolkata", "Wedding")
    + row("Mr. R. Jain", "House 45, Sector 17, Chandigarh 160017", "Wedding")
  stdout = """
    DRAFT: 4 envelopes on hold, for 2 questions

    ENVELOPES: 4

    1. Mr. Vijay Shah
       Flat 3, 7 Park Street, Kolkata
       Cards: Sangeet
       From: a.csv row 2
       On hold for: person-486d283bd1

    2. Mr. Rajesh Jain
       #45, Sec-17, Chandigarh
       Cards: Sangeet
       From: a.csv row 3
       On hold for: person-caa7e16388

    3. Mr. Vijay Shah
       7 Park Street, near Post Office, Kolkata
       Cards: Wedding
       From: b.csv row 2
       On hold for: person-486d283bd1

    4. Mr. R. Jain
       House 45, Sector 17, Chandigarh 160017
       Cards: Wedding
       From: b.csv row 3
       On hold for: person-caa7e16388

    CEREMONY      INSERT CARDS  HEADCOUNT
    Sangeet                  2          2
    Wedding                  2          2
    Any ceremony                   2 to 4

    TO SETTLE BEFORE PRINTING: 2

    person-486d283bd1
       Is "Mr. Vijay Shah" (a.csv row 2; Flat 3, 7 Park Street, Kolkata) the same person as "Mr. Vijay Shah" (b.csv row 2; 7 Park Street, near Post Office, Kolkata)?
       - same: one guest, with the invitations from both rows
       - different: two guests

    person-caa7e16388
       Is "Mr. Rajesh Jain" (a.csv row 3; #45, Sec-17, Chandigarh) the same person as "Mr. R. Jain" (b.csv row 3; House 45, Sector 17, Chandigarh 160017)?
       - same: one guest, with the invitations from both rows
       - different: two guests

    """
  expect_run(first, second, CommandResult { exit_code: 1, stdout }, options: "--trust-addresses")
}

test "trusted namesakes are two guests, unless there's a second name or no house number"
    with scenarios {
  first = row("Mr. & Mrs. Amit Shah", "7 Park Street, Kolkata", "Sangeet")
    + row("Mr. Anil Rao & Mrs. Sita Rao", "12 MG Road, Pune", "Sangeet")
    + row("Mr. Alok Jain", "5 Mall Road, Jaipur", "Sangeet")
  second = row("Mr. & Mrs. Amit Shah", "3 Lake Road, Surat", "Wedding")
    + row("Mr. Anil Rao & Mrs. Sita Rao", "88 Hill Road, Pune", "Wedding")
    + row("Mr. Alok Jain", "Malviya Nagar, Jaipur", "Wedding")
  stdout = """
    DRAFT: 4 envelopes on hold, for 3 questions

    ENVELOPES: 6

    1. Mr. & Mrs. Amit Shah
       7 Park Street, Kolkata
       Cards: Sangeet
       From: a.csv row 2

    2. Mr. Anil Rao & Mrs. Sita Rao
       12 MG Road, Pune
       Cards: Sangeet
       From: a.csv row 3
       On hold for: person-dcb16a3457, person-f9da627dfc

    3. Mr. Alok Jain
       5 Mall Road, Jaipur
       Cards: Sangeet
       From: a.csv row 4
       On hold for: person-ee35185482

    4. Mr. & Mrs. Amit Shah
       3 Lake Road, Surat
       Cards: Wedding
       From: b.csv row 2

    5. Mr. Anil Rao & Mrs. Sita Rao
       88 Hill Road, Pune
       Cards: Wedding
       From: b.csv row 3
       On hold for: person-dcb16a3457, person-f9da627dfc

    6. Mr. Alok Jain
       Malviya Nagar, Jaipur
       Cards: Wedding
       From: b.csv row 4
       On hold for: person-ee35185482

    CEREMONY      INSERT CARDS  HEADCOUNT
    Sangeet                  3          5
    Wedding                  3          5
    Any ceremony                  7 to 10

    TO SETTLE BEFORE PRINTING: 3

    person-dcb16a3457
       Is Mr. Anil Rao in "Mr. Anil Rao & Mrs. Sita Rao" (a.csv row 3; 12 MG Road, Pune) the same person as Mr. Anil Rao in "Mr. Anil Rao & Mrs. Sita Rao" (b.csv row 3; 88 Hill Road, Pune)?
       - same: one guest, with the invitations from both rows
       - different: two guests

    person-f9da627dfc
       Is Mrs. Sita Rao in "Mr. Anil Rao & Mrs. Sita Rao" (a.csv row 3; 12 MG Road, Pune) the same person as Mrs. Sita Rao in "Mr. Anil Rao & Mrs. Sita Rao" (b.csv row 3; 88 Hill Road, Pune)?
       - same: one guest, with the invitations from both rows
       - different: two guests

    person-ee35185482
       Is "Mr. Alok Jain" (a.csv row 4; 5 Mall Road, Jaipur) the same person as "Mr. Alok Jain" (b.csv row 4; Malviya Nagar, Jaipur)?
       - same: one guest, with the invitations from both rows
       - different: two guests

    """
  expect_run(first, second, CommandResult { exit_code: 1, stdout }, options: "--trust-addresses")
}

test "an answer about trusted namesakes stands" with scenarios {
  first = row("Mr. Amit Shah", "7 Park Street, Kolkata", "Sangeet")
    + row("Mr. Alok Jain", "5 Mall Road, Jaipur", "Sangeet")
  second = row("Mr. Amit Shah", "3 Lake Road, Surat", "Wedding")
    + row("Mr. Alok Jain", "21 Tilak Marg, Indore", "Wedding")
  stdout = """
    READY TO PRINT

    ENVELOPES: 3

    1. Mr. Amit Shah
       3 Lake Road, Surat
       Cards: Sangeet, Wedding
       From: a.csv row 2, b.csv row 2

    2. Mr. Alok Jain
       5 Mall Road, Jaipur
       Cards: Sangeet
       From: a.csv row 3

    3. Mr. Alok Jain
       21 Tilak Marg, Indore
       Cards: Wedding
       From: b.csv row 3

    CEREMONY      INSERT CARDS  HEADCOUNT
    Sangeet                  2          2
    Wedding                  2          2
    Any ceremony                        3

    """
  expect_run(
    first,
    second,
    CommandResult { exit_code: 0, stdout },
    "person-df14ed87ca,same\naddress-0d516abb66,2\n",
    options: "--trust-addresses",
  )
}

test "both sheets follow --trust-addresses" with scenarios {
  with_example(() => {
    write_file("bride.csv", header + row("Amit Shah"))
    write_file("groom.csv", header + row("Amit Shah", elsewhere))
    command = "{example} --csv {each("questions", "envelopes")}"
    expect run_command(command).stdout.contains("person-")
    trusted = run_command("{command} --trust-addresses")
    expect trusted.exit_code == 0 and not trusted.stdout.contains("person-")
  })
}
