// Whom the command finds in a row, and the rows that it refuses.
import server/scenarios { CommandResult }
import ../helpers { elsewhere, home, row }
import ./running { expect_run }

test "children who are named are guests" with scenarios {
  first = row("Mr. Anil Rao with sons Ravi and Raj")
  second = row("Mr. & Mrs. Vijay Jain with children Karan & Priya", elsewhere, "Sangeet, Wedding")
  stdout = """
    READY TO PRINT

    ENVELOPES: 2

    1. Mr. Anil Rao with sons Ravi and Raj
       12 MG Road, Pune
       Cards: Wedding
       From: a.csv row 2

    2. Mr. & Mrs. Vijay Jain with children Karan & Priya
       7 Park Street, Kolkata
       Cards: Sangeet, Wedding
       From: b.csv row 2

    CEREMONY      INSERT CARDS  HEADCOUNT
    Sangeet                  1          4
    Wedding                  2          7
    Any ceremony                        7

    """
  expect_run(first, second, CommandResult { exit_code: 0, stdout })
}

test "letters after a name aren't a guest" with scenarios {
  first =
    row("Shri Anil Rao, I.A.S.") + row("Dr. Vijay Shah, Ph.D. & Mr. Vijay Shah, Jr.", elsewhere)
  second = row("Shri Anil Rao", home, "Sangeet")
  stdout = """
    READY TO PRINT

    ENVELOPES: 2

    1. Shri Anil Rao, I.A.S.
       12 MG Road, Pune
       Cards: Sangeet, Wedding
       From: a.csv row 2, b.csv row 2

    2. Dr. Vijay Shah, Ph.D. & Mr. Vijay Shah, Jr.
       7 Park Street, Kolkata
       Cards: Wedding
       From: a.csv row 3

    CEREMONY      INSERT CARDS  HEADCOUNT
    Sangeet                  1          1
    Wedding                  2          3
    Any ceremony                        3

    """
  expect_run(first, second, CommandResult { exit_code: 0, stdout })
}

test "one word before \"sah parivar\" is a guest, and \"Advocate\" isn't" with scenarios {
  first = row("Raj sah parivar") + row("Sharma parivar", elsewhere, "Sangeet")
  second = row("Shri Anil Rao, Advocate", "4 Temple Road, Chennai", "Sangeet")
  stdout = """
    READY TO PRINT

    ENVELOPES: 3

    1. Raj sah parivar
       12 MG Road, Pune
       Cards: Wedding
       From: a.csv row 2

    2. Sharma parivar
       7 Park Street, Kolkata
       Cards: Sangeet
       From: a.csv row 3

    3. Shri Anil Rao, Advocate
       4 Temple Road, Chennai
       Cards: Sangeet
       From: b.csv row 2

    CEREMONY      INSERT CARDS  HEADCOUNT
    Sangeet                  2     2 to 5
    Wedding                  1     2 to 5
    Any ceremony                  4 to 10

    A family of unknown size is counted as 1 to 4 more.

    TO NARROW THE HEADCOUNT, AT ANY TIME: 2

    size-e49b9a185e
       How many who aren't named in either list come with "Raj sah parivar" (a.csv row 2; 12 MG Road, Pune)?

    size-c2284b1ed6
       How many who aren't named in either list come with "Sharma parivar" (a.csv row 3; 7 Park Street, Kolkata)?

    """
  expect_run(first, second, CommandResult { exit_code: 0, stdout })
}

test "what comes before a word for several people may be a guest, or the family's name"
    with scenarios {
  first = row("The Rao family")
    + row("Family of Late Shri Om Das", "4 Hill Road, Mumbai")
    + row("Priya (friends from Pune)", elsewhere)
  second = row("Vijay Shah and his wife sah parivar", "9 Lake View, Bhopal", "Sangeet")
    + row("Mohan Pai (children Ravi and Raj)", "5 Car Street, Udupi", "Sangeet")
    + row("श्री अमित जैन सपरिवार", "8 Mall Road, Kanpur", "Sangeet")
  stdout = """
    READY TO PRINT

    ENVELOPES: 6

    1. The Rao family
       12 MG Road, Pune
       Cards: Wedding
       From: a.csv row 2

    2. Family of Late Shri Om Das
       4 Hill Road, Mumbai
       Cards: Wedding
       From: a.csv row 3

    3. Priya (friends from Pune)
       7 Park Street, Kolkata
       Cards: Wedding
       From: a.csv row 4

    4. Vijay Shah and his wife sah parivar
       9 Lake View, Bhopal
       Cards: Sangeet
       From: b.csv row 2

    5. Mohan Pai (children Ravi and Raj)
       5 Car Street, Udupi
       Cards: Sangeet
       From: b.csv row 3

    6. श्री अमित जैन सपरिवार
       8 Mall Road, Kanpur
       Cards: Sangeet
       From: b.csv row 4

    CEREMONY      INSERT CARDS  HEADCOUNT
    Sangeet                  3    8 to 14
    Wedding                  3    4 to 13
    Any ceremony                 12 to 27

    A family of unknown size is counted as 1 to 4 more.

    TO NARROW THE HEADCOUNT, AT ANY TIME: 5

    size-8397c45253
       How many who aren't named in either list come with "The Rao family" (a.csv row 2; 12 MG Road, Pune)?

    size-5a08c594e4
       How many who aren't named in either list come with "Family of Late Shri Om Das" (a.csv row 3; 4 Hill Road, Mumbai)?

    size-373ac0268d
       How many who aren't named in either list come with "Priya (friends from Pune)" (a.csv row 4; 7 Park Street, Kolkata)?

    size-c0ab139810
       How many who aren't named in either list come with "Vijay Shah and his wife sah parivar" (b.csv row 2; 9 Lake View, Bhopal)?

    size-230b9bd951
       How many who aren't named in either list come with "श्री अमित जैन सपरिवार" (b.csv row 4; 8 Mall Road, Kanpur)?

    """
  expect_run(first, second, CommandResult { exit_code: 0, stdout })
}

test "a line break is a space beside a joining word, and otherwise a comma" with scenarios {
  first = row("Mr. Anil Rao &\nMrs. Sita Rao") + row("Mr. & Mrs.\nOm Shah", elsewhere)
  second = row("Raj Das\nand 2 kids", "4 Hill Road, Mumbai")
    + row("Vikram Sen\nMeena Sen", "9 Lake View, Bhopal")
  stdout = """
    READY TO PRINT

    ENVELOPES: 4

    1. Mr. Anil Rao & Mrs. Sita Rao
       12 MG Road, Pune
       Cards: Wedding
       From: a.csv row 2

    2. Mr. & Mrs. Om Shah
       7 Park Street, Kolkata
       Cards: Wedding
       From: a.csv row 3

    3. Raj Das and 2 kids
       4 Hill Road, Mumbai
       Cards: Wedding
       From: b.csv row 2

    4. Vikram Sen, Meena Sen
       9 Lake View, Bhopal
       Cards: Wedding
       From: b.csv row 3

    CEREMONY      INSERT CARDS  HEADCOUNT
    Sangeet                  0          0
    Wedding                  4          9
    Any ceremony                        9

    """
  expect_run(first, second, CommandResult { exit_code: 0, stdout })
}

test "names in brackets after a family are refused" with scenarios {
  first = row("Mr. Anil Jain and family (Ravi, Raj)")
  second = ""
  expect_run(first, second, CommandResult {
    exit_code: 2,
    stderr: "envelopes: a.csv: row 2: it isn't clear whether the names in brackets are the whole family; write \"Anil Rao with Ravi and Raj\" if they are, or \"Anil Rao, Ravi, Raj and family\" if not\n",
  })
}

test "a name after a word for several people and a comma is refused" with scenarios {
  first = row("Mr. Vijay Shah", elsewhere) + row("Mr. Anil Rao with sons, Ravi and Raj")
  expect_run(first, "", CommandResult {
    exit_code: 2,
    stderr: "envelopes: a.csv: row 3: it isn't clear whether \"Ravi\" names \"sons\"; leave out the comma and any number if so, or else put & there\n",
  })
}

test "a \"family friend\" is refused" with scenarios {
  first = row("Anil Rao (family friend)")
  second = row("Om Das", elsewhere)
  stderr = "envelopes: a.csv: row 2: it isn't clear whether \"friend\" is a guest after \"family\"; put & before it if so, or else move the remark to a column \"notes\"\n"
  expect_run(first, second, CommandResult { exit_code: 2, stderr })
}

test "a town directly after \"sah parivar\" is refused" with scenarios {
  first = row("Om Das", elsewhere)
  second = row("Anil Rao sah parivar Pune")
  stderr = "envelopes: b.csv: row 2: it isn't clear whether \"Pune\" is a guest after \"parivar\"; put & before it if so, or else move the remark to a column \"notes\"\n"
  expect_run(first, second, CommandResult { exit_code: 2, stderr })
}
