// The option --prefer.
import server/scenarios { CommandResult, run_command }
import ../helpers { home, row }
import ./running { example, expect_run, with_example }

test "--prefer takes only first or second" with scenarios {
  with_example(() => {
    result = run_command("{example} --prefer {each("both", "bride.csv", "1", "")}".trim())
    expect result.exit_code == 2 and result.stdout == "" and result.stderr.contains("--prefer")
  })
}

test "--prefer settles the name and the family" with scenarios {
  first = row("Shri Anil Rao sah parivar", "12 MG Road, Pune", "Sangeet")
  second = row("Mr. Anil Rao and family", "12 MG Road, Pune", "Wedding")
  stdout = """
    READY TO PRINT

    ENVELOPES: 1

    1. Shri Anil Rao sah parivar
       12 MG Road, Pune
       Cards: Sangeet, Wedding
       From: a.csv row 2, b.csv row 2

    CEREMONY      INSERT CARDS  HEADCOUNT
    Sangeet                  1     2 to 5
    Wedding                  1     2 to 5
    Any ceremony                   2 to 5

    A family of unknown size is counted as 1 to 4 more.

    TO NARROW THE HEADCOUNT, AT ANY TIME: 1

    size-ecf3bf9eab
       How many who aren't named in either list come with "Shri Anil Rao sah parivar" (a.csv row 2; 12 MG Road, Pune)?

    """
  expect_run(first, second, CommandResult { exit_code: 0, stdout }, options: "--prefer first")
}

test "a card calls a guest what the preferred row does" with scenarios {
  first = row("Mr. Anil Rao", "H.No. 12, MG Road, Kothrud, Pune", "Sangeet, Wedding")
  second = row("Shri Anil Rao & Smt. Sita Rao", "12 MG Road, Pune", "Wedding")
  stdout = """
    READY TO PRINT

    ENVELOPES: 1

    1. Shri Anil Rao & Smt. Sita Rao
       12 MG Road, Pune
       Cards: Sangeet (only for Shri Anil Rao), Wedding
       From: a.csv row 2, b.csv row 2

    CEREMONY      INSERT CARDS  HEADCOUNT
    Sangeet                  1          1
    Wedding                  1          2
    Any ceremony                        2

    """
  expect_run(
    first,
    second,
    CommandResult { exit_code: 0, stdout },
    "person-e9036b7ea0,same\n",
    options: "--prefer second",
  )
}

test "a preferred row that goes by hand takes the other's address" with scenarios {
  first = row("Shri Anil Rao", "by hand", "Sangeet")
  second = row("Mr. Anil Rao", "12 MG Road, Pune", "Wedding")
  stdout = """
    READY TO PRINT

    ENVELOPES: 1

    1. Shri Anil Rao
       12 MG Road, Pune
       Cards: Sangeet, Wedding
       From: a.csv row 2, b.csv row 2

    CEREMONY      INSERT CARDS  HEADCOUNT
    Sangeet                  1          1
    Wedding                  1          1
    Any ceremony                        1

    """
  expect_run(
    first,
    second,
    CommandResult { exit_code: 0, stdout },
    "person-8d2694848d,same\n",
    options: "--prefer first",
  )
}

test "a guest with a remark is added to a preferred row" with scenarios {
  first = row("Mr. Om Shah and family")
  second = row("Priya Shah (sister's friend)")
  answered = "household-6cb5fbf6ad,together\nsize-8b2bfb3999,2\n"
  stdout = """
    READY TO PRINT

    ENVELOPES: 1

    1. Mr. Om Shah & Priya Shah (sister's friend) and family
       12 MG Road, Pune
       Cards: Wedding
       From: a.csv row 2, b.csv row 2

    CEREMONY      INSERT CARDS  HEADCOUNT
    Sangeet                  0          0
    Wedding                  1          4
    Any ceremony                        4

    """
  expect_run(
    first,
    second,
    CommandResult { exit_code: 0, stdout },
    answered,
    options: "--prefer first",
  )
}

test "an envelope with two preferred rows is asked about as usual" with scenarios {
  first = row("Shri Anil Rao", "12 MG Road, Pune", "Sangeet")
    + row("Dr. Anil Rao", "12 MG Road, Pune", "Wedding")
  second = row("Mr. Anil Rao", "12 MG Road, Pune", "Wedding")
  stdout = """
    DRAFT: 1 envelope on hold, for 1 question

    ENVELOPES: 1

    1. Shri Anil Rao
       12 MG Road, Pune
       Cards: Sangeet, Wedding
       From: a.csv row 2, a.csv row 3, b.csv row 2
       On hold for: name-13ca6339db

    CEREMONY      INSERT CARDS  HEADCOUNT
    Sangeet                  1          1
    Wedding                  1          1
    Any ceremony                        1

    TO SETTLE BEFORE PRINTING: 1

    name-13ca6339db
       How should this guest's name be printed?
       - 1: "Shri Anil Rao" (a.csv row 2)
       - 2: "Dr. Anil Rao" (a.csv row 3)
       - 3: "Mr. Anil Rao" (b.csv row 2)

    """
  expect_run(first, second, CommandResult { exit_code: 1, stdout }, options: "--prefer first")
}

test "--prefer settles no question about who is who" with scenarios {
  first = row("Shri Anil Rao", "12 MG Road, Pune", "Wedding")
    + row("Mr. Amit Shah", "7 Park Street, Kolkata", "Wedding")
  second = row("Mr. Anil Rao", "12 MG Road, Pune", "Wedding")
    + row("Shri Amit Shah", "88 Hill Road, Bengaluru", "Sangeet")
  stdout = """
    DRAFT: 2 envelopes on hold, for 1 question

    ENVELOPES: 3

    1. Mr. Anil Rao
       12 MG Road, Pune
       Cards: Wedding
       From: a.csv row 2, b.csv row 2

    2. Mr. Amit Shah
       7 Park Street, Kolkata
       Cards: Wedding
       From: a.csv row 3
       On hold for: person-23ff46a343

    3. Shri Amit Shah
       88 Hill Road, Bengaluru
       Cards: Sangeet
       From: b.csv row 3
       On hold for: person-23ff46a343

    CEREMONY      INSERT CARDS  HEADCOUNT
    Sangeet                  1          1
    Wedding                  2          2
    Any ceremony                   2 to 3

    TO SETTLE BEFORE PRINTING: 1

    person-23ff46a343
       Is "Mr. Amit Shah" (a.csv row 3; 7 Park Street, Kolkata) the same person as "Shri Amit Shah" (b.csv row 3; 88 Hill Road, Bengaluru)?
       - same: one guest, with the invitations from both rows
       - different: two guests

    """
  expect_run(first, second, CommandResult { exit_code: 1, stdout }, options: "--prefer second")
}

test "an answer about a name stands, and the rest follows the preferred row" with scenarios {
  first = row("Shri Anil Rao sah parivar", "12 MG Road, Pune", "Sangeet")
  second = row("Mr. Anil Rao and family", "12 MG Road, Pune", "Wedding")
  stdout = """
    READY TO PRINT

    ENVELOPES: 1

    1. Shri Anil Rao and family
       12 MG Road, Pune
       Cards: Sangeet, Wedding
       From: a.csv row 2, b.csv row 2

    CEREMONY      INSERT CARDS  HEADCOUNT
    Sangeet                  1     2 to 5
    Wedding                  1     2 to 5
    Any ceremony                   2 to 5

    A family of unknown size is counted as 1 to 4 more.

    TO NARROW THE HEADCOUNT, AT ANY TIME: 1

    size-ecf3bf9eab
       How many who aren't named in either list come with "Shri Anil Rao sah parivar" (a.csv row 2; 12 MG Road, Pune)?

    """
  expect_run(
    first,
    second,
    CommandResult { exit_code: 0, stdout },
    "name-63c452c57b,1\n",
    options: "--prefer second",
  )
}

test "--prefer refuses a choice that fits no question" with scenarios {
  first = row("Shri Anil Rao")
  second = row("Mr. Anil Rao") + row("Mr. Anil Rao & Mrs. Sita Rao", "H.No. 12, MG Road, Pune")
  answered = "person-e69ccae531,same\nname-85bb4b9090,2\n"
  stderr = "envelopes: the answer to name-85bb4b9090 fits no question, so --prefer could override it; remove it, and settle that envelope without --prefer\n"
  expect_run(
    first,
    second,
    CommandResult { exit_code: 2, stderr },
    answered,
    options: "--prefer first",
  )
}

test "the sheet of envelopes follows --prefer" with scenarios {
  first = row("Shri Anil Rao", home, "Sangeet")
  second = row("Mr. Anil Rao", "12 MG Road, Pune 411038", "Wedding")
  stdout = "\u{feff}number,wording,address,cards,on hold for\r\n"
    + "1,Shri Anil Rao,\"12 MG Road, Pune\",\"Sangeet, Wedding\",\r\n"
  expect_run(
    first,
    second,
    CommandResult { exit_code: 0, stdout },
    "person-b5f52bc26f,same\n",
    options: "--prefer first --csv envelopes",
  )
}

test "the sheet of questions leaves out what --prefer settles" with scenarios {
  stdout = "\u{feff}id,answer,question,choices\r\n"
  options = "--prefer second --trust-addresses --csv questions"
  expect_run(
    row("Shri Anil Rao"),
    row("Mr. Anil Rao"),
    CommandResult { exit_code: 0, stdout },
    options: options,
  )
}
