// The names on an envelope that's made from several rows.
import server/scenarios { CommandResult }
import ../helpers { elsewhere, home, row }
import ./running { expect_run }

test "a guest is printed even if their name is part of another's" with scenarios {
  first = row("Mr. Mohan Rao & Ravindra")
  second = row("Mr. Mohan Rao & Ravi", home, "Sangeet")
  stdout = """
    READY TO PRINT

    ENVELOPES: 1

    1. Mr. Mohan Rao & Ravindra, Ravi
       12 MG Road, Pune
       Cards: Sangeet (only for Mr. Mohan Rao & Ravi), Wedding (only for Mr. Mohan Rao & Ravindra)
       From: a.csv row 2, b.csv row 2

    CEREMONY      INSERT CARDS  HEADCOUNT
    Sangeet                  1          2
    Wedding                  1          2
    Any ceremony                        3

    """
  expect_run(first, second, CommandResult { exit_code: 0, stdout }, "person-e6c13ec487,different\n")
}

test "a man isn't given a woman's \"Kumari\"" with scenarios {
  first = row("Dr. Priya Kumari") + row("Dr. Sita Rao", elsewhere)
  second = row("Rahul & Priya Kumari") + row("Anil & Sita Rao", elsewhere)
  stdout = """
    READY TO PRINT

    ENVELOPES: 2

    1. Dr. Priya Kumari & Rahul
       12 MG Road, Pune
       Cards: Wedding
       From: a.csv row 2, b.csv row 2

    2. Dr. Sita Rao & Anil Rao
       7 Park Street, Kolkata
       Cards: Wedding
       From: a.csv row 3, b.csv row 3

    CEREMONY      INSERT CARDS  HEADCOUNT
    Sangeet                  0          0
    Wedding                  2          4
    Any ceremony                        4

    """
  expect_run(first, second, CommandResult { exit_code: 0, stdout })
}
