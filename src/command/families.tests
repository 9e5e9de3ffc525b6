// How a family is counted and printed.
import server/scenarios { CommandResult }
import ../helpers { elsewhere, home, row }
import ./running { expect_run }

test "a family stays with the name that it was written after" with scenarios {
  first = row("Mr. Anil Das and family & Mr. Ravi Das and family")
    + row("Mr. Anil Sen and family, Mr. Ravi Sen", elsewhere)
  second = row("Mr. Ravi Das", home, "Sangeet")
  stdout = """
    READY TO PRINT

    ENVELOPES: 2

    1. Mr. Anil Das and family & Mr. Ravi Das and family
       12 MG Road, Pune
       Cards: Sangeet (only for Mr. Ravi Das), Wedding
       From: a.csv row 2, b.csv row 2

    2. Mr. Anil Sen and family, Mr. Ravi Sen
       7 Park Street, Kolkata
       Cards: Wedding
       From: a.csv row 3

    CEREMONY      INSERT CARDS  HEADCOUNT
    Sangeet                  1          1
    Wedding                  2    6 to 12
    Any ceremony                  6 to 12

    A family of unknown size is counted as 1 to 4 more.

    TO NARROW THE HEADCOUNT, AT ANY TIME: 2

    size-ac2ffcdfc2
       How many who aren't named in either list come with "Mr. Anil Das and family & Mr. Ravi Das and family" (a.csv row 2; 12 MG Road, Pune)?

    size-21c4457f1b
       How many who aren't named in either list come with "Mr. Anil Sen and family, Mr. Ravi Sen" (a.csv row 3; 7 Park Street, Kolkata)?

    """
  expect_run(first, second, CommandResult { exit_code: 0, stdout })
}

test "the families are asked whether a guest is one of the kids" with scenarios {
  first = row("Mr. Amit Shah and 2 kids")
  second = row("Mr. Amit Shah & Mrs. Rita Shah", home, "Sangeet")
  stdout = """
    DRAFT: 1 envelope on hold, for 1 question

    ENVELOPES: 1

    1. Mr. Amit Shah & Mrs. Rita Shah and 2 kids
       12 MG Road, Pune
       Cards: Sangeet (only for Mr. Amit Shah & Mrs. Rita Shah), Wedding
       From: a.csv row 2, b.csv row 2
       On hold for: size-3e2b745a21

    CEREMONY      INSERT CARDS  HEADCOUNT
    Sangeet                  1          2
    Wedding                  1     3 to 4
    Any ceremony                   3 to 4

    TO SETTLE BEFORE PRINTING: 1

    size-3e2b745a21
       How many who aren't named in either list come with "Mr. Amit Shah and 2 kids" (a.csv row 2; 12 MG Road, Pune)?

    """
  expect_run(first, second, CommandResult { exit_code: 1, stdout })
}

test "the answer says how the kids are printed" with scenarios {
  first = row("Mr. Amit Shah and 2 kids")
    + row("Mr. Vijay Jain and 2 kids", elsewhere)
    + row("Mr. Mohan Das +2", "4 Temple Road, Chennai")
  second = row("Mr. Amit Shah & Mrs. Rita Shah")
    + row("Mr. Vijay Jain & Master Karan Jain", elsewhere)
    + row("Mr. Mohan Das & Mrs. Gita Das", "4 Temple Road, Chennai")
  stdout = """
    READY TO PRINT

    ENVELOPES: 3

    1. Mr. Amit Shah & Mrs. Rita Shah and 2 kids
       12 MG Road, Pune
       Cards: Wedding
       From: a.csv row 2, b.csv row 2

    2. Mr. Vijay Jain & Master Karan Jain +1
       7 Park Street, Kolkata
       Cards: Wedding
       From: a.csv row 3, b.csv row 3

    3. Mr. Mohan Das & Mrs. Gita Das +1
       4 Temple Road, Chennai
       Cards: Wedding
       From: a.csv row 4, b.csv row 4

    CEREMONY      INSERT CARDS  HEADCOUNT
    Sangeet                  0          0
    Wedding                  3         10
    Any ceremony                       10

    """
  expect_run(
    first,
    second,
    CommandResult { exit_code: 0, stdout },
    "size-3e2b745a21,2\nsize-63dba227eb,1\n",
  )
}

test "an answer that would lose a child is refused" with scenarios {
  first = row("Mr. Amit Shah and 2 kids")
  second = row("Mr. Amit Shah & Mrs. Rita Shah", home, "Sangeet")
  expect_run(
    first,
    second,
    CommandResult {
      exit_code: 2,
      stderr: "envelopes: the answer to size-3e2b745a21 can't be right, as the lists need it to be one number, 1 to 2. It asks: How many who aren't named in either list come with \"Mr. Amit Shah and 2 kids\" (a.csv row 2; 12 MG Road, Pune)?\n",
    },
    "size-3e2b745a21,0\n",
  )
}

test "a \"+1\" stays with its guest, unless another number would be beside it" with scenarios {
  first = row("Amit Shah +1 & Om Das +2") + row("Vijay Jain +1", elsewhere)
  second = row("Dr. Amit Shah") + row("Vijay Jain +3", elsewhere, "Sangeet")
  stdout = """
    READY TO PRINT

    ENVELOPES: 2

    1. Dr. Amit Shah +1 & Om Das +2
       12 MG Road, Pune
       Cards: Wedding
       From: a.csv row 2, b.csv row 2

    2. Vijay Jain +3
       7 Park Street, Kolkata
       Cards: Sangeet, Wedding (only for Vijay Jain & the guest)
       From: a.csv row 3, b.csv row 3

    CEREMONY      INSERT CARDS  HEADCOUNT
    Sangeet                  1          4
    Wedding                  2          7
    Any ceremony                        9

    """
  expect_run(first, second, CommandResult { exit_code: 0, stdout })
}
