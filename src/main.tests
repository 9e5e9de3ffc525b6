// These tests run the real main on a simulated machine.
import server/scenarios { CommandResult, run_command, start_command, write_file }
import ./helpers { elsewhere, header, home, row }

const wedding_file: Str = embed "../example/wedding.txt"
const bride: Str = embed "../example/bride.csv"
const groom: Str = embed "../example/groom.csv"
const answers: Str = embed "../example/answers.csv"
const draft: Str = embed "../example/draft.txt"

const example = "wedding.txt bride.csv groom.csv"

fn with_example(scene: fn()) {
  files = [("wedding.txt", wedding_file), ("bride.csv", bride), ("groom.csv", groom)]
  scenarios.run(main, autostart: false, files: files.map(x => (x.0, x.1.bytes)), scene)
}

test "the example" with scenarios {
  with_example(() => {
    expect run_command(example) == CommandResult { exit_code: 1, stdout: draft }
  })
}

test "the example is ready to print once its questions are answered" with scenarios {
  with_example(() => {
    write_file("answers.csv", answers)
    result = run_command("{example} --answers answers.csv")
    expect result.exit_code == 0 and result.stderr == "" and result.stdout.starts_with("READY")
  })
}

test "an answer that fits no question is pointed out, and a blank one is no answer" with scenarios {
  with_example(() => {
    write_file("old.csv", "id,answer\nperson-0,same\nperson-1,\n")
    stderr =
      "envelopes: the answer to person-0 wasn't used, as these lists don't raise that question\n"
    expect run_command("{example} --answers old.csv")
      == CommandResult { exit_code: 1, stdout: draft, stderr }
  })
}

test "the envelopes as CSV" with scenarios {
  with_example(() => {
    write_file("answers.csv", answers)
    lines = run_command("{example} --answers answers.csv --csv envelopes").stdout
      .lines()
      .map(line => "{line}")
    expect lines.size == 5 and lines[0] == "number,wording,address,cards,on hold for"
    expect lines[4]
      == `4,Thakur Devendra Singh sah parivar,"Haveli 3, Lake Road, Udaipur","Mehndi, Sangeet, Wedding, Reception",`
  })
}

test "the sheet of questions can be filled in and read back" with scenarios {
  with_example(() => {
    sheet = run_command("{example} --csv questions").stdout
    write_file(
      "filled.csv",
      sheet.replace(`"","Is `, `Own,"Is `).replace(`"","How should`, `2,"How should`),
    )
    result = run_command("{example} --answers filled.csv")
    expect result.exit_code == 0 and result.stdout.contains("Smt. Lakshmi Iyer & Dr. Suresh Iyer")
  })
}

test "two different answers to one question are refused" with scenarios {
  with_example(() => {
    write_file("one.csv", "id,answer\nperson-0,Same\n")
    write_file("two.csv", "id,answer\nperson-0,different\n")
    stderr = "envelopes: two.csv: row 2: person-0 has already been answered \"same\"\n"
    expect run_command("{example} --answers one.csv --answers two.csv")
      == CommandResult { exit_code: 2, stderr }
  })
}

test "an answer without an id is refused" with scenarios {
  with_example(() => {
    write_file("one.csv", "id,answer\n,same\n")
    stderr = "envelopes: one.csv: row 2: the answer has no id\n"
    expect run_command("{example} --answers one.csv") == CommandResult { exit_code: 2, stderr }
  })
}

test "a row's place has its list's folder only if the two lists have one name" with scenarios {
  with_example(() => {
    write_file("bride/list.csv", bride)
    write_file("groom/list.csv", groom)
    expect run_command("wedding.txt bride/list.csv groom/list.csv").stdout
      .contains("From: bride/list.csv row 3, groom/list.csv row 3\n")
    expect run_command("wedding.txt bride/list.csv groom.csv").stdout
      .contains("From: list.csv row 3, groom.csv row 3\n")
  })
}

test "the problems in both lists are reported, and nothing is printed" with scenarios {
  with_example(() => {
    write_file("bad.csv", "guests,address,ceremonies\nAnil Rao,,Haldi\n")
    stderr = """
      envelopes: bad.csv: row 2: "Haldi" isn't a ceremony in the wedding file
      envelopes: gone.csv: no such file or folder

      """
    expect run_command("wedding.txt bad.csv gone.csv") == CommandResult { exit_code: 2, stderr }
  })
}

test "a list that isn't UTF-8 is refused" with scenarios {
  with_example(() => {
    write_file("bride.csv", [0xff, 0xfe])
    result = run_command(example)
    expect result.exit_code == 2 and result.stderr.ends_with("save it as UTF-8\n")
  })
}

test "a reader that goes away ends the tool with 141" with scenarios {
  with_example(() => {
    process = start_command(example)
    process.close_output()
    expect process.wait_for_exit(1m) == 141
  })
}

// Changes one byte of a valid list, or cuts the list short there.
test "a damaged list is planned or refused" (position: u16, new_byte: u8?) {
  var damaged = copy bride.bytes
  at = Int(position) % damaged.size
  if new_byte is some(byte) { damaged[at] = byte } else { damaged.truncate(at) }
  supplied = wedding.parse(wedding_file)
  rows = lists.parse(damaged.utf8_lossy(), :first, "a", supplied) catch Problems(_) { return }
  made = plan.make(rows + lists.parse(groom, :second, "b", supplied), supplied, Inquiry.new())
  expect report.text(made).contains("Rohan")
}

// Runs the command on a wedding file, two lists and any other files.
fn expect_command(files: [(Str, Str)], options: Str, expected: CommandResult) {
  scenarios.run(main, autostart: false, () => {
    write_file("wedding.txt", "ceremony: Sangeet\nceremony: Wedding\n")
    for (name, text) in files { write_file(name, text) }
    expect run_command("wedding.txt a.csv b.csv {options}".trim()) == expected
  })
}

// Runs the command on these rows of two lists, and of a sheet of answers.
fn expect_run(
  first: Str,
  second: Str,
  expected: CommandResult,
  answered: Str = "",
  options: Str = "",
) {
  (a, b, sheet) = (header + first, header + second, "id,answer\n{answered}")
  files: List<(Str, Str)> = [("a.csv", a), ("b.csv", b), ("answers.csv", sheet)]
  expect_command(files, "--answers answers.csv {options}", expected)
}

test "a family stays with the name that it was written after" with scenarios {
  first = row("Mr. Anil Das and family & Mr. Ravi Das and family")
    + row("Mr. Anil Sen and family, Mr. Ravi Sen", elsewhere)
  second = row("Mr. Ravi Das", home, "Sangeet")
  stdout = """
    READY TO PRINT

    ENVELOPES: 2

    1. Mr. Anil Das and family & Mr. Ravi Das and family
       12 MG Road, Pune
       Cards: Sangeet (only for Mr. Ravi Das), Wedding
       From: a.csv row 2, b.csv row 2

    2. Mr. Anil Sen and family, Mr. Ravi Sen
       7 Park Street, Kolkata
       Cards: Wedding
       From: a.csv row 3

    CEREMONY      INSERT CARDS  HEADCOUNT
    Sangeet                  1          1
    Wedding                  2    6 to 12
    Any ceremony                  6 to 12

    A family of unknown size is counted as 1 to 4 more.

    TO NARROW THE HEADCOUNT, AT ANY TIME: 2

    size-ac2ffcdfc2
       How many who aren't named in either list come with "Mr. Anil Das and family & Mr. Ravi Das and family" (a.csv row 2; 12 MG Road, Pune)?

    size-21c4457f1b
       How many who aren't named in either list come with "Mr. Anil Sen and family, Mr. Ravi Sen" (a.csv row 3; 7 Park Street, Kolkata)?

    """
  expect_run(first, second, CommandResult { exit_code: 0, stdout })
}

test "children who are named are guests" with scenarios {
  first = row("Mr. Anil Rao with sons Ravi and Raj")
  second = row("Mr. & Mrs. Vijay Jain with children Karan & Priya", elsewhere, "Sangeet, Wedding")
  stdout = """
    READY TO PRINT

    ENVELOPES: 2

    1. Mr. Anil Rao with sons Ravi and Raj
       12 MG Road, Pune
       Cards: Wedding
       From: a.csv row 2

    2. Mr. & Mrs. Vijay Jain with children Karan & Priya
       7 Park Street, Kolkata
       Cards: Sangeet, Wedding
       From: b.csv row 2

    CEREMONY      INSERT CARDS  HEADCOUNT
    Sangeet                  1          4
    Wedding                  2          7
    Any ceremony                        7

    """
  expect_run(first, second, CommandResult { exit_code: 0, stdout })
}

test "a named child is matched with the other list" with scenarios {
  first = row("Mr. Anil Rao with sons Ravi Rao and Karan Rao", home, "Sangeet, Wedding")
  second = row("Ravi Rao")
  stdout = """
    READY TO PRINT

    ENVELOPES: 1

    1. Mr. Anil Rao with sons Ravi Rao and Karan Rao
       12 MG Road, Pune
       Cards: Sangeet, Wedding
       From: a.csv row 2, b.csv row 2

    CEREMONY      INSERT CARDS  HEADCOUNT
    Sangeet                  1          3
    Wedding                  1          3
    Any ceremony                        3

    """
  expect_run(first, second, CommandResult { exit_code: 0, stdout })
}

test "names in brackets after a family are refused" with scenarios {
  first = row("Mr. Anil Jain and family (Ravi, Raj)")
  second = ""
  expect_run(first, second, CommandResult {
    exit_code: 2,
    stderr: "envelopes: a.csv: row 2: it isn't clear whether the names in brackets are the whole family; write \"Anil Rao with Ravi and Raj\" if they are, or \"Anil Rao, Ravi, Raj and family\" if not\n",
  })
}

test "the families are asked whether a guest is one of the kids" with scenarios {
  first = row("Mr. Amit Shah and 2 kids")
  second = row("Mr. Amit Shah & Mrs. Rita Shah", home, "Sangeet")
  stdout = """
    DRAFT: 1 envelope on hold, for 1 question

    ENVELOPES: 1

    1. Mr. Amit Shah & Mrs. Rita Shah and 2 kids
       12 MG Road, Pune
       Cards: Sangeet (only for Mr. Amit Shah & Mrs. Rita Shah), Wedding
       From: a.csv row 2, b.csv row 2
       On hold for: size-3e2b745a21

    CEREMONY      INSERT CARDS  HEADCOUNT
    Sangeet                  1          2
    Wedding                  1     3 to 4
    Any ceremony                   3 to 4

    TO SETTLE BEFORE PRINTING: 1

    size-3e2b745a21
       How many who aren't named in either list come with "Mr. Amit Shah and 2 kids" (a.csv row 2; 12 MG Road, Pune)?

    """
  expect_run(first, second, CommandResult { exit_code: 1, stdout })
}

test "the answer says how the kids are printed" with scenarios {
  first = row("Mr. Amit Shah and 2 kids")
    + row("Mr. Vijay Jain and 2 kids", elsewhere)
    + row("Mr. Mohan Das +2", "4 Temple Road, Chennai")
  second = row("Mr. Amit Shah & Mrs. Rita Shah")
    + row("Mr. Vijay Jain & Master Karan Jain", elsewhere)
    + row("Mr. Mohan Das & Mrs. Gita Das", "4 Temple Road, Chennai")
  stdout = """
    READY TO PRINT

    ENVELOPES: 3

    1. Mr. Amit Shah & Mrs. Rita Shah and 2 kids
       12 MG Road, Pune
       Cards: Wedding
       From: a.csv row 2, b.csv row 2

    2. Mr. Vijay Jain & Master Karan Jain +1
       7 Park Street, Kolkata
       Cards: Wedding
       From: a.csv row 3, b.csv row 3

    3. Mr. Mohan Das & Mrs. Gita Das +1
       4 Temple Road, Chennai
       Cards: Wedding
       From: a.csv row 4, b.csv row 4

    CEREMONY      INSERT CARDS  HEADCOUNT
    Sangeet                  0          0
    Wedding                  3         10
    Any ceremony                       10

    """
  expect_run(
    first,
    second,
    CommandResult { exit_code: 0, stdout },
    "size-3e2b745a21,2\nsize-63dba227eb,1\n",
  )
}

test "an answer that would lose a child is refused" with scenarios {
  first = row("Mr. Amit Shah and 2 kids")
  second = row("Mr. Amit Shah & Mrs. Rita Shah", home, "Sangeet")
  expect_run(
    first,
    second,
    CommandResult {
      exit_code: 2,
      stderr: "envelopes: the answer to size-3e2b745a21 can't be right, as the lists need it to be one number, 1 to 2. It asks: How many who aren't named in either list come with \"Mr. Amit Shah and 2 kids\" (a.csv row 2; 12 MG Road, Pune)?\n",
    },
    "size-3e2b745a21,0\n",
  )
}

test "letters after a name aren't a guest" with scenarios {
  first =
    row("Shri Anil Rao, I.A.S.") + row("Dr. Vijay Shah, Ph.D. & Mr. Vijay Shah, Jr.", elsewhere)
  second = row("Shri Anil Rao", home, "Sangeet")
  stdout = """
    READY TO PRINT

    ENVELOPES: 2

    1. Shri Anil Rao, I.A.S.
       12 MG Road, Pune
       Cards: Sangeet, Wedding
       From: a.csv row 2, b.csv row 2

    2. Dr. Vijay Shah, Ph.D. & Mr. Vijay Shah, Jr.
       7 Park Street, Kolkata
       Cards: Wedding
       From: a.csv row 3

    CEREMONY      INSERT CARDS  HEADCOUNT
    Sangeet                  1          1
    Wedding                  2          3
    Any ceremony                        3

    """
  expect_run(first, second, CommandResult { exit_code: 0, stdout })
}

test "a bare name isn't merged with a woman's or a child's" with scenarios {
  first = row("Anil Rao") + row("Dr. Vijay Shah", elsewhere)
  second = row("Mrs. Anil Rao", home, "Sangeet") + row("Master Vijay Shah", elsewhere, "Sangeet")
  stdout = """
    DRAFT: 4 envelopes on hold, for 2 questions

    ENVELOPES: 4

    1. Anil Rao
       12 MG Road, Pune
       Cards: Wedding
       From: a.csv row 2
       On hold for: person-87a380e28a

    2. Dr. Vijay Shah
       7 Park Street, Kolkata
       Cards: Wedding
       From: a.csv row 3
       On hold for: person-3d785f31a4

    3. Mrs. Anil Rao
       12 MG Road, Pune
       Cards: Sangeet
       From: b.csv row 2
       On hold for: person-87a380e28a

    4. Master Vijay Shah
       7 Park Street, Kolkata
       Cards: Sangeet
       From: b.csv row 3
       On hold for: person-3d785f31a4

    CEREMONY      INSERT CARDS  HEADCOUNT
    Sangeet                  2          2
    Wedding                  2          2
    Any ceremony                   2 to 4

    TO SETTLE BEFORE PRINTING: 2

    person-87a380e28a
       Is "Anil Rao" (a.csv row 2; 12 MG Road, Pune) the same person as "Mrs. Anil Rao" (b.csv row 2; 12 MG Road, Pune)?
       - same: one guest, with the invitations from both rows
       - different: two guests

    person-3d785f31a4
       Is "Dr. Vijay Shah" (a.csv row 3; 7 Park Street, Kolkata) the same person as "Master Vijay Shah" (b.csv row 3; 7 Park Street, Kolkata)?
       - same: one guest, with the invitations from both rows
       - different: two guests

    """
  expect_run(first, second, CommandResult { exit_code: 1, stdout })
}

test "the families say whether a bare name is the wife's" with scenarios {
  first = row("Anil Rao")
    + row("Sita Sen", elsewhere)
    + row("Mohan Das", "4 Temple Road, Chennai", "Sangeet")
  second = row("Mrs. Anil Rao", home, "Sangeet, Wedding")
    + row("Mrs. Sita Sen", elsewhere, "Sangeet")
    + row("Mr. & Mrs. Mohan Das", "4 Temple Road, Chennai")
  stdout = """
    READY TO PRINT

    ENVELOPES: 3

    1. Anil Rao & Mrs. Anil Rao
       12 MG Road, Pune
       Cards: Sangeet (only for Mrs. Anil Rao), Wedding
       From: a.csv row 2, b.csv row 2

    2. Mrs. Sita Sen
       7 Park Street, Kolkata
       Cards: Sangeet, Wedding
       From: a.csv row 3, b.csv row 3

    3. Mr. & Mrs. Mohan Das
       4 Temple Road, Chennai
       Cards: Sangeet (only for Mr. Mohan Das), Wedding
       From: a.csv row 4, b.csv row 4

    CEREMONY      INSERT CARDS  HEADCOUNT
    Sangeet                  3          3
    Wedding                  3          5
    Any ceremony                        5

    """
  expect_run(
    first,
    second,
    CommandResult { exit_code: 0, stdout },
    "person-87a380e28a,different\nhousehold-5ed1da8b52,together\nperson-a4055c6f68,same\n",
  )
}

test "namesakes are asked about if their address has no number but its PIN code" with scenarios {
  first = row("Mr. Anil Rao", "Andheri West, Mumbai 400058")
    + row("Mr. Vijay Shah", "12 MG Road, Pune 411001")
    + row("Mr. Mohan Das", "Kothrud, Pune - 411 038")
  second = row("Mr. Anil Rao", "Andheri West, Mumbai 400058", "Sangeet")
    + row("Mr. Vijay Shah", "12 MG Road, Pune 411001", "Sangeet")
    + row("Mr. Mohan Das", "Kothrud, Pune - 411 038", "Sangeet")
  stdout = """
    DRAFT: 4 envelopes on hold, for 2 questions

    ENVELOPES: 5

    1. Mr. Anil Rao
       Andheri West, Mumbai 400058
       Cards: Wedding
       From: a.csv row 2
       On hold for: person-7f2d11053d

    2. Mr. Vijay Shah
       12 MG Road, Pune 411001
       Cards: Sangeet, Wedding
       From: a.csv row 3, b.csv row 3

    3. Mr. Mohan Das
       Kothrud, Pune - 411 038
       Cards: Wedding
       From: a.csv row 4
       On hold for: person-d6898b31b4

    4. Mr. Anil Rao
       Andheri West, Mumbai 400058
       Cards: Sangeet
       From: b.csv row 2
       On hold for: person-7f2d11053d

    5. Mr. Mohan Das
       Kothrud, Pune - 411 038
       Cards: Sangeet
       From: b.csv row 4
       On hold for: person-d6898b31b4

    CEREMONY      INSERT CARDS  HEADCOUNT
    Sangeet                  3          3
    Wedding                  3          3
    Any ceremony                   3 to 5

    TO SETTLE BEFORE PRINTING: 2

    person-7f2d11053d
       Is "Mr. Anil Rao" (a.csv row 2; Andheri West, Mumbai 400058) the same person as "Mr. Anil Rao" (b.csv row 2; Andheri West, Mumbai 400058)?
       - same: one guest, with the invitations from both rows
       - different: two guests

    person-d6898b31b4
       Is "Mr. Mohan Das" (a.csv row 4; Kothrud, Pune - 411 038) the same person as "Mr. Mohan Das" (b.csv row 4; Kothrud, Pune - 411 038)?
       - same: one guest, with the invitations from both rows
       - different: two guests

    """
  expect_run(first, second, CommandResult { exit_code: 1, stdout })
}

test "cards that go by hand aren't asked about as a household" with scenarios {
  first = row("Mr. Anil Rao", "To be given BY HAND")
    + row("Mr. Mohan Pai", "Shanti Niwas, Temple Road, Udupi")
  second = row("Mr. Vijay Shah", "To be given BY HAND", "Sangeet")
    + row("Mr. Kiran Pai", "Shanti Niwas, Temple Road, Udupi")
  stdout = """
    DRAFT: 4 envelopes on hold, for 3 questions

    ENVELOPES: 4

    1. Mr. Anil Rao
       To be given BY HAND
       Cards: Wedding
       From: a.csv row 2
       On hold for: address-ecc4994ecf

    2. Mr. Mohan Pai
       Shanti Niwas, Temple Road, Udupi
       Cards: Wedding
       From: a.csv row 3
       On hold for: household-2dbe96702e

    3. Mr. Vijay Shah
       To be given BY HAND
       Cards: Sangeet
       From: b.csv row 2
       On hold for: address-eb3c7f2f87

    4. Mr. Kiran Pai
       Shanti Niwas, Temple Road, Udupi
       Cards: Wedding
       From: b.csv row 3
       On hold for: household-2dbe96702e

    CEREMONY      INSERT CARDS  HEADCOUNT
    Sangeet                  1          1
    Wedding                  3          3
    Any ceremony                        4

    TO SETTLE BEFORE PRINTING: 3

    household-2dbe96702e
       Are "Mr. Mohan Pai" (a.csv row 3; Shanti Niwas, Temple Road, Udupi) and "Mr. Kiran Pai" (b.csv row 3; Shanti Niwas, Temple Road, Udupi) one household?
       - together: one household, with one envelope
       - own: one family, counted once and invited together, but separate envelopes
       - apart: separate households, with separate envelopes

    address-ecc4994ecf
       "Mr. Anil Rao" (a.csv row 2; To be given BY HAND) has no full address. Can it be added to the list?
       - by-hand: no, print it as it is

    address-eb3c7f2f87
       "Mr. Vijay Shah" (b.csv row 2; To be given BY HAND) has no full address. Can it be added to the list?
       - by-hand: no, print it as it is

    """
  expect_run(first, second, CommandResult { exit_code: 1, stdout })
}

test "a name after a word for several people and a comma is refused" with scenarios {
  first = row("Mr. Vijay Shah", elsewhere) + row("Mr. Anil Rao with sons, Ravi and Raj")
  expect_run(first, "", CommandResult {
    exit_code: 2,
    stderr: "envelopes: a.csv: row 3: it isn't clear whether \"Ravi\" names \"sons\"; leave out the comma and any number if so, or else put & there\n",
  })
}

test "one word before \"sah parivar\" is a guest, and \"Advocate\" isn't" with scenarios {
  first = row("Raj sah parivar") + row("Sharma parivar", elsewhere, "Sangeet")
  second = row("Shri Anil Rao, Advocate", "4 Temple Road, Chennai", "Sangeet")
  stdout = """
    READY TO PRINT

    ENVELOPES: 3

    1. Raj sah parivar
       12 MG Road, Pune
       Cards: Wedding
       From: a.csv row 2

    2. Sharma parivar
       7 Park Street, Kolkata
       Cards: Sangeet
       From: a.csv row 3

    3. Shri Anil Rao, Advocate
       4 Temple Road, Chennai
       Cards: Sangeet
       From: b.csv row 2

    CEREMONY      INSERT CARDS  HEADCOUNT
    Sangeet                  2     2 to 5
    Wedding                  1     2 to 5
    Any ceremony                  4 to 10

    A family of unknown size is counted as 1 to 4 more.

    TO NARROW THE HEADCOUNT, AT ANY TIME: 2

    size-e49b9a185e
       How many who aren't named in either list come with "Raj sah parivar" (a.csv row 2; 12 MG Road, Pune)?

    size-c2284b1ed6
       How many who aren't named in either list come with "Sharma parivar" (a.csv row 3; 7 Park Street, Kolkata)?

    """
  expect_run(first, second, CommandResult { exit_code: 0, stdout })
}

test "a guest is printed even if their name is part of another's" with scenarios {
  first = row("Mr. Mohan Rao & Ravindra")
  second = row("Mr. Mohan Rao & Ravi", home, "Sangeet")
  stdout = """
    READY TO PRINT

    ENVELOPES: 1

    1. Mr. Mohan Rao & Ravindra, Ravi
       12 MG Road, Pune
       Cards: Sangeet (only for Mr. Mohan Rao & Ravi), Wedding (only for Mr. Mohan Rao & Ravindra)
       From: a.csv row 2, b.csv row 2

    CEREMONY      INSERT CARDS  HEADCOUNT
    Sangeet                  1          2
    Wedding                  1          2
    Any ceremony                        3

    """
  expect_run(first, second, CommandResult { exit_code: 0, stdout }, "person-e6c13ec487,different\n")
}

test "a son is asked about, however his parents' address is written" with scenarios {
  first =
    row("Mr. & Mrs. Anil Rao and family", "12 MG Road, Kothrud, Pune 411038", "Sangeet, Wedding")
  second = row("Mr. Rohan Rao", "H.No. 12, M.G. Rd, Pune", "Wedding")
  stdout = """
    DRAFT: 2 envelopes on hold, for 1 question

    ENVELOPES: 2

    1. Mr. & Mrs. Anil Rao and family
       12 MG Road, Kothrud, Pune 411038
       Cards: Sangeet, Wedding
       From: a.csv row 2
       On hold for: household-79a15f0d69

    2. Mr. Rohan Rao
       H.No. 12, M.G. Rd, Pune
       Cards: Wedding
       From: b.csv row 2
       On hold for: household-79a15f0d69

    CEREMONY      INSERT CARDS  HEADCOUNT
    Sangeet                  1     3 to 6
    Wedding                  2     3 to 7
    Any ceremony                   3 to 7

    A family of unknown size is counted as 1 to 4 more.

    TO SETTLE BEFORE PRINTING: 1

    household-79a15f0d69
       Is "Mr. Rohan Rao" (b.csv row 2; H.No. 12, M.G. Rd, Pune) part of the family in "Mr. & Mrs. Anil Rao and family" (a.csv row 2; 12 MG Road, Kothrud, Pune 411038)?
       - together: one household, with one envelope
       - own: one family, counted once and invited together, but separate envelopes
       - apart: separate households, with separate envelopes

    TO NARROW THE HEADCOUNT, AT ANY TIME: 1

    size-ae31aee9f8
       How many who aren't named in either list come with "Mr. & Mrs. Anil Rao and family" (a.csv row 2; 12 MG Road, Kothrud, Pune 411038)?

    """
  expect_run(first, second, CommandResult { exit_code: 1, stdout })
}

test "rows that are joined at alike addresses go to the one that's chosen" with scenarios {
  first =
    row("Mr. & Mrs. Anil Rao and family", "12 MG Road, Kothrud, Pune 411038", "Sangeet, Wedding")
  second = row("Mr. Rohan Rao", "H.No. 12, M.G. Rd, Pune", "Wedding")
  stdout = """
    READY TO PRINT

    ENVELOPES: 1

    1. Mr. & Mrs. Anil Rao, Mr. Rohan Rao and family
       12 MG Road, Kothrud, Pune 411038
       Cards: Sangeet, Wedding
       From: a.csv row 2, b.csv row 2

    CEREMONY      INSERT CARDS  HEADCOUNT
    Sangeet                  1     3 to 6
    Wedding                  1     3 to 6
    Any ceremony                   3 to 6

    A family of unknown size is counted as 1 to 4 more.

    TO NARROW THE HEADCOUNT, AT ANY TIME: 1

    size-ae31aee9f8
       How many who aren't named in either list come with "Mr. & Mrs. Anil Rao and family" (a.csv row 2; 12 MG Road, Kothrud, Pune 411038)?

    """
  expect_run(
    first,
    second,
    CommandResult { exit_code: 0, stdout },
    "household-79a15f0d69,together\naddress-2f3cf30653,1\n",
  )
}

test "other flats, towns and houses aren't alike" with scenarios {
  first = row("Mr. Amit Shah", "Flat 3, 7 Park Street, Kolkata", "Sangeet")
    + row("Mr. Anil Rao", "12 MG Road, Pune 411001", "Sangeet")
    + row("Mr. Alok Jain", "1st Floor, Shanti Niwas, Udupi", "Sangeet")
    + row("Mr. Arun Gill", "17 Sector 17, Chandigarh", "Sangeet")
  second = row("Mr. Vijay Shah", "Flat 4, 7 Park Street, Kolkata", "Wedding")
    + row("Mr. Rohan Rao", "12 MG Road, Bengaluru 560001", "Wedding")
    + row("Mr. Mohan Jain", "1st Floor, 9 Lake Road, Udupi", "Wedding")
    + row("Mr. Karan Gill", "45 Sector 17, Chandigarh", "Wedding")
  stdout = """
    READY TO PRINT

    ENVELOPES: 8

    1. Mr. Amit Shah
       Flat 3, 7 Park Street, Kolkata
       Cards: Sangeet
       From: a.csv row 2

    2. Mr. Anil Rao
       12 MG Road, Pune 411001
       Cards: Sangeet
       From: a.csv row 3

    3. Mr. Alok Jain
       1st Floor, Shanti Niwas, Udupi
       Cards: Sangeet
       From: a.csv row 4

    4. Mr. Arun Gill
       17 Sector 17, Chandigarh
       Cards: Sangeet
       From: a.csv row 5

    5. Mr. Vijay Shah
       Flat 4, 7 Park Street, Kolkata
       Cards: Wedding
       From: b.csv row 2

    6. Mr. Rohan Rao
       12 MG Road, Bengaluru 560001
       Cards: Wedding
       From: b.csv row 3

    7. Mr. Mohan Jain
       1st Floor, 9 Lake Road, Udupi
       Cards: Wedding
       From: b.csv row 4

    8. Mr. Karan Gill
       45 Sector 17, Chandigarh
       Cards: Wedding
       From: b.csv row 5

    CEREMONY      INSERT CARDS  HEADCOUNT
    Sangeet                  4          4
    Wedding                  4          4
    Any ceremony                        8

    """
  expect_run(first, second, CommandResult { exit_code: 0, stdout })
}

test "a link that only one row has is refused" with scenarios {
  parents = "12 MG Road, Kothrud, Pune 411038"
  first = row("Mr. & Mrs. Anil Rao and family", parents, "Sangeet, Wedding", "rao")
    + row("Mr. Vijay Shah", "3 Lake Road, Kolkata", "Wedding", "shha")
  second = row("Mr. Rohan Rao", "88 Hill Road, Bengaluru", "Wedding", "rao")
  stderr = "envelopes: a.csv row 3: no other row has the link \"shha\"\n"
  expect_run(first, second, CommandResult { exit_code: 2, stderr })
}

test "a link isn't blamed for a row that couldn't be read" with scenarios {
  stderr = "envelopes: b.csv: row 2: nobody is named\n"
  expect_run(row("Anil Rao", link: "rao"), row("", link: "rao"), CommandResult {
    exit_code: 2,
    stderr,
  })
}

test "linked rows are asked about, wherever they live" with scenarios {
  first = row(
    "Mr. & Mrs. Anil Rao and family",
    "12 MG Road, Kothrud, Pune 411038",
    "Sangeet, Wedding",
    "Rao",
  )
    + row("Smt. Kamla Shah", "7 Park Street, Kolkata", "Wedding", "shah 1")
    + row("Mr. Vijay Shah", "3 Lake Road, Kolkata", "Wedding", "Shah 1")
  second = row("Mr. Rohan Rao", "88 Hill Road, Bengaluru", "Wedding", " rao ")
  stdout = """
    DRAFT: 2 envelopes on hold, for 1 question

    ENVELOPES: 4

    1. Mr. & Mrs. Anil Rao and family
       12 MG Road, Kothrud, Pune 411038
       Cards: Sangeet, Wedding
       From: a.csv row 2

    2. Smt. Kamla Shah
       7 Park Street, Kolkata
       Cards: Wedding
       From: a.csv row 3
       On hold for: household-906faefbb0

    3. Mr. Vijay Shah
       3 Lake Road, Kolkata
       Cards: Wedding
       From: a.csv row 4
       On hold for: household-906faefbb0

    4. Mr. Rohan Rao
       88 Hill Road, Bengaluru
       Cards: Sangeet, Wedding
       From: b.csv row 2

    CEREMONY      INSERT CARDS  HEADCOUNT
    Sangeet                  2     3 to 6
    Wedding                  4     5 to 8
    Any ceremony                   5 to 8

    A family of unknown size is counted as 1 to 4 more.

    TO SETTLE BEFORE PRINTING: 1

    household-906faefbb0
       Are "Smt. Kamla Shah" (a.csv row 3; 7 Park Street, Kolkata) and "Mr. Vijay Shah" (a.csv row 4; 3 Lake Road, Kolkata) one household?
       - together: one household, with one envelope
       - own: one family, counted once and invited together, but separate envelopes
       - apart: separate households, with separate envelopes

    TO NARROW THE HEADCOUNT, AT ANY TIME: 1

    size-ae31aee9f8
       How many who aren't named in either list come with "Mr. & Mrs. Anil Rao and family" (a.csv row 2; 12 MG Road, Kothrud, Pune 411038)?

    """
  expect_run(first, second, CommandResult { exit_code: 1, stdout }, "household-0124b53f13,own\n")
}

test "trusting addresses hides no question about alike ones" with scenarios {
  first = row("Mr. Vijay Shah", "Flat 3, 7 Park Street, Kolkata", "Sangeet")
    + row("Mr. Rajesh Jain", "#45, Sec-17, Chandigarh", "Sangeet")
  second = row("Mr. Vijay Shah", "7 Park Street, near Post Office, Kolkata", "Wedding")
    + row("Mr. R. Jain", "House 45, Sector 17, Chandigarh 160017", "Wedding")
  stdout = """
    DRAFT: 4 envelopes on hold, for 2 questions

    ENVELOPES: 4

    1. Mr. Vijay Shah
       Flat 3, 7 Park Street, Kolkata
       Cards: Sangeet
       From: a.csv row 2
       On hold for: person-486d283bd1

    2. Mr. Rajesh Jain
       #45, Sec-17, Chandigarh
       Cards: Sangeet
       From: a.csv row 3
       On hold for: person-caa7e16388

    3. Mr. Vijay Shah
       7 Park Street, near Post Office, Kolkata
       Cards: Wedding
       From: b.csv row 2
       On hold for: person-486d283bd1

    4. Mr. R. Jain
       House 45, Sector 17, Chandigarh 160017
       Cards: Wedding
       From: b.csv row 3
       On hold for: person-caa7e16388

    CEREMONY      INSERT CARDS  HEADCOUNT
    Sangeet                  2          2
    Wedding                  2          2
    Any ceremony                   2 to 4

    TO SETTLE BEFORE PRINTING: 2

    person-486d283bd1
       Is "Mr. Vijay Shah" (a.csv row 2; Flat 3, 7 Park Street, Kolkata) the same person as "Mr. Vijay Shah" (b.csv row 2; 7 Park Street, near Post Office, Kolkata)?
       - same: one guest, with the invitations from both rows
       - different: two guests

    person-caa7e16388
       Is "Mr. Rajesh Jain" (a.csv row 3; #45, Sec-17, Chandigarh) the same person as "Mr. R. Jain" (b.csv row 3; House 45, Sector 17, Chandigarh 160017)?
       - same: one guest, with the invitations from both rows
       - different: two guests

    """
  expect_run(first, second, CommandResult { exit_code: 1, stdout }, options: "--trust-addresses")
}

test "trusted namesakes are two guests, unless there's a second name or no house number"
    with scenarios {
  first = row("Mr. & Mrs. Amit Shah", "7 Park Street, Kolkata", "Sangeet")
    + row("Mr. Anil Rao & Mrs. Sita Rao", "12 MG Road, Pune", "Sangeet")
    + row("Mr. Alok Jain", "5 Mall Road, Jaipur", "Sangeet")
  second = row("Mr. & Mrs. Amit Shah", "3 Lake Road, Surat", "Wedding")
    + row("Mr. Anil Rao & Mrs. Sita Rao", "88 Hill Road, Pune", "Wedding")
    + row("Mr. Alok Jain", "Malviya Nagar, Jaipur", "Wedding")
  stdout = """
    DRAFT: 4 envelopes on hold, for 3 questions

    ENVELOPES: 6

    1. Mr. & Mrs. Amit Shah
       7 Park Street, Kolkata
       Cards: Sangeet
       From: a.csv row 2

    2. Mr. Anil Rao & Mrs. Sita Rao
       12 MG Road, Pune
       Cards: Sangeet
       From: a.csv row 3
       On hold for: person-dcb16a3457, person-f9da627dfc

    3. Mr. Alok Jain
       5 Mall Road, Jaipur
       Cards: Sangeet
       From: a.csv row 4
       On hold for: person-ee35185482

    4. Mr. & Mrs. Amit Shah
       3 Lake Road, Surat
       Cards: Wedding
       From: b.csv row 2

    5. Mr. Anil Rao & Mrs. Sita Rao
       88 Hill Road, Pune
       Cards: Wedding
       From: b.csv row 3
       On hold for: person-dcb16a3457, person-f9da627dfc

    6. Mr. Alok Jain
       Malviya Nagar, Jaipur
       Cards: Wedding
       From: b.csv row 4
       On hold for: person-ee35185482

    CEREMONY      INSERT CARDS  HEADCOUNT
    Sangeet                  3          5
    Wedding                  3          5
    Any ceremony                  7 to 10

    TO SETTLE BEFORE PRINTING: 3

    person-dcb16a3457
       Is Mr. Anil Rao in "Mr. Anil Rao & Mrs. Sita Rao" (a.csv row 3; 12 MG Road, Pune) the same person as Mr. Anil Rao in "Mr. Anil Rao & Mrs. Sita Rao" (b.csv row 3; 88 Hill Road, Pune)?
       - same: one guest, with the invitations from both rows
       - different: two guests

    person-f9da627dfc
       Is Mrs. Sita Rao in "Mr. Anil Rao & Mrs. Sita Rao" (a.csv row 3; 12 MG Road, Pune) the same person as Mrs. Sita Rao in "Mr. Anil Rao & Mrs. Sita Rao" (b.csv row 3; 88 Hill Road, Pune)?
       - same: one guest, with the invitations from both rows
       - different: two guests

    person-ee35185482
       Is "Mr. Alok Jain" (a.csv row 4; 5 Mall Road, Jaipur) the same person as "Mr. Alok Jain" (b.csv row 4; Malviya Nagar, Jaipur)?
       - same: one guest, with the invitations from both rows
       - different: two guests

    """
  expect_run(first, second, CommandResult { exit_code: 1, stdout }, options: "--trust-addresses")
}

test "an answer about trusted namesakes stands" with scenarios {
  first = row("Mr. Amit Shah", "7 Park Street, Kolkata", "Sangeet")
    + row("Mr. Alok Jain", "5 Mall Road, Jaipur", "Sangeet")
  second = row("Mr. Amit Shah", "3 Lake Road, Surat", "Wedding")
    + row("Mr. Alok Jain", "21 Tilak Marg, Indore", "Wedding")
  stdout = """
    READY TO PRINT

    ENVELOPES: 3

    1. Mr. Amit Shah
       3 Lake Road, Surat
       Cards: Sangeet, Wedding
       From: a.csv row 2, b.csv row 2

    2. Mr. Alok Jain
       5 Mall Road, Jaipur
       Cards: Sangeet
       From: a.csv row 3

    3. Mr. Alok Jain
       21 Tilak Marg, Indore
       Cards: Wedding
       From: b.csv row 3

    CEREMONY      INSERT CARDS  HEADCOUNT
    Sangeet                  2          2
    Wedding                  2          2
    Any ceremony                        3

    """
  expect_run(
    first,
    second,
    CommandResult { exit_code: 0, stdout },
    "person-df14ed87ca,same\naddress-0d516abb66,2\n",
    options: "--trust-addresses",
  )
}

test "both sheets follow --trust-addresses" with scenarios {
  with_example(() => {
    write_file("bride.csv", header + row("Amit Shah"))
    write_file("groom.csv", header + row("Amit Shah", elsewhere))
    command = "{example} --csv {each("questions", "envelopes")}"
    expect run_command(command).stdout.contains("person-")
    trusted = run_command("{command} --trust-addresses")
    expect trusted.exit_code == 0 and not trusted.stdout.contains("person-")
  })
}

test "an envelope with two preferred rows is asked about as usual" with scenarios {
  first = row("Shri Anil Rao", "12 MG Road, Pune", "Sangeet")
    + row("Dr. Anil Rao", "12 MG Road, Pune", "Wedding")
  second = row("Mr. Anil Rao", "12 MG Road, Pune", "Wedding")
  stdout = """
    DRAFT: 1 envelope on hold, for 1 question

    ENVELOPES: 1

    1. Shri Anil Rao
       12 MG Road, Pune
       Cards: Sangeet, Wedding
       From: a.csv row 2, a.csv row 3, b.csv row 2
       On hold for: name-13ca6339db

    CEREMONY      INSERT CARDS  HEADCOUNT
    Sangeet                  1          1
    Wedding                  1          1
    Any ceremony                        1

    TO SETTLE BEFORE PRINTING: 1

    name-13ca6339db
       How should this guest's name be printed?
       - 1: "Shri Anil Rao" (a.csv row 2)
       - 2: "Dr. Anil Rao" (a.csv row 3)
       - 3: "Mr. Anil Rao" (b.csv row 2)

    """
  expect_run(first, second, CommandResult { exit_code: 1, stdout }, options: "--prefer first")
}

test "--prefer takes only first or second" with scenarios {
  with_example(() => {
    result = run_command("{example} --prefer {each("both", "bride.csv", "1", "")}".trim())
    expect result.exit_code == 2 and result.stdout == "" and result.stderr.contains("--prefer")
  })
}

test "--prefer settles the name and the family" with scenarios {
  first = row("Shri Anil Rao sah parivar", "12 MG Road, Pune", "Sangeet")
  second = row("Mr. Anil Rao and family", "12 MG Road, Pune", "Wedding")
  stdout = """
    READY TO PRINT

    ENVELOPES: 1

    1. Shri Anil Rao sah parivar
       12 MG Road, Pune
       Cards: Sangeet, Wedding
       From: a.csv row 2, b.csv row 2

    CEREMONY      INSERT CARDS  HEADCOUNT
    Sangeet                  1     2 to 5
    Wedding                  1     2 to 5
    Any ceremony                   2 to 5

    A family of unknown size is counted as 1 to 4 more.

    TO NARROW THE HEADCOUNT, AT ANY TIME: 1

    size-ecf3bf9eab
       How many who aren't named in either list come with "Shri Anil Rao sah parivar" (a.csv row 2; 12 MG Road, Pune)?

    """
  expect_run(first, second, CommandResult { exit_code: 0, stdout }, options: "--prefer first")
}

test "a card calls a guest what the preferred row does" with scenarios {
  first = row("Mr. Anil Rao", "H.No. 12, MG Road, Kothrud, Pune", "Sangeet, Wedding")
  second = row("Shri Anil Rao & Smt. Sita Rao", "12 MG Road, Pune", "Wedding")
  stdout = """
    READY TO PRINT

    ENVELOPES: 1

    1. Shri Anil Rao & Smt. Sita Rao
       12 MG Road, Pune
       Cards: Sangeet (only for Shri Anil Rao), Wedding
       From: a.csv row 2, b.csv row 2

    CEREMONY      INSERT CARDS  HEADCOUNT
    Sangeet                  1          1
    Wedding                  1          2
    Any ceremony                        2

    """
  expect_run(
    first,
    second,
    CommandResult { exit_code: 0, stdout },
    "person-e9036b7ea0,same\n",
    options: "--prefer second",
  )
}

test "a preferred row that goes by hand takes the other's address" with scenarios {
  first = row("Shri Anil Rao", "by hand", "Sangeet")
  second = row("Mr. Anil Rao", "12 MG Road, Pune", "Wedding")
  stdout = """
    READY TO PRINT

    ENVELOPES: 1

    1. Shri Anil Rao
       12 MG Road, Pune
       Cards: Sangeet, Wedding
       From: a.csv row 2, b.csv row 2

    CEREMONY      INSERT CARDS  HEADCOUNT
    Sangeet                  1          1
    Wedding                  1          1
    Any ceremony                        1

    """
  expect_run(
    first,
    second,
    CommandResult { exit_code: 0, stdout },
    "person-8d2694848d,same\n",
    options: "--prefer first",
  )
}

test "an answer stands, and the rest follows the preferred row" with scenarios {
  first = row("Shri Anil Rao sah parivar", "12 MG Road, Pune", "Sangeet")
  second = row("Mr. Anil Rao and family", "12 MG Road, Pune", "Wedding")
  stdout = """
    READY TO PRINT

    ENVELOPES: 1

    1. Shri Anil Rao and family
       12 MG Road, Pune
       Cards: Sangeet, Wedding
       From: a.csv row 2, b.csv row 2

    CEREMONY      INSERT CARDS  HEADCOUNT
    Sangeet                  1     2 to 5
    Wedding                  1     2 to 5
    Any ceremony                   2 to 5

    A family of unknown size is counted as 1 to 4 more.

    TO NARROW THE HEADCOUNT, AT ANY TIME: 1

    size-ecf3bf9eab
       How many who aren't named in either list come with "Shri Anil Rao sah parivar" (a.csv row 2; 12 MG Road, Pune)?

    """
  expect_run(
    first,
    second,
    CommandResult { exit_code: 0, stdout },
    "name-63c452c57b,1\n",
    options: "--prefer second",
  )
}

test "--prefer settles no question about who is who" with scenarios {
  first = row("Shri Anil Rao", "12 MG Road, Pune", "Wedding")
    + row("Mr. Amit Shah", "7 Park Street, Kolkata", "Wedding")
  second = row("Mr. Anil Rao", "12 MG Road, Pune", "Wedding")
    + row("Shri Amit Shah", "88 Hill Road, Bengaluru", "Sangeet")
  stdout = """
    DRAFT: 2 envelopes on hold, for 1 question

    ENVELOPES: 3

    1. Mr. Anil Rao
       12 MG Road, Pune
       Cards: Wedding
       From: a.csv row 2, b.csv row 2

    2. Mr. Amit Shah
       7 Park Street, Kolkata
       Cards: Wedding
       From: a.csv row 3
       On hold for: person-23ff46a343

    3. Shri Amit Shah
       88 Hill Road, Bengaluru
       Cards: Sangeet
       From: b.csv row 3
       On hold for: person-23ff46a343

    CEREMONY      INSERT CARDS  HEADCOUNT
    Sangeet                  1          1
    Wedding                  2          2
    Any ceremony                   2 to 3

    TO SETTLE BEFORE PRINTING: 1

    person-23ff46a343
       Is "Mr. Amit Shah" (a.csv row 3; 7 Park Street, Kolkata) the same person as "Shri Amit Shah" (b.csv row 3; 88 Hill Road, Bengaluru)?
       - same: one guest, with the invitations from both rows
       - different: two guests

    """
  expect_run(first, second, CommandResult { exit_code: 1, stdout }, options: "--prefer second")
}

test "the sheet of envelopes follows --prefer" with scenarios {
  first = row("Shri Anil Rao", home, "Sangeet")
  second = row("Mr. Anil Rao", "12 MG Road, Pune 411038", "Wedding")
  stdout = "\u{feff}number,wording,address,cards,on hold for\r\n"
    + "1,Shri Anil Rao,\"12 MG Road, Pune\",\"Sangeet, Wedding\",\r\n"
  expect_run(
    first,
    second,
    CommandResult { exit_code: 0, stdout },
    "person-b5f52bc26f,same\n",
    options: "--prefer first --csv envelopes",
  )
}

test "the sheet of questions leaves out what --prefer settles" with scenarios {
  stdout = "\u{feff}id,answer,question,choices\r\n"
  options = "--prefer second --trust-addresses --csv questions"
  expect_run(
    row("Shri Anil Rao"),
    row("Mr. Anil Rao"),
    CommandResult { exit_code: 0, stdout },
    options: options,
  )
}

test "a guest with a remark is added to a preferred row" with scenarios {
  first = row("Mr. Om Shah and family")
  second = row("Priya Shah (sister's friend)")
  answered = "household-6cb5fbf6ad,together\nsize-8b2bfb3999,2\n"
  stdout = """
    READY TO PRINT

    ENVELOPES: 1

    1. Mr. Om Shah & Priya Shah (sister's friend) and family
       12 MG Road, Pune
       Cards: Wedding
       From: a.csv row 2, b.csv row 2

    CEREMONY      INSERT CARDS  HEADCOUNT
    Sangeet                  0          0
    Wedding                  1          4
    Any ceremony                        4

    """
  expect_run(
    first,
    second,
    CommandResult { exit_code: 0, stdout },
    answered,
    options: "--prefer first",
  )
}

test "neighbours with the same remark aren't merged" {
  made =
    helpers.planned(row("Priya Shah (son's class teacher)"), row("Om Das (son's class teacher)"))
  expect made.envelopes.size == 2 and made.everyone.describe() == "2"
}

test "a \"family friend\" is refused" with scenarios {
  first = row("Anil Rao (family friend)")
  second = row("Om Das", elsewhere)
  stderr = "envelopes: a.csv: row 2: it isn't clear whether \"friend\" is a guest after \"family\"; put & before it if so, or else move the remark to a column \"notes\"\n"
  expect_run(first, second, CommandResult { exit_code: 2, stderr })
}

test "a town directly after \"sah parivar\" is refused" with scenarios {
  first = row("Om Das", elsewhere)
  second = row("Anil Rao sah parivar Pune")
  stderr = "envelopes: b.csv: row 2: it isn't clear whether \"Pune\" is a guest after \"parivar\"; put & before it if so, or else move the remark to a column \"notes\"\n"
  expect_run(first, second, CommandResult { exit_code: 2, stderr })
}

test "a man isn't given a woman's \"Kumari\"" with scenarios {
  first = row("Dr. Priya Kumari") + row("Dr. Sita Rao", elsewhere)
  second = row("Rahul & Priya Kumari") + row("Anil & Sita Rao", elsewhere)
  stdout = """
    READY TO PRINT

    ENVELOPES: 2

    1. Dr. Priya Kumari & Rahul
       12 MG Road, Pune
       Cards: Wedding
       From: a.csv row 2, b.csv row 2

    2. Dr. Sita Rao & Anil Rao
       7 Park Street, Kolkata
       Cards: Wedding
       From: a.csv row 3, b.csv row 3

    CEREMONY      INSERT CARDS  HEADCOUNT
    Sangeet                  0          0
    Wedding                  2          4
    Any ceremony                        4

    """
  expect_run(first, second, CommandResult { exit_code: 0, stdout })
}

test "a wife isn't given the next couple's surname" with scenarios {
  first = row("Anil Rao & Sita, Om Shah & Priya")
  second = row("Sita Shah", home, "Sangeet")
  stdout = """
    DRAFT: 2 envelopes on hold, for 1 question

    ENVELOPES: 2

    1. Anil Rao & Sita, Om Shah & Priya
       12 MG Road, Pune
       Cards: Wedding
       From: a.csv row 2
       On hold for: person-186625832b

    2. Sita Shah
       12 MG Road, Pune
       Cards: Sangeet
       From: b.csv row 2
       On hold for: person-186625832b

    CEREMONY      INSERT CARDS  HEADCOUNT
    Sangeet                  1          1
    Wedding                  1          4
    Any ceremony                   4 to 5

    TO SETTLE BEFORE PRINTING: 1

    person-186625832b
       Is Sita in "Anil Rao & Sita, Om Shah & Priya" (a.csv row 2; 12 MG Road, Pune) the same person as "Sita Shah" (b.csv row 2; 12 MG Road, Pune)?
       - same: one guest, with the invitations from both rows
       - different: two guests

    """
  expect_run(first, second, CommandResult { exit_code: 1, stdout })
}

test "a wife in two rows is one guest, and \"+1\" and one kid are \"+2\"" with scenarios {
  first = row("Anil Rao and wife")
    + row("Anil Rao and wife", "4 Hill Road, Mumbai")
    + row("Amit Shah and 2 kids", elsewhere)
  second = row("Anil Rao") + row("Amit Shah +1", elsewhere)
  answered =
    "person-1ac4eb3037,same\nperson-da7cb951d5,same\naddress-341ee511c9,1\nsize-be03e52cdf,1\n"
  stdout = """
    READY TO PRINT

    ENVELOPES: 2

    1. Anil Rao and wife
       12 MG Road, Pune
       Cards: Wedding
       From: a.csv row 2, a.csv row 3, b.csv row 2

    2. Amit Shah +2
       7 Park Street, Kolkata
       Cards: Wedding
       From: a.csv row 4, b.csv row 3

    CEREMONY      INSERT CARDS  HEADCOUNT
    Sangeet                  0          0
    Wedding                  2          5
    Any ceremony                        5

    """
  expect_run(first, second, CommandResult { exit_code: 0, stdout }, answered)
}

test "--prefer refuses a choice that fits no question" with scenarios {
  first = row("Shri Anil Rao")
  second = row("Mr. Anil Rao") + row("Mr. Anil Rao & Mrs. Sita Rao", "H.No. 12, MG Road, Pune")
  answered = "person-e69ccae531,same\nname-85bb4b9090,2\n"
  stderr = "envelopes: the answer to name-85bb4b9090 fits no question, so --prefer could override it; remove it, and settle that envelope without --prefer\n"
  expect_run(
    first,
    second,
    CommandResult { exit_code: 2, stderr },
    answered,
    options: "--prefer first",
  )
}

test "a line break is a space beside a joining word, and otherwise a comma" with scenarios {
  first = row("Mr. Anil Rao &\nMrs. Sita Rao") + row("Mr. & Mrs.\nOm Shah", elsewhere)
  second = row("Raj Das\nand 2 kids", "4 Hill Road, Mumbai")
    + row("Vikram Sen\nMeena Sen", "9 Lake View, Bhopal")
  stdout = """
    READY TO PRINT

    ENVELOPES: 4

    1. Mr. Anil Rao & Mrs. Sita Rao
       12 MG Road, Pune
       Cards: Wedding
       From: a.csv row 2

    2. Mr. & Mrs. Om Shah
       7 Park Street, Kolkata
       Cards: Wedding
       From: a.csv row 3

    3. Raj Das and 2 kids
       4 Hill Road, Mumbai
       Cards: Wedding
       From: b.csv row 2

    4. Vikram Sen, Meena Sen
       9 Lake View, Bhopal
       Cards: Wedding
       From: b.csv row 3

    CEREMONY      INSERT CARDS  HEADCOUNT
    Sangeet                  0          0
    Wedding                  4          9
    Any ceremony                        9

    """
  expect_run(first, second, CommandResult { exit_code: 0, stdout })
}

test "the wedding file supplies honorifics, spellings, ceremonies' names and a family's size"
    with scenarios {
  supplied = """
    ceremony: Sangeet
    ceremony: Wedding, Shaadi
    spelling: Lakshmi, Laxmi
    spelling: Road, Rd
    man: Thakur
    family size: 2-5
    """
  first = """
    guests,address,ceremonies,notes
    Thakur Devendra Singh sah parivar,"3 Lake Road, Udaipur",all,arrives late
    Smt. Lakshmi Iyer,"4 Temple Road, Chennai",Shaadi,
    """
  second = """
    guests,address,ceremonies
    Devendra Singh,3 Lake Rd Udaipur,Wedding
    Smt. Laxmi Iyer,"4 Temple Rd, Chennai",Sangeet
    """
  stdout = """
    DRAFT: 1 envelope on hold, for 1 question

    ENVELOPES: 2

    1. Thakur Devendra Singh sah parivar
       3 Lake Road, Udaipur
       Cards: Sangeet, Wedding
       From: a.csv row 2, b.csv row 2

    2. Smt. Lakshmi Iyer
       4 Temple Road, Chennai
       Cards: Sangeet, Wedding
       From: a.csv row 3, b.csv row 3
       On hold for: name-b6a82aec4f

    CEREMONY      INSERT CARDS  HEADCOUNT
    Sangeet                  2     4 to 7
    Wedding                  2     4 to 7
    Any ceremony                   4 to 7

    A family of unknown size is counted as 2 to 5 more.

    TO SETTLE BEFORE PRINTING: 1

    name-b6a82aec4f
       How should this guest's name be printed?
       - 1: "Smt. Lakshmi Iyer" (a.csv row 3)
       - 2: "Smt. Laxmi Iyer" (b.csv row 3)

    TO NARROW THE HEADCOUNT, AT ANY TIME: 1

    size-d6b46ec9b5
       How many who aren't named in either list come with "Thakur Devendra Singh sah parivar" (a.csv row 2; 3 Lake Road, Udaipur)?

    """
  files: List<(Str, Str)> = [("wedding.txt", supplied), ("a.csv", first), ("b.csv", second)]
  expect_command(files, "", CommandResult { exit_code: 1, stdout })
}

test "the sheet of questions has each one's choices, and those that can wait come last"
    with scenarios {
  first = row("Mr. & Mrs. Anil Rao and family", home, "Sangeet")
  second = row("Mr. Rohan Rao")
  stdout = "\u{feff}id,answer,question,choices\r\n"
    + `"household-1e3cd64b4b","","Is ""Mr. Rohan Rao"" (b.csv row 2; 12 MG Road, Pune) part of the family in ""Mr. & Mrs. Anil Rao and family"" (a.csv row 2; 12 MG Road, Pune)?",`
    + "\"together: one household, with one envelope\n"
    + "own: one family, counted once and invited together, but separate envelopes\n"
    + "apart: separate households, with separate envelopes\"\r\n"
    + `"size-b65572cd8a","","How many who aren't named in either list come with ""Mr. & Mrs. Anil Rao and family"" (a.csv row 2; 12 MG Road, Pune)?",`
    + "\"a number, if it's known; printing needn't wait\"\r\n"
  expect_run(first, second, CommandResult { exit_code: 1, stdout }, options: "--csv questions")
}

test "two rounds of answers are read together" with scenarios {
  first = header + row("Mr. Anil Rao and family") + row("Mr. Om Das", "by hand", "Sangeet")
  second = header + row("Mr. Anil Rao", "4 Hill Road, Mumbai", "Sangeet")
  one =
    "id,answer\nperson-af09597571,same\naddress-8f251bc92c,by-hand\nperson-0123456789,different\n"
  two = "id,answer\naddress-c3698c9a63,2\nsize-e0185d865a,2 to 3\n"
  stdout = """
    READY TO PRINT

    ENVELOPES: 2

    1. Mr. Anil Rao and family
       4 Hill Road, Mumbai
       Cards: Sangeet (only for Mr. Anil Rao), Wedding
       From: a.csv row 2, b.csv row 2

    2. Mr. Om Das
       by hand
       Cards: Sangeet
       From: a.csv row 3

    CEREMONY      INSERT CARDS  HEADCOUNT
    Sangeet                  2          2
    Wedding                  1     3 to 4
    Any ceremony                   4 to 5

    """
  stderr = "envelopes: the answer to person-0123456789 wasn't used, as these lists don't raise that question\n"
  files: List<(Str, Str)> = [("a.csv", first), ("b.csv", second), ("1.csv", one), ("2.csv", two)]
  expect_command(files, "--answers 1.csv --answers 2.csv", CommandResult {
    exit_code: 0,
    stdout,
    stderr,
  })
}

test "rows that share a guest can't be answered \"apart\"" with scenarios {
  (first, second) = (row("Anil Rao and family"), row("Anil Rao", home, "Sangeet"))
  stderr = "envelopes: the answer to household-2da6fd433a can't be right, as a shared guest or another answer makes one household of them. It asks: Is \"Anil Rao\" (b.csv row 2; 12 MG Road, Pune) part of the family in \"Anil Rao and family\" (a.csv row 2; 12 MG Road, Pune)?\n"
  expect_run(first, second, CommandResult { exit_code: 2, stderr }, "household-2da6fd433a,apart\n")
}

test "what comes before a word for several people may be a guest, or the family's name"
    with scenarios {
  first = row("The Rao family")
    + row("Family of Late Shri Om Das", "4 Hill Road, Mumbai")
    + row("Priya (friends from Pune)", elsewhere)
  second = row("Vijay Shah and his wife sah parivar", "9 Lake View, Bhopal", "Sangeet")
    + row("Mohan Pai (children Ravi and Raj)", "5 Car Street, Udupi", "Sangeet")
    + row("श्री अमित जैन सपरिवार", "8 Mall Road, Kanpur", "Sangeet")
  stdout = """
    READY TO PRINT

    ENVELOPES: 6

    1. The Rao family
       12 MG Road, Pune
       Cards: Wedding
       From: a.csv row 2

    2. Family of Late Shri Om Das
       4 Hill Road, Mumbai
       Cards: Wedding
       From: a.csv row 3

    3. Priya (friends from Pune)
       7 Park Street, Kolkata
       Cards: Wedding
       From: a.csv row 4

    4. Vijay Shah and his wife sah parivar
       9 Lake View, Bhopal
       Cards: Sangeet
       From: b.csv row 2

    5. Mohan Pai (children Ravi and Raj)
       5 Car Street, Udupi
       Cards: Sangeet
       From: b.csv row 3

    6. श्री अमित जैन सपरिवार
       8 Mall Road, Kanpur
       Cards: Sangeet
       From: b.csv row 4

    CEREMONY      INSERT CARDS  HEADCOUNT
    Sangeet                  3    8 to 14
    Wedding                  3    4 to 13
    Any ceremony                 12 to 27

    A family of unknown size is counted as 1 to 4 more.

    TO NARROW THE HEADCOUNT, AT ANY TIME: 5

    size-8397c45253
       How many who aren't named in either list come with "The Rao family" (a.csv row 2; 12 MG Road, Pune)?

    size-5a08c594e4
       How many who aren't named in either list come with "Family of Late Shri Om Das" (a.csv row 3; 4 Hill Road, Mumbai)?

    size-373ac0268d
       How many who aren't named in either list come with "Priya (friends from Pune)" (a.csv row 4; 7 Park Street, Kolkata)?

    size-c0ab139810
       How many who aren't named in either list come with "Vijay Shah and his wife sah parivar" (b.csv row 2; 9 Lake View, Bhopal)?

    size-230b9bd951
       How many who aren't named in either list come with "श्री अमित जैन सपरिवार" (b.csv row 4; 8 Mall Road, Kanpur)?

    """
  expect_run(first, second, CommandResult { exit_code: 0, stdout })
}

test "a \"+1\" stays with its guest, unless another number would be beside it" with scenarios {
  first = row("Amit Shah +1 & Om Das +2") + row("Vijay Jain +1", elsewhere)
  second = row("Dr. Amit Shah") + row("Vijay Jain +3", elsewhere, "Sangeet")
  stdout = """
    READY TO PRINT

    ENVELOPES: 2

    1. Dr. Amit Shah +1 & Om Das +2
       12 MG Road, Pune
       Cards: Wedding
       From: a.csv row 2, b.csv row 2

    2. Vijay Jain +3
       7 Park Street, Kolkata
       Cards: Sangeet, Wedding (only for Vijay Jain & the guest)
       From: a.csv row 3, b.csv row 3

    CEREMONY      INSERT CARDS  HEADCOUNT
    Sangeet                  1          4
    Wedding                  2          7
    Any ceremony                        9

    """
  expect_run(first, second, CommandResult { exit_code: 0, stdout })
}

test "the headcount allows for a wife who is only asked about once her husband is settled"
    with scenarios {
  first = row("Anil Rao and wife") + row("Anil Rao and wife", "4 Hill Road, Mumbai")
  second = row("Anil Rao", home, "Sangeet")
  stdout = """
    DRAFT: 2 envelopes on hold, for 1 question

    ENVELOPES: 2

    1. Anil Rao and wife
       12 MG Road, Pune
       Cards: Sangeet (only for Anil Rao), Wedding
       From: a.csv row 2, b.csv row 2
       On hold for: person-1ac4eb3037

    2. Anil Rao and wife
       4 Hill Road, Mumbai
       Cards: Wedding
       From: a.csv row 3
       On hold for: person-1ac4eb3037

    CEREMONY      INSERT CARDS  HEADCOUNT
    Sangeet                  1          1
    Wedding                  2     2 to 4
    Any ceremony                   2 to 4

    TO SETTLE BEFORE PRINTING: 1

    person-1ac4eb3037
       Is Anil Rao in "Anil Rao and wife" (a.csv row 2; 12 MG Road, Pune) the same person as Anil Rao in "Anil Rao and wife" (a.csv row 3; 4 Hill Road, Mumbai)?
       - same: one guest, with the invitations from both rows
       - different: two guests

    """
  expect_run(first, second, CommandResult { exit_code: 1, stdout })
}

test "a list with a column that would be left out is refused" with scenarios {
  first = "guests,address,City,ceremonies\nAnil Rao,12 MG Road,Pune,Wedding\n"
  second = header + row("Om Das", elsewhere)
  stderr = "envelopes: a.csv: the column \"city\" would be left out; move it into another, or name it \"notes\"\n"
  expect_command([("a.csv", first), ("b.csv", second)], "", CommandResult { exit_code: 2, stderr })
}
