// Runs the real main on the example, and on files that it can't use. The tests in command/ run it
// on each subject.
import server/scenarios { CommandResult, run_command, start_command, write_file }
import ./command/running { answers, bride, draft, example, expect_command, groom, with_example }
import ./helpers { elsewhere, header, row }

test "the example prints its draft" with scenarios {
  with_example(() => {
    expect run_command(example) == CommandResult { exit_code: 1, stdout: draft }
  })
}

test "the example is ready to print once its questions are answered" with scenarios {
  with_example(() => {
    write_file("answers.csv", answers)
    result = run_command("{example} --answers answers.csv")
    expect result.exit_code == 0 and result.stderr == "" and result.stdout.starts_with("READY")
  })
}

test "the wedding file supplies honorifics, spellings, ceremonies' names and a family's size"
    with scenarios {
  supplied = """
    ceremony: Sangeet
    ceremony: Wedding, Shaadi
    spelling: Lakshmi, Laxmi
    spelling: Road, Rd
    man: Thakur
    family size: 2-5
    """
  first = """
    guests,address,ceremonies,notes
    Thakur Devendra Singh sah parivar,"3 Lake Road, Udaipur",all,arrives late
    Smt. Lakshmi Iyer,"4 Temple Road, Chennai",Shaadi,
    """
  second = """
    guests,address,ceremonies
    Devendra Singh,3 Lake Rd Udaipur,Wedding
    Smt. Laxmi Iyer,"4 Temple Rd, Chennai",Sangeet
    """
  stdout = """
    DRAFT: 1 envelope on hold, for 1 question

    ENVELOPES: 2

    1. Thakur Devendra Singh sah parivar
       3 Lake Road, Udaipur
       Cards: Sangeet, Wedding
       From: a.csv row 2, b.csv row 2

    2. Smt. Lakshmi Iyer
       4 Temple Road, Chennai
       Cards: Sangeet, Wedding
       From: a.csv row 3, b.csv row 3
       On hold for: name-b6a82aec4f

    CEREMONY      INSERT CARDS  HEADCOUNT
    Sangeet                  2     4 to 7
    Wedding                  2     4 to 7
    Any ceremony                   4 to 7

    A family of unknown size is counted as 2 to 5 more.

    TO SETTLE BEFORE PRINTING: 1

    name-b6a82aec4f
       How should this guest's name be printed?
       - 1: "Smt. Lakshmi Iyer" (a.csv row 3)
       - 2: "Smt. Laxmi Iyer" (b.csv row 3)

    TO NARROW THE HEADCOUNT, AT ANY TIME: 1

    size-d6b46ec9b5
       How many who aren't named in either list come with "Thakur Devendra Singh sah parivar" (a.csv row 2; 3 Lake Road, Udaipur)?

    """
  files: List<(Str, Str)> = [("wedding.txt", supplied), ("a.csv", first), ("b.csv", second)]
  expect_command(files, "", CommandResult { exit_code: 1, stdout })
}

test "a row's place has its list's folder only if the two lists have one name" with scenarios {
  with_example(() => {
    write_file("bride/list.csv", bride)
    write_file("groom/list.csv", groom)
    expect run_command("wedding.txt bride/list.csv groom/list.csv").stdout
      .contains("From: bride/list.csv row 3, groom/list.csv row 3\n")
    expect run_command("wedding.txt bride/list.csv groom.csv").stdout
      .contains("From: list.csv row 3, groom.csv row 3\n")
  })
}

test "the problems in both lists are reported, and nothing is printed" with scenarios {
  with_example(() => {
    write_file("bad.csv", "guests,address,ceremonies\nAnil Rao,,Haldi\n")
    stderr = """
      envelopes: bad.csv: row 2: "Haldi" isn't a ceremony in the wedding file
      envelopes: gone.csv: no such file or folder

      """
    expect run_command("wedding.txt bad.csv gone.csv") == CommandResult { exit_code: 2, stderr }
  })
}

test "a list that isn't UTF-8 is refused" with scenarios {
  with_example(() => {
    write_file("bride.csv", [0xff, 0xfe])
    result = run_command(example)
    expect result.exit_code == 2 and result.stderr.ends_with("save it as UTF-8\n")
  })
}

test "a list with a column that would be left out is refused" with scenarios {
  first = "guests,address,City,ceremonies\nAnil Rao,12 MG Road,Pune,Wedding\n"
  second = header + row("Om Das", elsewhere)
  stderr = "envelopes: a.csv: the column \"city\" would be left out; move it into another, or name it \"notes\"\n"
  expect_command([("a.csv", first), ("b.csv", second)], "", CommandResult { exit_code: 2, stderr })
}

test "a reader that goes away ends the tool with 141" with scenarios {
  with_example(() => {
    process = start_command(example)
    process.close_output()
    expect process.wait_for_exit(1m) == 141
  })
}
