// The two sheets that the command prints, and the answers that it reads back.
import server/scenarios { CommandResult, run_command, write_file }
import ../helpers { header, home, row }
import ./running { answers, draft, example, expect_command, expect_run, with_example }

test "the sheet of envelopes has a row for each envelope" with scenarios {
  with_example(() => {
    write_file("answers.csv", answers)
    lines = run_command("{example} --answers answers.csv --csv envelopes").stdout
      .lines()
      .map(line => "{line}")
    expect lines.size == 5 and lines[0] == "number,wording,address,cards,on hold for"
    expect lines[4]
      == `4,Thakur Devendra Singh sah parivar,"Haveli 3, Lake Road, Udaipur","Mehndi, Sangeet, Wedding, Reception",`
  })
}

test "the sheet of questions has each one's choices, and those that can wait come last"
    with scenarios {
  first = row("Mr. & Mrs. Anil Rao and family", home, "Sangeet")
  second = row("Mr. Rohan Rao")
  stdout = "\u{feff}id,answer,question,choices\r\n"
    + `"household-1e3cd64b4b","","Is ""Mr. Rohan Rao"" (b.csv row 2; 12 MG Road, Pune) part of the family in ""Mr. & Mrs. Anil Rao and family"" (a.csv row 2; 12 MG Road, Pune)?",`
    + "\"together: one household, with one envelope\n"
    + "own: one family, counted once and invited together, but separate envelopes\n"
    + "apart: separate households, with separate envelopes\"\r\n"
    + `"size-b65572cd8a","","How many who aren't named in either list come with ""Mr. & Mrs. Anil Rao and family"" (a.csv row 2; 12 MG Road, Pune)?",`
    + "\"a number, if it's known; printing needn't wait\"\r\n"
  expect_run(first, second, CommandResult { exit_code: 1, stdout }, options: "--csv questions")
}

test "the sheet of questions can be filled in and read back" with scenarios {
  with_example(() => {
    sheet = run_command("{example} --csv questions").stdout
    write_file(
      "filled.csv",
      sheet.replace(`"","Is `, `Own,"Is `).replace(`"","How should`, `2,"How should`),
    )
    result = run_command("{example} --answers filled.csv")
    expect result.exit_code == 0 and result.stdout.contains("Smt. Lakshmi Iyer & Dr. Suresh Iyer")
  })
}

test "two rounds of answers are read together" with scenarios {
  first = header + row("Mr. Anil Rao and family") + row("Mr. Om Das", "by hand", "Sangeet")
  second = header + row("Mr. Anil Rao", "4 Hill Road, Mumbai", "Sangeet")
  one =
    "id,answer\nperson-af09597571,same\naddress-8f251bc92c,by-hand\nperson-0123456789,different\n"
  two = "id,answer\naddress-c3698c9a63,2\nsize-e0185d865a,2 to 3\n"
  stdout = """
    READY TO PRINT

    ENVELOPES: 2

    1. Mr. Anil Rao and family
       4 Hill Road, Mumbai
       Cards: Sangeet (only for Mr. Anil Rao), Wedding
       From: a.csv row 2, b.csv row 2

    2. Mr. Om Das
       by hand
       Cards: Sangeet
       From: a.csv row 3

    CEREMONY      INSERT CARDS  HEADCOUNT
    Sangeet                  2          2
    Wedding                  1     3 to 4
    Any ceremony                   4 to 5

    """
  stderr = "envelopes: the answer to person-0123456789 wasn't used, as these lists don't raise that question\n"
  files: List<(Str, Str)> = [("a.csv", first), ("b.csv", second), ("1.csv", one), ("2.csv", two)]
  expect_command(files, "--answers 1.csv --answers 2.csv", CommandResult {
    exit_code: 0,
    stdout,
    stderr,
  })
}

test "an answer that fits no question is pointed out, and a blank one is no answer" with scenarios {
  with_example(() => {
    write_file("old.csv", "id,answer\nperson-0,same\nperson-1,\n")
    stderr =
      "envelopes: the answer to person-0 wasn't used, as these lists don't raise that question\n"
    expect run_command("{example} --answers old.csv")
      == CommandResult { exit_code: 1, stdout: draft, stderr }
  })
}

test "two different answers to one question are refused" with scenarios {
  with_example(() => {
    write_file("one.csv", "id,answer\nperson-0,Same\n")
    write_file("two.csv", "id,answer\nperson-0,different\n")
    stderr = "envelopes: two.csv: row 2: person-0 has already been answered \"same\"\n"
    expect run_command("{example} --answers one.csv --answers two.csv")
      == CommandResult { exit_code: 2, stderr }
  })
}

test "an answer without an id is refused" with scenarios {
  with_example(() => {
    write_file("one.csv", "id,answer\n,same\n")
    stderr = "envelopes: one.csv: row 2: the answer has no id\n"
    expect run_command("{example} --answers one.csv") == CommandResult { exit_code: 2, stderr }
  })
}
