// Helpers for the tests in this folder and in main.tests, which run the real main on a simulated
// machine.
import server/scenarios { CommandResult, run_command, write_file }
import ../helpers { header }
import ../main

const wedding_file: Str = embed "../../example/wedding.txt"
pub const bride: Str = embed "../../example/bride.csv"
pub const groom: Str = embed "../../example/groom.csv"
pub const answers: Str = embed "../../example/answers.csv"
pub const draft: Str = embed "../../example/draft.txt"

pub const example = "wedding.txt bride.csv groom.csv"

pub fn with_example(scene: fn()) {
  files = [("wedding.txt", wedding_file), ("bride.csv", bride), ("groom.csv", groom)]
  scenarios.run(main.main, autostart: false, files: files.map(x => (x.0, x.1.bytes)), scene)
}

// Runs the command on a wedding file, two lists and any other files.
pub fn expect_command(files: [(Str, Str)], options: Str, expected: CommandResult) {
  scenarios.run(main.main, autostart: false, () => {
    write_file("wedding.txt", "ceremony: Sangeet\nceremony: Wedding\n")
    for (name, text) in files { write_file(name, text) }
    expect run_command("wedding.txt a.csv b.csv {options}".trim()) == expected
  })
}

// Runs the command on these rows of two lists, and of a sheet of answers.
pub fn expect_run(
  first: Str,
  second: Str,
  expected: CommandResult,
  answered: Str = "",
  options: Str = "",
) {
  (a, b, sheet) = (header + first, header + second, "id,answer\n{answered}")
  files: List<(Str, Str)> = [("a.csv", a), ("b.csv", b), ("answers.csv", sheet)]
  expect_command(files, "--answers answers.csv {options}", expected)
}
