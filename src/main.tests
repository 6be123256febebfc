// These tests run the real main on a simulated machine, as do those in command/, which has a file
// for each subject.
import server/scenarios { CommandResult, run_command }

pub const scores = """
  machine,year,benchmark,score,better
  Ada,1970,Mix,10,
  Bea,1975,Mix,40,
  Bea,1975,Sieve,60,lower
  Cal,1980,Sieve,15,
  Dot,1972,Payroll,3,
  """

pub fn with_tool(scene: fn()) {
  scenarios.run(main, autostart: false, files: [("in.csv", scores)], scene)
}

pub fn failure(exit_code: u8, message: Str) -> CommandResult {
  CommandResult { exit_code, stderr: "onescale: {message}\n" }
}

test "the scores come from a file or standard input" with scenarios {
  with_tool(() => {
    expect run_command("in.csv").stdout.starts_with("<svg ")
    expect run_command("", input: scores) == run_command("in.csv")
  })
}

test "each failure has a message and an exit code" with scenarios {
  with_tool(() => {
    expect run_command("", input: scores + "\nEve,1990,Mix,,")
      == failure(1, "line 7: the score is blank")
    expect run_command("x") == failure(2, "\"x\": no such file or folder")
    expect run_command("in.csv --colour").exit_code == 2
    expect run_command("in.csv -r Eve") == failure(2, "no machine is called \"Eve\"")
    scenarios.write_file("latin1.csv", concat([scores, "\nMicral ", [u8(0xe9)], ",1973,Mix,1,"]))
    expect run_command("latin1.csv") == failure(1, "line 7: this isn't UTF-8 text")
  })
}

test "a reference's name needs its spaces" with scenarios {
  input = "machine,year,benchmark,score\nVAX 11,1977,Mix,10\nBea,1985,Mix,40\n"
  with_tool(() => {
    expect run_command("--report -r VAX11", input: input)
      == failure(2, "no machine is called \"VAX11\"")
  })
}

const scores_to_sift = """
  machine,year,benchmark,score,aside
  A,1970,X,1,
  A,1970,X,2,no
  A,1970,X,1e9,
  B,1971,X,3,
  C,1972,X,4,rumor
  """

test "damaged input gives a whole chart or a message" (position: u16, new_byte: u8) {
  (text, sift) = each((scores, false), (scores_to_sift, true))
  options = Options { file: none, out: none, reference: none, from: none, sift, report: false }
  at = Int(position) % text.size
  (before, after) = (text.bytes[..at], text.bytes[at + 1..])
  for input in [concat([before, [new_byte], after]), concat([before])] {
    drawn = make_output(input, options).text catch BadInput(_) { continue }
    expect drawn.ends_with("</svg>\n") and not drawn.contains("NaN")
  }
}
