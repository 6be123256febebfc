// These tests run the real main on a simulated machine.
import server/scenarios { CommandResult, run_command }

const scores = """
  machine,year,benchmark,score,better
  Ada,1970,Mix,10,
  Bea,1975,Mix,40,
  Bea,1975,Sieve,60,lower
  Cal,1980,Sieve,15,
  Dot,1972,Payroll,3,
  """

fn with_tool(scene: fn()) {
  scenarios.run(main, autostart: false, files: [("in.csv", scores)], scene)
}

fn failure(exit_code: u8, message: Str) -> CommandResult {
  CommandResult { exit_code, stderr: "onescale: {message}\n" }
}

test "the scores come from a file or standard input" with scenarios {
  with_tool(() => {
    expect run_command("in.csv").stdout == "Ada, Bea, Cal\nDot\n"
    expect run_command("", input: scores) == run_command("in.csv")
  })
}

test "each failure has a message and an exit code" with scenarios {
  with_tool(() => {
    expect run_command("", input: scores + "\nEve,1990,Mix,,")
      == failure(1, "line 7: the score is blank")
    expect run_command("x") == failure(2, "\"x\": no such file or folder")
    scenarios.write_file("latin1.csv", [u8(0xe9), u8(0x0a)])
    expect run_command("latin1.csv") == failure(1, "the scores aren't UTF-8 text")
  })
}
