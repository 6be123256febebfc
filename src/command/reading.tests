// Reading the file of scores.
import server/scenarios { CommandResult, run_command }
import ../main { failure, scores, with_tool }

// --- Files that are read or refused ---

test "a spreadsheet's file is read, with its byte-order mark, line ends and untidy names"
    with scenarios {
  input = "\u{feff}Score,Source, Machine ,YEAR,Benchmark,better\r\n"
    + "10,\"Byte,\r\npage 4\",Ada 1,1970,Mix,\r\n,,,,,\r\n50,,Bea,1975,mix,\r\n"
    + "90,,ADA  1,1970,Sieve,Lower\r\n10,,B\u{200b}ea,1975,Sieve ,\r\n"
  with_tool(() => {
    expect run_command("--report", input: input) == CommandResult {
      stderr: "onescale: ignored columns: Source\n",
      stdout: """
        Speeds, where Ada 1 is 1:
        Year  Machine  Speed  95% range
        1970  Ada 1        1
        1975  Bea       6.71  3.63 to 12.4

        Conversion factors, as the score for a speed of 1:
        Benchmark  Score  Better
        Mix        8.633  higher
        Sieve       77.7  lower

        Record holders:
        1970  Ada 1     1
        1975  Bea    6.71
        The record doubled every 22 months (from only two steps, so with no range).

        Scores that disagree most:
        line 2: Ada 1 on Mix is 1.8× faster than the other scores predict (1.3 standard errors)
        line 6: Ada 1 on Sieve is 1.8× slower than the other scores predict (1.3 standard errors)
        line 5: Bea on Mix is 1.8× slower than the other scores predict (1.3 standard errors)
        line 7: Bea on Sieve is 1.8× faster than the other scores predict (1.3 standard errors)

        """,
    }
  })
}

test "ditto marks are refused, whether they're typed or saved by a spreadsheet" with scenarios {
  typed = "machine,year,benchmark,score,source\nAda,1970,Mix,10,Byte\n"
    + "Bea,1975,Mix,40,\"\nCal,1980,Mix,160,\"\nDot,1985,Mix,100,advert\n"
  saved = "machine,year,benchmark,score\nAda,1970,Mix,10\nDot,1985,Mix,100\n"
    + "Bea,1975,\"\"\"\",40\nCal,1980,\"\"\"\",160\n"
  (input, message) = each(
    (typed, "line 3: a quote may be joining rows, as a ditto mark does"),
    (saved, "line 4: the benchmark is just a ditto mark, so write its name"),
  )
  with_tool(() => {
    expect run_command("--report", input: input) == failure(1, message)
  })
}

test "a stray quote or a contradiction is reported at its line" with scenarios {
  (input, message) = each(
    (
      "machine,year,benchmark,score,\"\nAda,1970,Mix,10,\"\nBea,1975,Mix,40,Byte\n",
      "line 1: a quote may be joining rows, as a ditto mark does",
    ),
    (
      "machine,year,benchmark,score,source\n"
        + "Ada,1970,Mix,10,Byte\nBea,1975,Mix,40,\"\nCal,1980,Mix,160,advert\n",
      "line 3: a quote isn't closed",
    ),
    (
      "machine,year,benchmark,score,better,aside\n"
        + "Ada,1970,Sieve,60,lower,\nBea,1975,Sieve,15,,\nCal,1980,sieve,5,higher,rumor\n",
      "line 4: \"better\" for Sieve contradicts line 2",
    ),
  )
  with_tool(() => {
    expect run_command("--report", input: input) == failure(1, message)
  })
}

test "times that are marked under another heading are refused" with scenarios {
  (input, line) = each(
    ("machine,year,benchmark,score,Better?\nAda,1970,Sieve,60,lower\nBea,1975,Sieve,15,lower\n", 2),
    (
      "machine,year,benchmark,score,better,\nAda,1970,Mix,10,higher,\nBea,1975,Mix,40,,\n"
        + "Bea,1975,Sieve,60,,\nCal,1980,Sieve,15,, Lower \n",
      5,
    ),
  )
  with_tool(() => {
    expect run_command("--report", input: input)
      == failure(1, "line {line}: \"lower\" is in an ignored column, but belongs under \"better\"")
  })
}

// --- Ignored columns ---

test "two columns can be headed `note`, but not `score`" with scenarios {
  input = """
    machine,year,benchmark,score,better,note,note
    Ada,1970,Mix,10,,lower clock,
    Bea,1975,Mix,40,,,
    Bea,1975,Sieve,60,,lower,
    Cal,1980,Sieve,15,lower,,
    Cal,1980,Disk,3,higher,,lower
    """
  two_scores = "machine,year,benchmark,score,Score\nAda,1970,Mix,10,11\nBea,1975,Mix,40,41\n"
  with_tool(() => {
    expect run_command("--report", input: two_scores)
      == failure(1, "line 1: two columns have the same name")
    expect run_command("--report -r Ada", input: input) == CommandResult {
      stderr: "onescale: ignored columns: note, note\n",
      stdout: """
        Speeds, where Ada is 1:
        Year  Machine  Speed  95% range
        1970  Ada          1
        1975  Bea          4  1.67 to 9.61
        1980  Cal         16  4.63 to 55.2

        Conversion factors, as the score for a speed of 1:
        Benchmark   Score  Better
        Disk       0.1875  higher
        Mix            10  higher
        Sieve         240  lower

        Record holders:
        1970  Ada   1
        1975  Bea   4
        1980  Cal  16
        The record doubled every 30 months (95% range 21 to 54).

        Scores that disagree most:
        None, but no test checks another: no two chains of shared tests join the same machines.

        """,
    }
  })
}

test "the ignored columns are named, and the report is as it is without them" with scenarios {
  header = "machine,year,benchmark,score"
  (input, without, named) = each(
    (
      "{header},direction,,source,spare\n"
        + "Ada,1970,Sieve,60,lower is better,,Byte,\nBea,1975,Sieve,15,lower is better,x,,\n",
      "{header}\nAda,1970,Sieve,60\nBea,1975,Sieve,15\n",
      "direction, column 6, source",
    ),
    (
      "{header},source\n"
        + "Ada,1970,Mix,10,\"Byte, May 1983,\npage 4, table 2\"\nBea,1975,Mix,40,\"\"\"\"\n",
      "{header}\nAda,1970,Mix,10\nBea,1975,Mix,40\n",
      "source",
    ),
    (
      "{header},set aside\nAda,1970,Mix,10,\nBea,1975,Mix,40,misprint\n",
      "{header}\nAda,1970,Mix,10\nBea,1975,Mix,40\n",
      "set aside",
    ),
  )
  with_tool(() => {
    expect run_command("--report", input: input) == CommandResult {
      stdout: run_command("--report", input: without).stdout,
      stderr: "onescale: ignored columns: {named}\n",
    }
  })
}

test "the ignored columns are all named, however many, but only by a run that succeeds"
    with scenarios {
  headings = List.filled_by(500, at => "note {at}")
  input = "machine,year,benchmark,score,{headings.join(",")}\nAda,1970,Mix,10{",x".repeat(500)}\n"
  with_tool(() => {
    expect run_command("-o out.svg", input: input)
      == CommandResult { stderr: "onescale: ignored columns: {headings.join(", ")}\n" }
    ran = run_command(
      each("-r Eve", "--from 1999", "-o in.csv", "-o missing/out.svg"),
      input: input,
    )
    expect ran.exit_code != 0 and not ran.stderr.contains("ignored")
  })
}

table Extra | heading: Str                  | tidied: Str? {
  blank     | ""                            | none
  invisible | " \u{200b}\u{a0}"             | none
  source    | "source"                      | "source"
  untidy    | "\" Set\u{200e}\n  Aside\t\"" | "Set Aside"
  control   | "unit\u{1b}"                  | "unit\u{fffd}"
}

table Filling | cell: Str         | is_text: Bool {
  empty       | ""                | false
  unseen      | " \u{a0}\u{200b}" | false
  line_break  | "\"\n\""          | false
  zero        | "0"               | true
  note        | "lower is better" | true
  ditto       | "\"\"\"\""        | true
}

test "every column with text in it is read or else is named, and the output doesn't change" (
  extras: List<(Extra, [Filling; 3], u8)>,
  is_report: Bool,
) with scenarios {
  var rows: List<List<Str>> = [
    ["machine", "year", "benchmark", "score", "Better", "aside"],
    ["Ada", "1970", "Mix", "10", "higher", "no"],
    ["Bea", "1975", "Mix", "40", "", ""],
    ["Cal", "1980", "Mix", "90", "", "rumor"],
  ]
  var plain = rows.map(row => "{row.join(",")}\n")

  // For each column, what it is if it has to be named.
  var unread: List<Extra?> = [none, none, none, none, none, none]
  for (extra, fillings, place) in extras {
    at = Int(place) % (unread.size + 1)
    rows[0].insert(at, extra.heading)
    for row, filling in fillings { rows[row + 1].insert(at, filling.cell) }
    unread.insert(at, if fillings.any(filling => filling.is_text) { extra } else { none })
  }

  // A blank line stands for each line break in a cell, so that the rows keep their numbers.
  for at, row in rows {
    plain[at].add("\n".repeat(row.sum(cell => cell.count("\n"))))
  }

  var names = List<Text>()
  for at, column in unread {
    if column is some(extra) { names.push(extra.tidied else "column {at + 1}") }
  }

  options = if is_report { "--report" } else { "" }
  with_tool(() => {
    ran = run_command(options, input: rows.map(row => row.join(",")).join("\n"))
    expect ran.exit_code == 0 and ran.stdout == run_command(options, input: plain.join("")).stdout
    expect ran.stderr
      == if names.is_empty() { "" } else { "onescale: ignored columns: {names.join(", ")}\n" }
  })
}
