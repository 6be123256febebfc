// Saving with --out, and which files it keeps.
import server/scenarios { CommandResult, run_command }
import ../main { failure, scores, with_tool }
import ../samples

// --- Saving ---

test "the chart can be saved, but not over the scores, and a failed run leaves it alone"
    with scenarios {
  with_tool(() => {
    printed = run_command("in.csv --title Attic").stdout
    expect printed.contains(">Attic</text>")
    expect run_command("in.csv --title Attic -o out.svg") == CommandResult {}
    expect run_command("-o out.svg", input: "nonsense").exit_code == 1
    expect scenarios.read_file("out.svg") == printed

    expect run_command("in.csv -o ./in.csv") == failure(2, "--out would overwrite the scores")
    expect scenarios.read_file("in.csv") == scores
    expect run_command("in.csv -o in.csv --report")
      == failure(2, "--out would overwrite the scores")
    expect run_command("in.csv -o missing/out.svg").exit_code == 3
  })
}

test "any other file is replaced, even an empty one or one as long as the scores" with scenarios {
  with_tool(() => {
    scenarios.write_file("out.svg", each("", "an old chart", "x".repeat(scores.size)))
    expect run_command("{each("in.csv", "")} -o out.svg", input: scores) == CommandResult {}
    expect scenarios.read_file("out.svg") == run_command("in.csv").stdout
  })
}

// --- Files that are kept ---

test "no run changes the file that its scores came from" with scenarios {
  with_tool(() => {
    (source, out) = (each("in.csv", "./in.csv", ""), each("in.csv", "./in.csv"))
    ran = run_command("{source} -o {out} {each("", "--report", "-r Dot")}", input: scores)
    expect scenarios.read_file("in.csv") == scores
    expect ran == failure(2, "--out would overwrite the scores")
  })
}

test "a file of scores isn't overwritten by a filtered copy of it, or named by mistake"
    with scenarios {
  filtered = " Score,Machine,YEAR,benchmark\n10,Ada,1970,Mix\n40,Bea,1975,Mix\n"
  whole = filtered + "150,Cal,1980,Mix\n"
  with_tool(() => {
    scenarios.write_file("s.csv", whole)
    expect run_command(each("-o s.csv", "in.csv -o s.csv"), input: filtered)
      == failure(2, "--out would overwrite the scores")
    expect scenarios.read_file("s.csv") == whole
  })
}

test "--out is checked before the scores are" with scenarios {
  old_file = "\"see\nalso\",machine,year,benchmark,score,Score\nx,Ada,19x0\n"
  with_tool(() => {
    scenarios.write_file("old.csv", old_file)
    expect run_command("-o old.csv", input: "nonsense\n")
      == failure(2, "--out would overwrite the scores")
    expect scenarios.read_file("old.csv") == old_file
  })
}

test "scores are kept even if their first row is faulty, or very long" with scenarios {
  header = "machine,year,benchmark,score"
  old_file = each(
    concat([header]),
    concat([header, ",Score\n"]),
    concat(["r", [u8(0xe9)], "f,", header, "\n"]),
    concat(["5\" disk,", header, "\nx,Ada,1970,Mix,10\n"]),
    concat([header, ",\"\nAda,1970,Mix,10,Byte\n"]),
    concat([header, ",\"\nAda,1970,Mix,10,\"\n"]),
    concat([header, ",\"\nAda,1970,Mix,10,\"Byte\"\n"]),
    concat([header, "\rAda,1970,Mix,10\r"]),
    concat(["\n".repeat(100_000), "x".repeat(2_000_000), ",", header, "\n"]),
  )
  with_tool(() => {
    scenarios.write_file("old", old_file)
    expect run_command("in.csv -o old") == failure(2, "--out would overwrite the scores")
    expect scenarios.read_file_bytes("old") == old_file
  })
}

test "--out never replaces a file that can be read as scores, however it's been damaged" (
  damage: [(u8, u8); 2],
) with scenarios {
  var old_file = copy "\"a\nnote\",machine,year,benchmark,score,source\n,Ada,1970,Mix,10,\n".bytes
  for (place, byte) in damage { old_file.insert(Int(place) % old_file.size, byte) }
  with_tool(() => {
    scenarios.write_file("old", old_file)
    can_be_read = run_command("old --report").exit_code == 0
    _ = run_command("in.csv --report -o old")
    expect not can_be_read or scenarios.read_file_bytes("old") == old_file
  })
}

table Spelling | before: Str | after: Str {
  plain        | ""          | ""
  spaced       | " \t"       | "\u{a0}"
  invisible    | "\u{200b}"  | "\u{ad}"
  quoted       | "\""        | "\""
  on_two_lines | "\"\n"      | "\r\n\""
}

table OtherHeading | cell: Str {
  blank            | ""
  note             | "note"
  nearly           | "scores"
  accented         | "r\u{e9}f"
  with_commas      | "\"machine,year,benchmark,score\""
  with_quotes      | "\"5\"\" disk,\n\nor \"\"8\"\"\""
}

// A first row with these names and some others, in any order and spelling.
fn first_row(names: [Str], spellings: [(Spelling, Bool); 4], others: [(OtherHeading, u8)]) -> Text {
  var cells = List<Text>()
  for at, name in names {
    (spelling, in_capitals) = spellings[at]
    cells.push(
      "{spelling.before}{if in_capitals { name.upper_ascii() } else { name }}{spelling.after}"
    )
  }

  for (other, place) in others { cells.insert(Int(place) % (cells.size + 1), other.cell) }
  cells.join(",")
}

table Opening | text: Str {
  nothing     | ""
  mark        | "\u{feff}"
  blank_lines | "\u{feff}\r\n\n"
}

test "--out replaces a file just if its first row lacks one of the four names" (
  opening: Opening,
  spellings: [(Spelling, Bool); 4],
  others: List<(OtherHeading, u8)>,
  lacking: samples.BenchmarkNumber?,
  ends_in_cr_lf: Bool,
  later_lines: List<u8>,
) with scenarios {
  var names: List<Str> = ["score", "machine", "benchmark", "year"]
  if lacking is some(at) { _ = names.remove(at) }
  start = opening.text
    + first_row(names, spellings, others)
    + if ends_in_cr_lf { "\r\n" } else { "\n" }
  old_file = concat([start, later_lines, "\n", scores])
  commas = max(names.size + others.size, 4) - 1
  is_joined = start.lines().count(line => line.count(",") >= commas) >= 2
  with_tool(() => {
    // Reading finds the four names in just the files that are kept, unless it stops before that.
    read = run_command("", input: start)
    expect read.stderr.contains("a quote may be joining rows") == is_joined
    expect is_joined or (read == failure(1, "there are no scores")) == (lacking is none)

    scenarios.write_file("old", old_file)
    ran = run_command("in.csv --report -o old")
    if lacking is none {
      expect ran == failure(2, "--out would overwrite the scores")
      expect scenarios.read_file_bytes("old") == old_file
    } else {
      expect ran == CommandResult {}
      expect scenarios.read_file("old") == run_command("in.csv --report").stdout
    }
  })
}
