import ./machine { Machine }
import ./samples { better_header, problem, read_csv }

test "names match whatever their case and spacing, and other columns are ignored" {
  found = read_csv("""
    Score, Source ,Benchmark,Year,Machine
    8,a magazine,Sieve,1980,"Zed, Mark 2"
    ,,,,
    2,,sieve ,1975,Alpha
    5,,Mix,1980," zed,  mark 2"
    """)
  expect found.machines
    == [Machine { name: "Alpha", year: 1975 }, Machine { name: "Zed, Mark 2", year: 1980 }]
  expect found.benchmarks.map(benchmark => benchmark.name) == ["Mix", "Sieve"]
  expect found.entries.map(entry => (entry.machine, entry.benchmark, entry.runs[0].line))
    == [(0, 1, 4), (1, 0, 5), (1, 1, 2)]
  expect found.find_machine(" ALPHA") == 0
  expect found.find_machine("Beta") is none
}

test "case doesn't count beyond ASCII either, in matching names or in ordering them" {
  found = read_csv(
    better_header + "Über,1970,Écran,1,\nüBER,1970,écran,1,\nZed,1970,Mix,1,\nada,1970,Mix,1,"
  )
  expect found.machines.map(machine => machine.name) == ["ada", "Zed", "Über"]
  expect found.benchmarks.map(benchmark => benchmark.name) == ["Mix", "Écran"]
}

test "a name can't control a terminal" {
  found = read_csv(better_header + "A\u{1b}[2J,1970,Mix\u{7},1,")
  expect not found.machines[0].name.has(0x1b) and not found.benchmarks[0].name.has(7)
}

// A table that's copied from a web page often has these.
test "a no-break space doesn't hide the column that says so" {
  found = read_csv("machine,year,benchmark,score,better\u{a0}\nA,1970,Sieve,60,lower\n")
  expect found.benchmarks[0].better == :lower
}

test "a zero-width space doesn't hide a column, or make one machine two" {
  found = read_csv(
    "machine,year,benchmark,score,better\u{200b}\nA,1970,Sieve,60,lower\nA\u{200b},1970,Mix,1,\n"
  )
  expect found.benchmarks[1].better == :lower and found.machines.size == 1
}

// A soft hyphen, joiners, direction marks, a variation selector, a byte-order mark and a tag.
const invisibles =
  "\u{ad}\u{200b}\u{200c}\u{200d}\u{200e}\u{202a}\u{2060}\u{2066}\u{fe0f}\u{feff}\u{e0041}"

test "an invisible character anywhere changes nothing that's read, or else its line is named" {
  text =
    better_header + "Mark 1,1970,Big Sieve,60,lower\nMark 1,1970,Mix,1,\nB,1980,Big Sieve,15,\n"
  (at, invisible) = (each(0..text.size), each(invisibles.char_list()))
  marked = "{text[..at]}{invisible}{text[at..]}"
  found = read_csv(marked) catch e {
    line = text[..at].count("\n") + 1
    expect ["year", "score"].any(cell => e.message.starts_with("line {line}: the {cell} has to be"))
    return
  }

  plain = read_csv(text)
  expect found.entries == plain.entries
  expect found.benchmarks.map(one => one.better) == plain.benchmarks.map(one => one.better)
  expect found.find_machine("Mark 1") == 0 and plain.find_machine("Mark {invisible} 1") == 0
}

test "a name that's all invisible is blank, and any other keeps the joiners that shape it" {
  expect problem(better_header + "{each(invisibles.char_list())},1970,Mix,1,")
    == "line 2: the machine is blank"
  expect read_csv(better_header + "A\u{200c}B\u{200e},1970,Mix,1,").machines[0].name == "A\u{200c}B"
}
