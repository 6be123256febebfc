const header = "machine,year,benchmark,score,better\n"

fn problem(text: Str) -> Text {
  _ = Collection.read(text) catch e { return e.message }
  "none"
}

test "names match whatever their case and spacing, and other columns are ignored" {
  found = Collection.read("""
    Score, Source ,Benchmark,Year,Machine
    8,a magazine,Sieve,1980,"Zed, Mark 2"
    ,,,,
    2,,sieve ,1975,Alpha
    5,,Mix,1980," zed,  mark 2"
    """)
  expect found.machines
    == [Machine { name: "Alpha", year: 1975 }, Machine { name: "Zed, Mark 2", year: 1980 }]
  expect found.benchmarks.map(benchmark => benchmark.name) == ["Mix", "Sieve"]
  expect found.entries.map(entry => (entry.machine, entry.benchmark, entry.runs[0].line))
    == [(0, 1, 4), (1, 0, 5), (1, 1, 2)]
  expect found.find_machine(" ALPHA") == 0
  expect found.find_machine("Beta") is none
}

test "one row can say that a benchmark is a time" {
  found = Collection.read(header + "A,1970,Sieve,60,\nB,1980,Sieve,15,Lower\n")
  expect found.entries[0].mean_log() == 0.0
  expect found.entries[1].mean_log().is_near(F64(4).ln(), 1e-12)
}

test "repeated runs make one entry, at their geometric mean" {
  found = Collection.read(header + "A,1970,Mix,1,\nB,1980,Mix,2,\nB,1980,Mix,8,\n")
  expect found.entries.size == 2
  expect found.entries[1].mean_log().is_near(F64(4).ln(), 1e-12)
}

test "a row that can't be used is refused by its line" {
  (row, message) = each(
    (",1980,Mix,2,", "the machine is blank"),
    ("B,1980, ,2,", "the benchmark is blank"),
    ("B,,Mix,2,", "the year is blank"),
    ("B,1980,Mix,,", "the score is blank"),
    ("B,1980s,Mix,2,", "the year has to be a whole number from 1 to 9999"),
    ("B,19800,Mix,2,", "the year has to be a whole number from 1 to 9999"),
    ("B,1980,Mix,0,", "the score has to be a number above 0, such as 12, 0.25 or 1.5e6"),
    ("B,1980,Mix,2,faster", "\"better\" has to be higher, lower or blank"),
    ("B,1980,Mix,2,lower", "\"better\" for Mix contradicts line 2"),
    ("a,1971,Sieve,2,", "A is from 1971 here, but from 1970 on line 2"),
  )
  expect problem(header + "A,1970,Mix,1,higher\n" + row) == "line 3: {message}"
}

test "a file has to be CSV, with a header and a score" {
  expect problem("") == "the first row has to name a column \"machine\""
  expect problem("machine,year,score\n") == "the first row has to name a column \"benchmark\""
  expect problem(header) == "there are no scores"
  expect problem(header + "A,1970,Mix,1,500,higher\n").starts_with("line 2: ")
}
