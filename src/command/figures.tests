// The figures in the report: speeds, ranges and records.
import server/scenarios { CommandResult, run_command }
import ../main { scores, with_tool }

// With no cross-checks, a whisker is a factor of 1.25 ^ (2.776 × the root of the chain's links).
test "the report for a small collection" with scenarios {
  with_tool(() => {
    expect run_command("in.csv -r ada --report").stdout == """
      Speeds, where Ada is 1:
      Year  Machine  Speed  95% range
      1970  Ada          1
      1975  Bea          4  1.67 to 9.61
      1980  Cal         16  4.63 to 55.2

      Conversion factors, as the score for a speed of 1:
      Benchmark  Score  Better
      Mix           10  higher
      Sieve        240  lower

      Record holders:
      1970  Ada   1
      1975  Bea   4
      1980  Cal  16
      The record doubled every 30 months (95% range 21 to 54).

      Scores that disagree most:
      None in the reference's group, but no test checks another: no two chains of shared tests join the same machines.

      Not linked to the reference. Speeds, where Dot is 1:
      Year  Machine  Speed  95% range
      1972  Dot          1

      """
  })
}

// --- Records ---

test "a record is hollow if a weakly linked machine might be faster" with scenarios {
  input = """
    machine,year,benchmark,score
    Ada,1970,Mix,10
    Bea,1970,Mix,5
    Bea,1970,Sort,5
    Cal,1970,Sort,5
    Cal,1970,Text,5
    Eve,1971,Text,9.5
    Fay,1975,Mix,28
    """
  with_tool(() => {
    expect run_command("-r Ada", input: input).stdout.contains("\"doubtful_record\"><title>Fay (")
    expect run_command("--report -r Ada", input: input) == CommandResult {
      stdout: """
        Speeds, where Ada is 1:
        Year  Machine  Speed  95% range
        1970  Ada          1
        1970  Bea        0.5  0.208 to 1.2
        1970  Cal        0.5  0.145 to 1.73
        1971  Eve       0.95  0.208 to 4.33
        1975  Fay        2.8  1.17 to 6.72

        Conversion factors, as the score for a speed of 1:
        Benchmark  Score  Better
        Mix           10  higher
        Sort          10  higher
        Text          10  higher

        Record holders:
        1970  Ada    1
        1975  Fay  2.8  too close to call against Eve
        The record doubled every 3.4 years (from only two steps, so with no range).

        Scores that disagree most:
        None, but no test checks another: no two chains of shared tests join the same machines.

        """,
    }
  })
}

test "a record isn't judged against its own year, or an unlinked machine" with scenarios {
  input = """
    machine,year,benchmark,score
    Ada,1970,Mix,10
    Bea,1972,Mix,9
    Cal,1975,Mix,12
    Dot,1975,Mix,11
    Eve,1980,Mix,100
    Fay,1980,Mix,99
    Gus,1971,Other,500
    """
  with_tool(() => {
    expect run_command("--report -r Ada", input: input) == CommandResult {
      stdout: """
        Speeds, where Ada is 1:
        Year  Machine  Speed  95% range
        1970  Ada          1
        1972  Bea        0.9  0.375 to 2.16
        1975  Cal        1.2  0.5 to 2.88
        1975  Dot        1.1  0.458 to 2.64
        1980  Eve         10  4.16 to 24
        1980  Fay        9.9  4.12 to 23.8

        Conversion factors, as the score for a speed of 1:
        Benchmark  Score  Better
        Mix           10  higher

        Record holders:
        1970  Ada    1
        1975  Cal  1.2  too close to call against Ada
        1980  Eve   10
        The record doubled every 3 years (95% range 0.42 or more).

        Scores that disagree most:
        None in the reference's group, but no test checks another: no two chains of shared tests join the same machines.

        Not linked to the reference. Speeds, where Gus is 1:
        Year  Machine  Speed  95% range
        1971  Gus          1

        """,
    }
  })
}

test "a tie with an earlier year is no record, and a tie within a year is one" with scenarios {
  input = """
    machine,year,benchmark,score
    Ada,1970,Mix,10
    Bea,1973,Mix,10
    Cal,1976,Mix,80
    Dot,1976,Mix,80
    Dot,1976,Sort,3
    Eve,1980,Sort,3
    """
  with_tool(() => {
    expect run_command(`--report -r " ADA "`, input: input) == CommandResult {
      stdout: """
        Speeds, where Ada is 1:
        Year  Machine  Speed  95% range
        1970  Ada          1
        1973  Bea          1  0.416 to 2.4
        1976  Cal          8  3.33 to 19.2
        1976  Dot          8  3.33 to 19.2
        1980  Eve          8  2.32 to 27.6

        Conversion factors, as the score for a speed of 1:
        Benchmark  Score  Better
        Mix           10  higher
        Sort       0.375  higher

        Record holders:
        1970  Ada  1
        1976  Cal  8
        The record doubled every 24 months (from only two steps, so with no range).

        Scores that disagree most:
        None, but no test checks another: no two chains of shared tests join the same machines.

        """,
    }
  })
}

// --- Repeated runs ---

test "runs that contradict each other give a wide range" with scenarios {
  input = "machine,year,benchmark,score\nAda,1970,Mix,1\nBea,1975,Mix,2\nBea,1975,Mix,2000\n"
  with_tool(() => {
    expect run_command("--report", input: input) == CommandResult {
      stdout: """
        Speeds, where Ada is 1:
        Year  Machine  Speed  95% range
        1970  Ada          1
        1975  Bea       63.2  0.0679 to 58,900

        Conversion factors, as the score for a speed of 1:
        Benchmark  Score  Better
        Mix            1  higher

        Record holders:
        1970  Ada     1
        1975  Bea  63.2  too close to call against Ada
        The record doubled every 10 months (from only two steps, so with no range).

        Scores that disagree most:
        line 3: Bea on Mix is 1,000× slower than the other scores predict (21.9 standard errors)
        line 4: Bea on Mix is 1,000× faster than the other scores predict (21.9 standard errors)

        """,
    }
  })
}

test "copies count as runs in the scatter, but not in the fit that judges them" with scenarios {
  input = """
    machine,year,benchmark,score
    Ada,1970,Mix,1
    Ada,1970,Mix,1
    Bea,1975,Mix,20
    Bea,1975,Mix,20
    Bea,1975,Mix,80
    Ada,1970,Sort,3
    Bea,1975,Sort,72
    """
  with_tool(() => {
    expect run_command("--report", input: input) == CommandResult {
      stdout: """
        Speeds, where Ada is 1:
        Year  Machine  Speed  95% range
        1970  Ada          1
        1975  Bea       27.6  11 to 69.5

        Conversion factors, as the score for a speed of 1:
        Benchmark  Score  Better
        Mix        1.072  higher
        Sort       2.797  higher

        Record holders:
        1970  Ada     1
        1975  Bea  27.6
        The record doubled every 13 months (from only two steps, so with no range).

        Scores that disagree most:
        line 6: Bea on Mix is 3.82× faster than the other scores predict (5.0 standard errors)
        line 4: Bea on Mix is 2.96× slower than the other scores predict (2.4 standard errors)
        line 2: Ada on Mix is 1.32× slower than the other scores predict (0.4 standard errors)
        line 7: Ada on Sort is 1.32× faster than the other scores predict (0.4 standard errors)
        line 8: Bea on Sort is 1.32× slower than the other scores predict (0.4 standard errors)

        """,
    }
  })
}
