// Starting from a year, with --from.
import server/scenarios { CommandResult, run_command }
import ../main { failure, scores, with_tool }

const eras = """
  machine,year,benchmark,score
  Ada,1960,Mix,1
  Bea,1965,Mix,32
  Cal,1970,Mix,1000
  Cal,1970,Sort,5
  Dot,1975,Sort,40
  Eve,1977,Sort,12
  Fay,1980,Sort,300
  Gus,1985,Sort,2600
  """

const strays = """
  machine,year,benchmark,score
  Ada,1970,Mix,10
  Bea,1975,Mix,80
  Cal,1980,Mix,500
  Old,1962,Drum,3
  Pia,1968,Lisp,2
  Quin,1976,Lisp,10
  Rex,1984,Lisp,40
  Sol,1975,Ray,7
  """

// --- The report ---

test "from a year on, the records and the doubling time are those of the years shown"
    with scenarios {
  with_tool(() => {
    expect run_command("--report --from 1970", input: eras) == CommandResult {
      stdout: """
        Machines from 1970 on: 5 of 7.

        Speeds, where Cal is 1:
        Year  Machine  Speed  95% range
        1970  Cal          1
        1975  Dot          8  3.33 to 19.2
        1977  Eve        2.4  0.999 to 5.76
        1980  Fay         60  25 to 144
        1985  Gus        520  217 to 1,250

        Conversion factors, as the score for a speed of 1:
        Benchmark  Score  Better
        Mix        1,000  higher
        Sort           5  higher

        Record holders:
        1970  Cal    1
        1975  Dot    8
        1980  Fay   60
        1985  Gus  520
        The record doubled every 20 months (95% range 18 to 23).

        Scores that disagree most:
        None, but no test checks another: no two chains of shared tests join the same machines.

        """,
    }
  })
}

test "an earlier reference has no row, but speeds are still multiples of it" with scenarios {
  with_tool(() => {
    expect run_command("--report --from 1973 -r Ada", input: eras) == CommandResult {
      stdout: """
        Machines from 1973 on: 4 of 7.

        Speeds, where Ada is 1:
        Year  Machine    Speed  95% range
        1975  Dot        8,000  2,320 to 27,600
        1977  Eve        2,400  695 to 8,290
        1980  Fay       60,000  17,400 to 207,000
        1985  Gus      520,000  151,000 to 1,800,000

        Conversion factors, as the score for a speed of 1:
        Benchmark  Score  Better
        Mix            1  higher
        Sort       0.005  higher

        Record holders:
        1975  Dot    8,000
        1980  Fay   60,000
        1985  Gus  520,000
        The record doubled every 20 months (95% range 15 to 30).

        Scores that disagree most:
        None, but no test checks another: no two chains of shared tests join the same machines.

        """,
    }
  })
}

test "the last year alone has a record, but no doubling time" with scenarios {
  with_tool(() => {
    expect run_command("--report --from 1985", input: eras) == CommandResult {
      stdout: """
        Machines from 1985 on: 1 of 7.

        Speeds, where Cal is 1:
        Year  Machine  Speed  95% range
        1985  Gus        520  217 to 1,250

        Conversion factors, as the score for a speed of 1:
        Benchmark  Score  Better
        Mix        1,000  higher
        Sort           5  higher

        Record holders:
        1985  Gus  520
        A doubling time needs records from two different years.

        Scores that disagree most:
        None, but no test checks another: no two chains of shared tests join the same machines.

        """,
    }
  })
}

test "a year before them all shows every machine" with scenarios {
  with_tool(() => {
    expect run_command("--report --from 1900", input: eras) == CommandResult {
      stdout: """
        Machines from 1900 on: 7 of 7.

        Speeds, where Cal is 1:
        Year  Machine  Speed  95% range
        1960  Ada      0.001  0.000416 to 0.0024
        1965  Bea      0.032  0.0133 to 0.0769
        1970  Cal          1
        1975  Dot          8  3.33 to 19.2
        1977  Eve        2.4  0.999 to 5.76
        1980  Fay         60  25 to 144
        1985  Gus        520  217 to 1,250

        Conversion factors, as the score for a speed of 1:
        Benchmark  Score  Better
        Mix        1,000  higher
        Sort           5  higher

        Record holders:
        1960  Ada  0.001
        1965  Bea  0.032
        1970  Cal      1
        1975  Dot      8
        1980  Fay     60
        1985  Gus    520
        The record doubled every 16 months (95% range 13 to 20).

        Scores that disagree most:
        None, but no test checks another: no two chains of shared tests join the same machines.

        """,
    }
  })
}

test "unlinked groups start from the year too, and are counted" with scenarios {
  with_tool(() => {
    expect run_command("--report --from 1975 -r Bea", input: strays) == CommandResult {
      stdout: """
        Machines from 1975 on: 5 of 8.

        Speeds, where Bea is 1:
        Year  Machine  Speed  95% range
        1975  Bea          1
        1980  Cal       6.25  2.6 to 15

        Conversion factors, as the score for a speed of 1:
        Benchmark  Score  Better
        Mix           80  higher

        Record holders:
        1975  Bea     1
        1980  Cal  6.25
        The record doubled every 23 months (from only two steps, so with no range).

        Scores that disagree most:
        None in the reference's group, but no test checks another: no two chains of shared tests join the same machines.

        Not linked to the reference. Speeds, where Sol is 1:
        Year  Machine  Speed  95% range
        1975  Sol          1

        Not linked to the reference. Speeds, where Quin is 1:
        Year  Machine  Speed  95% range
        1976  Quin         1
        1984  Rex          4  1.67 to 9.61

        """,
    }
  })
}

test "a score that's set aside is still listed from a year on" with scenarios {
  input = """
    machine,year,benchmark,score,better,aside
    Ada,1970,Mix,10,,
    Ada,1970,Sieve,600,lower,
    Bea,1975,Mix,80,,
    Bea,1975,Sieve,75,,
    Cal,1980,Mix,640,,
    Cal,1980,Sieve,9.375,,
    Cal,1980,Mix,6400,,advert
    Dot,1985,Sieve,1.5,,
    """
  with_tool(() => {
    expect run_command("--report --from 1975 -r Bea --sift", input: input) == CommandResult {
      stdout: """
        Machines from 1975 on: 3 of 4.

        Speeds, where Bea is 1:
        Year  Machine  Speed  95% range
        1975  Bea          1
        1980  Cal          8  5.12 to 12.5
        1985  Dot         50  28.1 to 88.9

        Conversion factors, as the score for a speed of 1:
        Benchmark  Score  Better
        Mix           80  higher
        Sieve         75  lower

        Record holders:
        1975  Bea   1
        1980  Cal   8
        1985  Dot  50
        The record doubled every 21 months (95% range 14 to 41).

        Scores that disagree most:
        None: every score that can be checked is within 1% of what the others predict.

        Scores set aside:
        line 8: Cal on Mix is 10× faster than the scores in use predict (advert)

        """,
    }
  })
}

test "the report doesn't name the record before the year, but a record still has to beat it"
    with scenarios {
  header = "machine,year,benchmark,score\n"
  unbeaten = header + "Big,1976,Mix,1000\nAda,1981,Mix,1\nBea,1984,Mix,4\nCal,1987,Mix,16\n"
  beaten = header
    + "Ada,1970,Mix,10\nBig,1976,Mix,1000\nBea,1981,Mix,40\nCal,1984,Mix,1300\nDot,1990,Mix,20000\n"
  with_tool(() => {
    expect run_command("--report --from 1980", input: unbeaten) == CommandResult {
      stdout: """
        Machines from 1980 on: 3 of 4.

        Speeds, where Big is 1:
        Year  Machine  Speed  95% range
        1981  Ada      0.001  0.000416 to 0.0024
        1984  Bea      0.004  0.00167 to 0.00961
        1987  Cal      0.016  0.00666 to 0.0384

        Conversion factors, as the score for a speed of 1:
        Benchmark  Score  Better
        Mix        1,000  higher

        Record holders:
        None: no machine that's shown beats every machine from an earlier year.
        A doubling time needs records from two different years.

        Scores that disagree most:
        None, but no test checks another: no two chains of shared tests join the same machines.

        """,
    }

    expect run_command("--report --from 1980", input: beaten) == CommandResult {
      stdout: """
        Machines from 1980 on: 3 of 5.

        Speeds, where Ada is 1:
        Year  Machine  Speed  95% range
        1981  Bea          4  1.67 to 9.61
        1984  Cal        130  54.1 to 312
        1990  Dot      2,000  833 to 4,800

        Conversion factors, as the score for a speed of 1:
        Benchmark  Score  Better
        Mix           10  higher

        Record holders:
        1984  Cal    130  too close to call against Big
        1990  Dot  2,000
        The record doubled every 18 months (from only two steps, so with no range).

        Scores that disagree most:
        None, but no test checks another: no two chains of shared tests join the same machines.

        """,
    }
  })
}

test "the report shortens no name, even of a rival that isn't shown" with scenarios {
  input = """
    machine,year,benchmark,score,aside
    Ada,1985,Mix,10,
    Hewlett-Packard HP 9000 Series 700 Model 720,1991,Mix,400,
    Hewlett-Packard HP 9000 Series 700 Model 720,1991,Mix,4000,misprint
    Hewlett-Packard HP 9000 Series 700 Model 735,1992,Mix,700,
    Hewlett-Packard HP 9000 Series 700 Model 712,1994,Mix,1100,
    Dot,1997,Mix,9000,
    """
  with_tool(() => {
    expect run_command("--report --from 1992", input: input) == CommandResult {
      stdout: """
        Machines from 1992 on: 3 of 5.

        Speeds, where Ada is 1:
        Year  Machine                                       Speed  95% range
        1992  Hewlett-Packard HP 9000 Series 700 Model 735     70  29.1 to 168
        1994  Hewlett-Packard HP 9000 Series 700 Model 712    110  45.8 to 264
        1997  Dot                                             900  375 to 2,160

        Conversion factors, as the score for a speed of 1:
        Benchmark  Score  Better
        Mix           10  higher

        Record holders:
        1992  Hewlett-Packard HP 9000 Series 700 Model 735   70  too close to call against Hewlett-Packard HP 9000 Series 700 Model 720
        1994  Hewlett-Packard HP 9000 Series 700 Model 712  110  too close to call against Hewlett-Packard HP 9000 Series 700 Model 735
        1997  Dot                                           900
        The record doubled every 16 months (95% range 3.8 or more).

        Scores that disagree most:
        None, but no test checks another: no two chains of shared tests join the same machines.

        Scores set aside:
        line 4: Hewlett-Packard HP 9000 Series 700 Model 720 on Mix is 10× faster than the scores in use predict (misprint)
        Records that depend on this: Hewlett-Packard HP 9000 Series 700 Model 735, Hewlett-Packard HP 9000 Series 700 Model 712.

        """,
    }
  })
}

// --- Years that are refused ---

test "a year after every machine on the scale is refused, even if an unlinked one is that late"
    with scenarios {
  with_tool(() => {
    expect run_command("--from 1981 -r Bea", input: strays)
      == failure(2, "no machine on the scale is from 1981 or later")
    expect run_command("--from 1980 -r Bea", input: strays).stdout
      .contains(">Machines from 1980 on: 2 of 8.<")
  })
}

test "the year is a whole number from 1 to 9999" with scenarios {
  with_tool(() => {
    wrong = each("0", "10000", "-1975", "1975.5", "1e3", "late", "99999999999999999999", "")
    ran = run_command("--report --from {wrong}", input: eras)
    expect ran.exit_code == 2 and ran.stdout.is_empty() and ran.stderr.lines()[0].contains("--from")

    year = each(1, 9999)
    expect run_command("--report --from {year}", input: eras + "\nZed,9999,Sort,1").stdout
      .starts_with("Machines from {year} on: ")
  })
}
