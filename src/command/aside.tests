// Setting scores aside, by hand and with --sift.
import server/scenarios { CommandResult, run_command }
import ../main { failure, scores, with_tool }

// --- By hand ---

test "scores set aside by hand are compared with the rest" with scenarios {
  input = """
    machine,year,benchmark,score,better,aside
    Ada,1970,Mix,10,,
    Bea,1975,Mix,40,,no
    Cal,1978,Mix,300,,misprint
    Ada,1970,Sieve,60,,FALSE
    Bea,1975,Sieve,15,,0
    Cal,1978,Sieve,20,,
    Cal,1978,Sieve,20.1,lower,from an advert
    Dot,1980,Sieve,5,,
    """
  with_tool(() => {
    expect run_command("--report", input: input) == CommandResult {
      stdout: """
        Speeds, where Ada is 1:
        Year  Machine  Speed  95% range
        1970  Ada          1
        1975  Bea          4  2.39 to 6.68
        1978  Cal          3  1.52 to 5.91
        1980  Dot         12  6.09 to 23.7

        Conversion factors, as the score for a speed of 1:
        Benchmark  Score  Better
        Mix           10  higher
        Sieve         60  lower

        Record holders:
        1970  Ada   1
        1975  Bea   4
        1980  Dot  12
        The record doubled every 33 months (95% range 18 to 310).

        Scores that disagree most:
        None: every score that can be checked is within 1% of what the others predict.

        Scores set aside:
        line 4: Cal on Mix is 10× faster than the scores in use predict (misprint)
        line 8: Cal on Sieve is within 1% of what the scores in use predict (from an advert)
        Records that depend on this: Cal.

        """,
    }
  })
}

test "a score that's set aside links nothing" with scenarios {
  input = """
    machine,year,benchmark,score,better,aside
    Ada,1970,Mix,10,,
    Bea,1975,Mix,40,,
    Bea,1975,Sort,8,,overclocked
    Cal,1980,Sort,32,,
    Dot,1982,Sort,96,,
    Eve,1977,Mix,90,,rumor
    """
  with_tool(() => {
    expect run_command("--report", input: input) == CommandResult {
      stdout: """
        Speeds, where Ada is 1:
        Year  Machine  Speed  95% range
        1970  Ada          1
        1975  Bea          4  1.67 to 9.61

        Conversion factors, as the score for a speed of 1:
        Benchmark  Score  Better
        Mix           10  higher

        Record holders:
        1970  Ada  1
        1975  Bea  4
        The record doubled every 30 months (from only two steps, so with no range).

        Scores that disagree most:
        None in the reference's group, but no test checks another: no two chains of shared tests join the same machines.

        Not linked to the reference. Speeds, where Eve is 1:
        Year  Machine  Speed  95% range
        1977  Eve          1

        Not linked to the reference. Speeds, where Cal is 1:
        Year  Machine  Speed  95% range
        1980  Cal          1
        1982  Dot          3  1.25 to 7.21

        Scores set aside:
        line 4: Bea on Sort can't be checked (overclocked)
        line 7: Eve on Mix can't be checked (rumor)
        Records that depend on this: Eve, Cal, Dot.

        """,
    }
  })
}

test "what's set aside can't be the reference, or be all that there is, or be faulty"
    with scenarios {
  header = "machine,year,benchmark,score,better,aside\n"
  in_use = header + "Ada,1970,Mix,10,,\nBea,1975,Mix,40,,\n"
  all_aside = header + "Ada,1970,Mix,10,,rumor\nBea,1975,Mix,40,,rumor\n"
  with_tool(() => {
    expect run_command("--report -r Eve", input: in_use + "Eve,1977,Mix,90,,rumor\n")
      == failure(2, "\"Eve\" can't be the reference, since all its scores are set aside")
    expect run_command("--report {each("", "-r Ada")}", input: all_aside)
      == failure(1, "all the scores are set aside")
    expect run_command("--report", input: in_use + "Bea,1976,Mix,45,,rumor\n")
      == failure(1, "line 4: Bea is from 1976 here, but from 1975 on line 3")
  })
}

// --- With --sift ---

test "a misprint is sifted with its copy, and the reference stays" with scenarios {
  input = """
    machine,year,benchmark,score
    Ada,1970,Mix,10
    Ada,1970,Sort,2
    Ada,1970,Text,50000
    Bea,1975,Mix,40
    Bea,1975,Sort,8
    Bea,1975,Text,200
    Cal,1980,Mix,30
    Cal,1980,Sort,6
    Cal,1980,Text,150
    Ada,1970,Disk,7
    Bea,1975,Disk,28
    Cal,1980,Disk,21
    Ada,1970,Text,50000
    """
  with_tool(() => {
    expect run_command("--report --sift", input: input) == CommandResult {
      stdout: """
        Speeds, where Ada is 1:
        Year  Machine  Speed  95% range
        1970  Ada          1
        1975  Bea          4  3.07 to 5.22
        1980  Cal          3  2.3 to 3.91

        Conversion factors, as the score for a speed of 1:
        Benchmark  Score  Better
        Disk           7  higher
        Mix           10  higher
        Sort           2  higher
        Text          50  higher

        Record holders:
        1970  Ada  1
        1975  Bea  4
        The record doubled every 30 months (from only two steps, so with no range).

        Scores that disagree most:
        None: every score that can be checked is within 1% of what the others predict.

        Scores set aside:
        line 4: Ada on Text is 1,000× faster than the scores in use predict (sifted)
        line 14: Ada on Text is 1,000× faster than the scores in use predict (sifted)
        Records that depend on this: Bea.

        """,
    }
  })
}

test "sifting stops where nothing can tell which score is wrong" with scenarios {
  input = """
    machine,year,benchmark,score
    Ada,1970,Mix,10
    Ada,1970,Sort,2
    Ada,1970,Text,50
    Bea,1975,Mix,40
    Bea,1975,Sort,8
    Bea,1975,Text,200
    Cal,1980,Mix,30
    Cal,1980,Sort,6
    Cal,1980,Text,1500000
    Dot,1985,Mix,200
    Dot,1985,Sort,400
    """
  with_tool(() => {
    expect run_command("--report --sift", input: input) == CommandResult {
      stdout: """
        Speeds, where Ada is 1:
        Year  Machine  Speed  95% range
        1970  Ada          1
        1975  Bea          4  1.49 to 10.7
        1980  Cal          3  0.946 to 9.52
        1985  Dot       63.2  19.9 to 201

        Conversion factors, as the score for a speed of 1:
        Benchmark  Score  Better
        Mix        7.499  higher
        Sort       2.667  higher
        Text          50  higher

        Record holders:
        1970  Ada     1
        1975  Bea     4
        1985  Dot  63.2
        The record doubled every 30 months (95% range 23 to 42).

        Scores that disagree most:
        line 11: Dot on Mix is 10× slower than the other scores predict (8.4 standard errors)
        line 12: Dot on Sort is 10× faster than the other scores predict (8.4 standard errors)
        line 8: Cal on Mix is 2.15× faster than the other scores predict (0.9 standard errors)
        line 9: Cal on Sort is 2.15× slower than the other scores predict (0.9 standard errors)
        line 2: Ada on Mix is 1.87× faster than the other scores predict (0.8 standard errors)

        Scores set aside:
        line 10: Cal on Text is 10,000× faster than the scores in use predict (sifted)
        Sifting stopped at a tie.
        Records that depend on this: Cal.

        """,
    }
  })
}

test "sifting says so if it finds nothing" with scenarios {
  input = """
    machine,year,benchmark,score
    Ada,1970,Mix,10
    Ada,1970,Sort,2
    Bea,1975,Mix,40
    Bea,1975,Sort,8
    Bea,1975,Sort,13
    """
  with_tool(() => {
    expect run_command("--report --sift", input: input) == CommandResult {
      stdout: """
        Speeds, where Ada is 1:
        Year  Machine  Speed  95% range
        1970  Ada          1
        1975  Bea       4.52  2.48 to 8.23

        Conversion factors, as the score for a speed of 1:
        Benchmark  Score  Better
        Mix        9.411  higher
        Sort       2.125  higher

        Record holders:
        1970  Ada     1
        1975  Bea  4.52
        The record doubled every 28 months (from only two steps, so with no range).

        Scores that disagree most:
        line 6: Bea on Sort is 1.63× faster than the other scores predict (1.8 standard errors)
        line 5: Bea on Sort is 1.44× slower than the other scores predict (1.2 standard errors)
        line 2: Ada on Mix is 1.27× faster than the other scores predict (0.5 standard errors)
        line 3: Ada on Sort is 1.27× slower than the other scores predict (0.5 standard errors)
        line 4: Bea on Mix is 1.27× slower than the other scores predict (0.5 standard errors)

        Scores set aside:
        None.

        """,
    }
  })
}

test "the chart says what sifting did, even if that's nothing" with scenarios {
  tied = "machine,year,benchmark,score\nAda,1970,Mix,1\nBea,1975,Mix,2\nBea,1975,Mix,2000\n"
  with_tool(() => {
    drawn = run_command("--sift", input: tied).stdout
    expect [
      ", with 0 scores set aside<",
      ">Scores set aside<",
      ">None.<",
      ">Sifting stopped at a tie.<",
    ].all(words => drawn.contains(words))
    expect run_command("--sift --report", input: tied).stdout
      .ends_with("\n\nScores set aside:\nNone.\nSifting stopped at a tie.\n")
  })
}
