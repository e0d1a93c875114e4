// The command line, the exit codes and the hint that there are no steps.
import server/scenarios { CommandResult, run_command, start_command }
import ./running { sample, sample_report, with_tool }

test "a transcript comes from a file or from standard input" with scenarios {
  with_tool(() => {
    scenarios.write_file("in", sample)
    expect run_command("in") == CommandResult { stdout: sample_report }
    expect run_command("", input: sample) == CommandResult { stdout: sample_report }
    expect run_command("-", input: sample) == CommandResult { stdout: sample_report }
    expect run_command("--explain in") == run_command("--explain", input: sample)
  })
}

test "an unexplained step exits with 1, and anything unchecked with 2" with scenarios {
  with_tool(() => {
    expect run_command("", input: "x = 1\nx = 2").exit_code == 1
    expect run_command("", input: "x = 1\nx = 2\nx = 1/0").exit_code == 2
    expect run_command("missing")
      == CommandResult { exit_code: 2, stderr: "stepcheck: \"missing\": no such file or folder\n" }
    expect run_command("--help").stdout.contains("one equation on each line")
    expect run_command("--help").stdout.contains("a slip which lands on another solution will pass")
  })
}

test "a transcript with no steps doesn't pass" with scenarios {
  input = each("", "# nothing", "x = 1\n\nx = 2\n")
  with_tool(() => {
    ran = run_command("", input: input)
    expect ran.exit_code == 2 and ran.stderr.contains("no steps to check")
  })
}

test "each line of a double-spaced transcript is reported, with a hint" with scenarios {
  with_tool(() => {
    expect run_command("", input: "2x = 8\n\nx = 4\n") == CommandResult {
      exit_code: 2,
      stdout: """
        line 1: 2x = 8
          not checked: it's the only equation in its problem

        line 3: x = 4
          not checked: it's the only equation in its problem

        0 rearrangements, 0 scalings, 0 unexplained, 2 not checked

        """,
      stderr: "stepcheck: no steps to check: a step is two equations with no blank line between\n",
    }
  })
}

test "with --explain, the hint is still given just when no problem has two lines" with scenarios {
  with_tool(() => {
    ran = run_command("--explain", input: "5*5 = 25\n\n1 = {each(1, 2)}\n")
    expect ran.exit_code == 2 and ran.stderr.contains("no steps to check")
    expect run_command("--explain", input: "5*5 = 25\n1 = 1\n").exit_code == 0
    expect run_command("--explain", input: "5*5 = 25\n1 = 2\n").exit_code == 1
  })
}

test "a reader that goes away ends the tool with 141" with scenarios {
  with_tool(() => {
    scenarios.write_file("in", sample)
    process = start_command("in")
    process.close_output()
    expect process.wait_for_exit(1m) == 141
  })
}
