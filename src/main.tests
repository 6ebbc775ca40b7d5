// Tests of the command line and the exit codes. Each other module's tests are beside it, even if
// they run main.
import server/scenarios { run_command, start_command, write_file }
import ./tool { command_line, march, refusal, with_sample }

test "input that can't be reported on is refused, and nothing is printed" with scenarios {
  with_sample(() => {
    expect run_command("{march()} nowhere") == refusal("nowhere: no such file or folder")
    expect run_command("{march()} --zone Mars") == refusal("there's no time zone named Mars")
    for name in ["2025-03", "2026-04", "9999-12"] {
      expect run_command(command_line(name))
        == refusal("the gate records don't cover any of {name}")
    }

    write_file("counts", "time,cars\n2026-03-02 11:00,3\n2026-03-02 12:00,lots\n")
    expect run_command("{march()} --counts counts")
      == refusal(`counts: line 3: cars "lots" isn't a whole number`)

    write_file("gate", "time,direction,card\n")
    expect run_command(march()) == refusal("the gate records don't cover any of 2026-03")
  })
}

test "a wrong command line exits with 2" with scenarios {
  with_sample(() => {
    expect run_command(march(capacity: 0)).exit_code == 2
    expect run_command(march().trim_prefix("gate ")).exit_code == 2
    expect run_command("--help").stdout.contains("usage")
  })
}

test "an option that's given twice is refused, so that no file goes unread" with scenarios {
  option = each("--allotments", "--permits", "--counts")
  with_sample(() => {
    result = run_command("{march()} --counts counts {option} {option.trim_prefix("--")}")
    expect result.exit_code == 2 and result.stdout == ""
    expect result.stderr.contains("{option} was given twice")
  })
}

test "a reader that goes away ends the tool with 141" with scenarios {
  with_sample(() => {
    process = start_command(march())
    process.close_output()
    expect process.wait_for_exit(1m) == 141
  })
}
