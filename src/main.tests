// These tests run the real main on a simulated machine.
import server/scenarios { CommandResult, run_command, start_command }

fn with_tool(scene: fn()) {
  scenarios.run(main, autostart: false, files: [("night.log", "1 on C4\r\n2 off C4\r\n")], scene)
}

test "reads a file or standard input" with scenarios {
  with_tool(() => {
    expect run_command("night.log")
      == CommandResult { stdout: "0:00:01.000  0:00:02.000  C4    line 1\n" }
    expect run_command(each("", "-"), input: "1 on C4\n2 off C4") == run_command("night.log")
  })
}

test "marks a guessed ending" with scenarios {
  with_tool(() => {
    expect run_command("", input: "1 on F#4\n").stdout
      == "0:00:01.000  0:00:01.500  F#4   line 1  ending guessed\n"
  })
}

test "--pause sets the silence that ends a phrase" with scenarios {
  input = "1 on C4\n2 off C4\n4 on D4\n5 off D4\n"
  first = "0:00:01.000  0:00:02.000  C4    line 1\n"
  second = "0:00:04.000  0:00:05.000  D4    line 3\n"
  with_tool(() => {
    expect run_command("", input: input).stdout == "{first}\n{second}"
    expect run_command("--pause 2.5s", input: input).stdout == "{first}{second}"
    expect run_command("--pause 0s", input: input).exit_code == 2
  })
}

test "each failure has its message and exit code" with scenarios {
  with_tool(() => {
    expect run_command("", input: "# start\n2 on 60\n1 off 60\n") == CommandResult {
      exit_code: 1,
      stderr: "takes: line 3: the time is earlier than the event before it\n",
    }

    expect run_command("x")
      == CommandResult { exit_code: 2, stderr: "takes: \"x\": no such file or folder\n" }
    expect run_command("--loud").exit_code == 2
  })
}

test "a reader that goes away ends the tool with 141" with scenarios {
  with_tool(() => {
    process = start_command("night.log")
    process.close_output()
    expect process.wait_for_exit(1m) == 141
  })
}
