// The report and the exit codes. Each of the command's other subjects has a file of its own, such
// as saving.tests or jibs.tests.
import server/scenarios { CommandResult, run_command, start_command, write_file }
import ./command { marlow_report, with_tool }
import ./samples { marlow }

test "each obstacle has one line" with scenarios {
  with_tool(() => {
    expect run_command("marlow.json") == CommandResult { stdout: marlow_report }
  })
}

test "ground that's above a surface is pointed out, in the file's unit" with scenarios {
  with_tool(() => {
    write_file(
      "hill.json",
      marlow.replace(`"ground": 88`, `"ground": 147.5`).replace("metres", "feet"),
    )
    expect run_command("hill.json").stdout.lines()[2]
      == "3. Hospital crane: too tall by 60 ft. It stands 57 ft, and Inner horizontal allows -3 ft: the ground itself is too high."
  })
}

test "a file that's missing or mistaken gets no report" with scenarios {
  with_tool(() => {
    expect run_command("none.json") == CommandResult {
      exit_code: 2,
      stderr: "heightmap: \"none.json\": no such file or folder\n",
    }

    write_file("bad.json", marlow.replace(`"ground": 88, `, ""))
    expect run_command("bad.json") == CommandResult {
      exit_code: 2,
      stderr: "heightmap: bad.json: \"obstacles[2].ground\": is needed\n",
    }
  })
}

test "a report that can't be printed is a failure" with scenarios {
  with_tool(() => {
    tool = start_command("marlow.json")
    tool.close_output()
    expect tool.wait_for_exit(10s) == 3
    expect tool.stderr().starts_with("heightmap: the report is incomplete: ")
  })
}
