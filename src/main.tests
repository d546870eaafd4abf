// The report and the exit codes. Each of the command's other subjects has a file of its own, such
// as saving.tests or jibs.tests.
import server/scenarios { CommandResult, run_command, start_command, write_file }
import ./command { check_refusal, marlow_report, with_tool }
import ./samples { level_field, marlow, wide_strip }

test "each obstacle has one line" with scenarios {
  with_tool(() => {
    expect run_command("marlow.json") == CommandResult { stdout: marlow_report }
  })
}

test "ground that's above a surface is pointed out, in the file's unit" with scenarios {
  with_tool(() => {
    write_file(
      "hill.json",
      marlow.replace(`"ground": 88`, `"ground": 147.5`).replace("metres", "feet"),
    )
    expect run_command("hill.json").stdout.lines()[2]
      == "3. Hospital crane: too tall by 60 ft. It stands 57 ft, and Inner horizontal allows -3 ft: the ground itself is too high."
  })
}

test "a file that's missing or mistaken gets no report" with scenarios {
  with_tool(() => {
    expect run_command("none.json") == CommandResult {
      exit_code: 2,
      stderr: "heightmap: \"none.json\": no such file or folder\n",
    }

    write_file("bad.json", marlow.replace(`"ground": 88, `, ""))
    expect run_command("bad.json") == CommandResult {
      exit_code: 2,
      stderr: "heightmap: bad.json: \"obstacles[2].ground\": is needed\n",
    }
  })
}

test "a slope that's written with a colon gets no report" with scenarios {
  ramp = """
    \{"kind": "ramp", "name": "Approach", "end": "27", "width": 300,
      "sections": [\{"length": 3000, "slope": "1:50"}]}
    """
  crane = `{"name": "Crane", "x": 3000, "y": 0, "ground": 100, "height": 30}`
  check_refusal(
    level_field(ramp, crane),
    `"surfaces[0].sections[0].slope": must be a slope such as "2%" or "1 in 50", from 0% to 1000%`,
  )
}

test "sides whose top is no higher than their strip get no report" with scenarios {
  surfaces = """
    {wide_strip},
    \{"kind": "sides", "name": "Transitional", "of": ["Strip"], "slope": "1 in 7", "top": 100}
    """
  crane = `{"name": "Crane", "x": 1000, "y": 200, "ground": 100, "height": 30}`
  check_refusal(
    level_field(surfaces, crane),
    `surface "Transitional": its top must be an elevation above "Strip"`,
  )
}

test "a report that can't be printed is a failure" with scenarios {
  with_tool(() => {
    tool = start_command("marlow.json")
    tool.close_output()
    expect tool.wait_for_exit(10s) == 3
    expect tool.stderr().starts_with("heightmap: the report is incomplete: ")
  })
}
