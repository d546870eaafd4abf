import server/scenarios { CommandResult, read_file, run_command, start_command, write_file }
import ./command { check_report, marlow_report, refused, with_tool }
import ./samples { level_field, marlow, rising_field, shelf_at, usual_surfaces }

test "each obstacle has one line" with scenarios {
  with_tool(() => {
    expect run_command("marlow.json") == CommandResult { stdout: marlow_report }
  })
}

test "ground that's above a surface is pointed out, in the file's unit" with scenarios {
  with_tool(() => {
    write_file(
      "hill.json",
      marlow.replace(`"ground": 88`, `"ground": 147.5`).replace("metres", "feet"),
    )
    expect run_command("hill.json").stdout.lines()[2]
      == "3. Hospital crane: too tall by 60 ft. It stands 57 ft, and Inner horizontal allows -3 ft: the ground itself is too high."
  })
}

test "a file that's missing or mistaken gets no report" with scenarios {
  with_tool(() => {
    expect run_command("none.json") == CommandResult {
      exit_code: 2,
      stderr: "heightmap: \"none.json\": no such file or folder\n",
    }

    write_file("bad.json", marlow.replace(`"ground": 88, `, ""))
    expect run_command("bad.json") == CommandResult {
      exit_code: 2,
      stderr: "heightmap: bad.json: \"obstacles[2].ground\": is needed\n",
    }
  })
}

test "a report that can't be printed is a failure" with scenarios {
  with_tool(() => {
    tool = start_command("marlow.json")
    tool.close_output()
    expect tool.wait_for_exit(10s) == 3
    expect tool.stderr().starts_with("heightmap: the report is incomplete: ")
  })
}

test "sides that list a ramp twice get no report" with scenarios {
  surfaces = """
    \{"kind": "strip", "name": "Strip", "runway": "09/27", "width": 280, "beyond_ends": 60},
    \{"kind": "ramp", "name": "Westerly", "end": "09", "offset": 60, "width": 280,
      "sections": [\{"length": 3000, "slope": "2%"}]},
    \{"kind": "ramp", "name": "Easterly", "end": "27", "offset": 60, "width": 280,
      "sections": [\{"length": 3000, "slope": "2%"}]},
    \{"kind": "sides", "name": "Sides", "of": ["Westerly", "Strip", "Westerly"],
      "slope": "1 in 7", "top": 145},
    {shelf_at(145)}
    """
  crane = `{"name": "Crane", "x": 2060, "y": 175, "ground": 104, "height": 40}`
  with_tool(() => {
    write_file("field.json", rising_field(surfaces, crane))
    expect run_command("field.json")
      == refused(`field.json: surface "Sides": "of" lists "Westerly" more than once`)
  })
}

test "a shelf that lists a runway twice is named, even if its cone comes first" with scenarios {
  surfaces = """
    \{"kind": "cone", "name": "Cone", "around": "Shelf", "slope": "5%", "top": 245},
    \{"kind": "shelf", "name": "Shelf", "runways": ["09/27", "09/27"], "radius": 4000,
      "elevation": 145}
    """
  with_tool(() => {
    write_file("field.json", rising_field(surfaces, ""))
    expect run_command("field.json")
      == refused(`field.json: surface "Shelf": "runways" lists "09/27" more than once`)

    write_file("field.json", marlow.replace(`["08/26", "14/32"]`, `["14/32", "14/32"]`))
    expect run_command("field.json")
      == refused(`field.json: surface "Inner horizontal": "runways" lists "14/32" more than once`)
  })
}
