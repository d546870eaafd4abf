import server/scenarios {
  CommandResult, check_all_or_nothing, read_file, run_command, start_command, write_file,
}
import ./samples { marlow }

fn with_tool(scene: fn()) {
  scenarios.run(main, autostart: false, files: [("marlow.json", marlow)], scene)
}

const marlow_report = """
  1. Depot tower crane: too tall by 11 m. It stands 38 m, and Approach 26 allows 27 m.
  2. Hangar mobile crane: clear. It stands 24 m, and Transitional 08/26 allows 28 m.
  3. Hospital crane: clear. It stands 57 m, and Inner horizontal allows 57 m.
  4. Ridge radio mast: too tall by 15.5 m. It stands 60.5 m, and Conical allows 45 m.
  5. Harbour crane: clear. It stands 85 m, and Approach 08 allows 182 m.
  6. Wind farm mast: outside all the supplied surfaces. It stands 120 m.
  6 obstacles: 3 clear, 2 too tall, 1 outside

  """

test "each obstacle has one line" with scenarios {
  with_tool(() => {
    expect run_command("marlow.json") == CommandResult { stdout: marlow_report }
  })
}

test "ground that's above a surface is pointed out, in the file's unit" with scenarios {
  with_tool(() => {
    write_file(
      "hill.json",
      marlow.replace(`"ground": 88`, `"ground": 147.5`).replace("metres", "feet"),
    )
    expect run_command("hill.json").stdout.lines()[2]
      == "3. Hospital crane: too tall by 60 ft. It stands 57 ft, and Inner horizontal allows -3 ft: the ground itself is too high."
  })
}

test "a file that's missing or mistaken gets no report" with scenarios {
  with_tool(() => {
    expect run_command("none.json") == CommandResult {
      exit_code: 2,
      stderr: "heightmap: \"none.json\": no such file or folder\n",
    }

    write_file("bad.json", marlow.replace(`"ground": 88, `, ""))
    expect run_command("bad.json") == CommandResult {
      exit_code: 2,
      stderr: "heightmap: bad.json: \"obstacles[2].ground\": is needed\n",
    }
  })
}

test "--out saves the map, and the report is still printed" with scenarios {
  with_tool(() => {
    expect run_command("marlow.json --out map.svg --interval 50")
      == CommandResult { stdout: marlow_report }
    drawing = read_file("map.svg") else panic("it wasn't saved")
    expect drawing.starts_with("<svg") and drawing.ends_with("</svg>\n")
    expect drawing.count("Contours every 50 m") == 2
    expect drawing.count("Elevation against distance") == 6
    expect drawing.count(">Wind farm mast</text>") == 1
    expect drawing.contains("<title>Take-off 08</title>")
  })
}

test "the map never replaces the airfield's file" with scenarios {
  with_tool(() => {
    expect run_command("marlow.json --out ./marlow.json")
      == CommandResult { exit_code: 2, stderr: "heightmap: --out names the airfield's own file\n" }
    expect read_file("marlow.json") == marlow
  })
}

test "a map is saved whole or not at all" with scenarios {
  set_time_limit(120s)
  with_tool(() => {
    (surfaces, _) = marlow.cut_text(`{"kind": "strip", "name": "Strip 14/32"`)
    write_file("small.json", surfaces.trim_end().trim_suffix(",") + "]}")
    write_file("map.svg", "the old map")
    check_all_or_nothing("small.json --out map.svg")
  })
}

test "an interval that isn't a positive whole number is refused" with scenarios {
  with_tool(() => {
    result = run_command("marlow.json --out map.svg --interval {each("0", "-5", "2.5")}")
    expect result.exit_code == 2 and result.stdout == "" and read_file("map.svg") is none
  })
}

test "a report that can't be printed is a failure" with scenarios {
  with_tool(() => {
    tool = start_command("marlow.json")
    tool.close_output()
    expect tool.wait_for_exit(10s) == 3
    expect tool.stderr().starts_with("heightmap: the report is incomplete: ")
  })
}

test "a map that can't be saved is a failure" with scenarios {
  with_tool(() => {
    expect run_command("marlow.json --out none/map.svg") == CommandResult {
      exit_code: 3,
      stderr: "heightmap: \"none/map.svg\": no such file or folder\n",
    }
  })
}
