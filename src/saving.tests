// What --out saves, and which files it may replace.
import file_details
import server/scenarios {
  CommandResult, check_all_or_nothing, main_host, read_file, run_command, write_file,
}
import ./command { marlow_report, refused, with_tool }
import ./samples { level_field, marlow, rising_field, shelf_at, wide_strip }

test "--out saves the map, and the report is still printed" with scenarios {
  with_tool(() => {
    expect run_command("marlow.json --out map.svg --interval 50")
      == CommandResult { stdout: marlow_report }
    drawing = read_file("map.svg") else panic("it wasn't saved")
    expect drawing.starts_with("<svg") and drawing.ends_with("</svg>\n")
    expect drawing.count("Contours every 50 m") == 2
    expect drawing.count("Elevation against distance") == 6
    expect drawing.count(">Wind farm mast</text>") == 1
    expect drawing.contains("<title>Take-off 08</title>")
  })
}

test "-o saves a sheet with no side views, if the file lists no obstacles" with scenarios {
  with_tool(() => {
    write_file("field.json", level_field(wide_strip, "").replace(`, "obstacles": []`, ""))
    write_file("map.svg", "")
    expect run_command("field.json -o map.svg")
      == CommandResult { stdout: "0 obstacles: 0 clear, 0 too tall, 0 outside\n" }
    drawing = read_file("map.svg") else panic("it wasn't saved")
    expect drawing.contains("<title>Strip</title>") and not drawing.contains("Side views")
  })
}

test "the map never replaces the airfield's file" with scenarios {
  with_tool(() => {
    expect run_command("marlow.json --out ./marlow.json")
      == refused(`--out names the airfield's own file, "./marlow.json"`)
    expect read_file("marlow.json") == marlow
  })
}

fn not_a_sheet(file: Str) -> CommandResult {
  refused("--out won't replace \"{file}\", which is neither empty nor a sheet")
}

test "the map never replaces another airfield's file" with scenarios {
  mast = `{"name": "Mast", "x": 900, "y": -2000, "ground": 110, "height": 40}`
  with_tool(() => {
    write_file("b.json", rising_field(shelf_at(145), mast))
    expect run_command("marlow.json --out b.json") == not_a_sheet("b.json")
    expect run_command("b.json").stdout.lines() == [
      "1. Mast: too tall by 5 m. It stands 40 m, and Shelf allows 35 m.",
      "1 obstacle: 0 clear, 1 too tall, 0 outside",
    ]
  })
}

test "the map never replaces a file that can't be read" with scenarios {
  contents = each(marlow, "", "<svg/>")
  with_tool(() => {
    write_file("locked", contents)
    main_host().edit_disk(disk => {
      with Fs, Disk, FileInfo, FileControl = edit disk { file_details.chmod("locked", 0o200) }
    })

    expect run_command("marlow.json --out locked")
      == refused(`--out won't replace a file that can't be read: "locked": access is denied`)
    expect read_file("locked") == contents
  })
}

test "a file is replaced only if it's empty or begins as a sheet does" with scenarios {
  (contents, is_replaced) = each(
    ("", true),
    ("<svg", true),
    (`<svg xmlns="http://www.w3.org/2000/svg" width="1260" height="900"></svg>`, true),
    ("<sv", false),
    ("\n", false),
    (" <svg/>", false),
    ("<SVG/>", false),
    (`<?xml version="1.0"?><svg/>`, false),
  )

  with_tool(() => {
    write_file("map.svg", contents)
    result = run_command("marlow.json --out map.svg")
    if is_replaced {
      expect result == CommandResult { stdout: marlow_report }
      expect read_file("map.svg") is some(drawing) and drawing.contains("Marlow")
    } else {
      expect result == not_a_sheet("map.svg") and read_file("map.svg") == contents
    }
  })
}

test "a map is saved whole or not at all" with scenarios {
  set_time_limit(120s)
  with_tool(() => {
    (surfaces, _) = marlow.cut_text(`{"kind": "strip", "name": "Strip 14/32"`)
    write_file("small.json", surfaces.trim_end().trim_suffix(",") + "]}")
    write_file("map.svg", "<svg>the old map</svg>")
    check_all_or_nothing("small.json --out map.svg")
  })
}

test "a map that can't be saved is a failure" with scenarios {
  with_tool(() => {
    expect run_command("marlow.json --out none/map.svg") == CommandResult {
      exit_code: 3,
      stderr: "heightmap: \"none/map.svg\": no such file or folder\n",
    }
  })
}
