// Which values of --interval are accepted.
import random
import server/scenarios { CommandResult, read_file, run_command, write_file }
import ./command { check_report, refused, with_tool }
import ./measures { Amount }
import ./samples { level_field, marlow, rising_field }

test "an interval that isn't a positive whole number is refused" with scenarios {
  with_tool(() => {
    result = run_command("marlow.json --out map.svg --interval {each("0", "-5", "2.5")}")
    expect result.exit_code == 2 and result.stdout == "" and read_file("map.svg") is none
  })
}

fn too_fine(interval: Int, smallest: Int) -> CommandResult {
  refused(
    "--interval {interval} is too fine: a map's highest limit would be more than 2,000 intervals above its lowest. The smallest that's accepted is {smallest}"
  )
}

const cliff = """
  \{"kind": "ramp", "name": "R", "end": "27", "width": 1000000,
    "sections": [\{"length": 1000000, "slope": "1000%"}]}
  """

test "an interval that's too fine is refused, with the smallest that isn't" with scenarios {
  (source, smallest) =
    each((rising_field(cliff, ""), 5000), (marlow.replace(`"top": 245`, `"top": 24500`), 13))

  with_tool(() => {
    write_file("field.json", source)
    write_file("map.svg", "<svg/>")
    expect run_command("field.json --out map.svg --interval 1") == too_fine(1, smallest)
    expect read_file("map.svg") == "<svg/>"
  })
}

// The map's limits span `relief` by the file's figures, which is on or beside a boundary.
test "an interval is accepted exactly when the map rises by at most 2,000 of them" (seed: u32)
    with scenarios {
  set_time_limit(120s)
  var rng = random.new(seed)
  relief = Amount.units(rng.between(1, 40) * 2_000_000 + rng.between(-1, 1))
  foot = Amount.units(rng.between(-9_000_000, 9_000_000))
  surfaces = if rng.below(2) == 0 {
    """
      \{"kind": "ramp", "name": "Ramp", "end": "27", "width": 300, "elevation": {foot},
        "sections": [\{"length": {relief * 5}, "slope": "20%"}]}
      """
  } else {
    """
      \{"kind": "ramp", "name": "Ramp", "end": "27", "width": 300, "elevation": {foot},
        "sections": [\{"length": 900, "slope": "3.33%"}]},
      \{"kind": "sides", "name": "Sides", "of": ["Ramp"], "slope": "1 in 7", "top": {foot + relief}}
      """
  }

  far_end = "\"x\": {rng.between(500, 3000)}, \"y\": {rng.between(-3000, 3000)}"
  smallest = relief.units.ceil_div(2_000_000)
  with_tool(() => {
    write_file("field.json", level_field(surfaces, "").replace(`"x": 2000, "y": 0`, far_end))
    if smallest > 1 {
      expect run_command("field.json --out map.svg --interval {smallest - 1}")
        == too_fine(smallest - 1, smallest)
      expect read_file("map.svg") is none
    }

    expect run_command("field.json --out map.svg --interval {smallest}").exit_code == 0
  })
}

test "no interval is refused without both --out and --interval" with scenarios {
  crane = `{"name": "Crane", "x": 2200.435, "y": 10, "ground": 100, "height": 30}`
  expected = """
    1. Crane: clear. It stands 30 m, and R allows 4008 m.
    1 obstacle: 1 clear, 0 too tall, 0 outside
    """
  check_report(
    rising_field(cliff, crane),
    expected,
    "field.json {each("--interval 1", "--out map.svg")}",
  )
}

test "a map that rises by just under 2,000 intervals is drawn" with scenarios {
  ramp = """
    \{"kind": "ramp", "name": "Approach", "end": "27", "offset": 60, "width": 1000,
      "sections": [\{"length": 49975, "slope": "4%"}]}
    """
  mast = `{"name": "Mast", "x": 11860, "y": 0, "ground": 304, "height": 210}`
  expected = """
    1. Mast: too tall by 10 ft. It stands 210 ft, and Approach allows 200 ft.
    1 obstacle: 0 clear, 1 too tall, 0 outside
    """
  source = rising_field(ramp, mast).replace("metres", "feet")
  check_report(source, expected, "field.json --out map.svg --interval 1")
}
