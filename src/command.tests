// Helpers for the tests that run the whole command on a simulated machine.
import server/scenarios { CommandResult, run_command, write_file }
import ./main
import ./samples { marlow }

pub fn with_tool(scene: fn()) {
  scenarios.run(main.main, autostart: false, files: [("marlow.json", marlow)], scene)
}

pub fn refused(message: Str) -> CommandResult {
  CommandResult { exit_code: 2, stderr: "heightmap: {message}\n" }
}

pub fn check_report(source: Str, expected: Str, arguments: Str = "field.json --out map.svg") {
  with_tool(() => {
    write_file("field.json", source)
    expect run_command(arguments) == CommandResult { stdout: "{expected}\n" }
  })
}

pub fn check_refusal(source: Str, message: Str) {
  with_tool(() => {
    write_file("field.json", source)
    expect run_command("field.json") == refused("field.json: {message}")
  })
}

pub const marlow_report = """
  1. Depot tower crane: too tall by 11 m. It stands 38 m, and Approach 26 allows 27 m.
  2. Hangar mobile crane: too tall by 1 m. It stands 24 m with a jib of 40 m, and Transitional 08/26 allows 23 m. A jib of up to 34 m would fit.
  3. Hospital crane: clear. It stands 57 m, and Inner horizontal allows 57 m.
  4. Ridge radio mast: too tall by 15.5 m. It stands 60.5 m, and Conical allows 45 m.
  5. Harbour crane: clear. It stands 85 m, and Approach 08 allows 182 m.
  6. Wind farm mast: outside all the supplied surfaces. It stands 120 m.
  6 obstacles: 2 clear, 3 too tall, 1 outside

  """
