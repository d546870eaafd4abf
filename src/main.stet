import cli
import io
import system
import ./reading
import ./report

// Says how tall each obstacle near an airfield may be, and which protected surface decides that.
data Options {
  airfield: cli.File,  // the runways, surfaces and obstacles, as JSON
}

Options is cli.Cli { airfield as "AIRFIELD" }

table Problem | exit_code: u8 {
  input       | 2
  output      | 3
}

data Stop { problem: Problem, message: Text }

fn run(options: Options) {
  source = io.read(options.airfield.path()) catch e {
    fail Stop { problem: :input, message: "{e}" }
  }

  field = reading.read_airfield(source) catch e {
    fail Stop { problem: :input, message: "{options.airfield.text()}: {e.message}" }
  }

  findings = field.findings()
  io.write_stdout(report.report(field, findings)) catch e {
    fail Stop { problem: :output, message: "the report is incomplete: {e}" }
  }
}

fn main() -> u8 {
  options = cli.read<Options>("heightmap") catch e { return cli.report(e) }
  run(options) catch stop {
    return io.report(stop.problem.exit_code, "heightmap: {system.unquoted_line(stop.message)}")
  }

  0
}
