import cli
import io
import system
import ./figures { Units }
import ./plan
import ./reading
import ./report
import ./sheet

// Says how tall each obstacle near an airfield may be, and which protected surface decides that.
data Options {
  airfield: cli.File,   // the runways, surfaces and obstacles, as JSON
  out: cli.File?,       // save the map and the side views here, as SVG
  interval: Interval?,  // whole units between contours (default: chosen for each map)
  both_units: Bool,     // give builders their figures in both metres and feet
}

type Interval = Int where 1 <= it <= 1_000_000

Options is cli.Cli {
  airfield as "AIRFIELD", out as "-o --out", interval as "--interval"
}

fn Options.units(self) -> Units {
  claim (result == :both) == @both_units

  if @both_units { :both } else { :own }
}

table Problem | exit_code: u8 {
  input       | 2
  output      | 3
}

data Stop { problem: Problem, message: Text }

// A file is only ever changed by the save that the claims on `run` cover.
claim never uses files except [files.read, io.save]
claim never uses io.save except [run]

fn save(drawing: Str, out: Path, source: Path) {
  // The airfield's file is never overwritten.
  claim before io.save(saved, _, _) { io.is_same_file(saved, source) returned false }

  if io.is_same_file(out, source) {
    fail Stop {
      problem: :input,
      message: "--out names the airfield's own file, \"{out.display()}\"",
    }
  }

  // Only a plain file is looked into, since reading a pipe or a device could wait forever.
  if io.stat(out) is some(existing) and existing.kind == :file { refuse_unless_replaceable(out) }
  io.save(out, drawing)
}

fn refuse_unless_replaceable(out: Path) {
  var start: [u8; 4] = [0; 4]
  count = io.open(out).read_at(0, edit start) catch e {
    fail Stop { problem: :input, message: "--out won't replace a file that can't be read: {e}" }
  }

  if count > 0 and not start[..count].starts_with("<svg") {
    fail Stop {
      problem: :input,
      message: "--out won't replace \"{out.display()}\", which is neither empty nor a sheet",
    }
  }
}

fn run(options: Options) {
  // Whatever is saved has been compared with the file that was read.
  claim before io.save(saved, _, _) {
    io.is_same_file(saved, options.airfield.path()) returned false
  }

  // The harm: a file that's already there is only replaced if it held nothing, or a sheet.
  claim before io.save(saved, _, _) {
    any io.stat(path) returned found {
      path == saved
        and if found is some(existing) and existing.kind == :file {
          every contents: List<u8> {
            if io.holds(saved.display(), contents) {
              contents.is_empty() or contents.starts_with("<svg")
            }
          }
        }
    }
  }

  // One file is read, and the report and the map both come from it and from its findings.
  claim reading.read_airfield.calls.size <= 1
  claim before reading.read_airfield(given) {
    any io.read(from, _) returned contents { from == options.airfield.path() and given == contents }
  }

  claim if succeeds {
    any reading.read_airfield(_) returned field {
      io.printed() == report.report(field, field.findings(), options.units()).bytes
    }
  }

  claim before io.save(_, drawing, _) {
    any reading.read_airfield(_) returned field {
      drawing == sheet.draw(field, field.findings(), options.interval, options.units()).bytes
    }
  }

  // If a map was asked for, no report is printed until it's saved.
  claim never uses Stdout except [io.write_stdout]
  claim before io.write_stdout(_) {
    if options.out is some(out) {
      any io.save(saved, _, _) returned _ { saved == out.path() }
    }
  }

  source = io.read(options.airfield.path()) catch e {
    fail Stop { problem: :input, message: "{e}" }
  }

  field = reading.read_airfield(source) catch e {
    fail Stop { problem: :input, message: "{options.airfield.text()}: {e.message}" }
  }

  findings = field.findings()
  if options.out is some(out) {
    drawing = sheet.draw(field, findings, options.interval, options.units()) catch e {
      fail Stop {
        problem: :input,
        message: "--interval {e.interval} is too fine: a map's highest limit would be more than {plan.max_intervals.with_commas()} intervals above its lowest. The smallest that's accepted is {e.smallest}",
      }
    }

    save(drawing, out.path(), options.airfield.path()) catch io.Error(e) {
      fail Stop { problem: :output, message: "{e}" }
    }
  }

  io.write_stdout(report.report(field, findings, options.units())) catch e {
    fail Stop { problem: :output, message: "the report is incomplete: {e}" }
  }
}

fn main() -> u8 {
  options = cli.read<Options>("heightmap") catch e { return cli.report(e) }
  run(options) catch stop {
    return io.report(stop.problem.exit_code, "heightmap: {system.unquoted_line(stop.message)}")
  }

  0
}
