// The command line of `hotel`. Only this module reads or writes anything.
import cli
import io
import system
import ./report
import ./scene_file
import ./scenes { Scene }

// Makes a scene contain itself forever.
type Command =
  | measure(scene: cli.File)  // print where the copies converge

Command is cli.Cli

type Failure = refused(Text) | read_failed(Text) | write_failed(Text)

fn read_scene(file: cli.File) -> Scene {
  text = io.read_text(file.path()) catch e { fail Failure.read_failed("{e}") }
  drawing = scene_file.parse(text) catch e {
    place = if e.line is some(line) { "{file.text()}:{line}" } else { "{file.text()}" }
    fail Failure.refused("{place}: {e.message}")
  }

  Scene(drawing) catch misfit { fail Failure.refused("{file.text()}: {misfit.message}") }
}

fn measure(file: cli.File) {
  text = report.measurements(read_scene(file))
  io.with_stdout(add => add(text)) catch e { fail Failure.write_failed("{e}") }
}

fn run(command: Command) {
  match command {
    :measure(file) => measure(file)
  }
}

fn report_error(exit_code: u8, message: Str) -> u8 {
  io.report(exit_code, "hotel: {system.unquoted_line(message)}")
}

fn main() -> u8 {
  command = cli.read<Command>("hotel") catch e { return cli.report(e) }
  run(command) catch failure {
    return match failure {
      :refused(message) => report_error(1, message)
      :read_failed(message) => report_error(2, message)
      :write_failed(message) => report_error(3, message)
    }
  }

  0
}
