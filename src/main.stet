// The command line of `hotel`. Only this module reads or writes anything.
import cli
import io
import system
import ./endless { Endless }
import ./pictures { Grid, Pixels, Samples }
import ./report
import ./scene_file
import ./scenes { Scene }
import ./tracing
import ./winding { Arms, Frames }

// Makes a scene contain itself forever.
type Command =
  // draw one picture
  | poster(scene: cli.File, PosterOptions)
  // draw a looping zoom, as one PPM image after another
  | zoom(scene: cli.File, ZoomOptions)
  // print where the copies converge, and the spiral's twist
  | measure(scene: cli.File, MeasureOptions)

// The options that a poster and a zoom share.
data PictureOptions<default_size> {
  // the PPM file to write
  out: cli.FileOrDash,
  // the spiral's arms: 0 is straight, and below 0 winds the other way
  arms: Arms = 0,
  // pixels along the longer side
  size: Pixels = default_size,
  // smooth each pixel with N by N samples
  samples: Samples = 3,
}

type PosterOptions = PictureOptions<1600>

data ZoomOptions {
  picture: PictureOptions<640>,
  frames: Frames = 48,  // the frames in the loop
  only: Size?,          // draw just frame N, counting from 0
} where (only else 0) <= frames, "--only is above --frames"

data MeasureOptions {
  arms: Arms = 1,  // the spiral's arms
}

Command is cli.Cli
PictureOptions<default_size> is cli.Cli { out as "-o --out" }
ZoomOptions is cli.Cli
MeasureOptions is cli.Cli

fn read_command() -> Command {
  command = cli.read<Command>("hotel")
  out = match command {
    :poster(_, options) => options.out
    :zoom(_, options) => options.picture.out
    :measure(_, _) => return command
  }

  // As a `where` on PictureOptions, this would be reported ahead of a wrong --frames or --only.
  if names_other_format(out.text()) {
    fail cli.invalid("hotel", "--out names another format, but pictures are only written as PPM")
  }

  command
}

const other_endings: List<Text> = [
  ".svg", ".png", ".jpg", ".jpeg", ".gif", ".webp", ".tif", ".tiff", ".bmp", ".pdf", ".mp4",
]

fn names_other_format(name: Str) -> Bool {
  other_endings.any(ending => name.lower_ascii().ends_with(ending))
}

const standard_output: Path = "/dev/stdout"

// All that's made from a scene goes out by one call, and only to what was found not to be its file.
claim never uses files except [io.read_text, io.stat, io.is_same_file, io.save_or_print]
claim never uses Stdout except [io.save_or_print, cli.read, cli.report]

claim before io.save_or_print(out, _) {
  any io.read_text(scene_path, _) returned _ {
    if out is some(path) {
      io.is_same_file(scene_path, path) returned false
    } else {
      io.is_same_file(scene_path, standard_output) returned false
        or is_regular_file(scene_path) returned false
    }
  }
}

type Failure = refused(Text) | read_failed(Text) | write_failed(Text)

fn read_scene(file: cli.File) -> Scene {
  text = io.read_text(file.path()) catch e { fail Failure.read_failed("{e}") }
  drawing = scene_file.parse(text) catch e {
    location = if e.line is some(line) { "{file.text()}:{line}" } else { "{file.text()}" }
    fail Failure.refused("{location}: {e.message}")
  }

  Scene(drawing) catch misfit { fail Failure.refused("{file.text()}: {misfit.message}") }
}

fn make_endless(file: cli.File, scene: Scene, arms: Arms) -> Endless {
  Endless(scene, arms) catch blocked {
    fail Failure.refused("{file.text()}: {report.why_not(blocked)}")
  }
}

// A scene may be typed at the terminal that output goes to, which does it no harm.
fn is_scene(out: Path?, scene_path: Path) -> Bool {
  if out is some(path) { return io.is_same_file(scene_path, path) }
  is_regular_file(scene_path) and io.is_same_file(scene_path, standard_output)
}

fn is_regular_file(path: Path) -> Bool { io.stat(path)?.kind is some(:file) }

// A file is replaced only once all of it has been drawn.
fn save(scene_path: Path, out: Path?, draw: fn(fn([u8]) fails io.Error) fails io.Error) {
  {
    if is_scene(out, scene_path) { fail Failure.refused("the output would overwrite the scene") }
    io.save_or_print(out, draw)
  } catch io.Error(e) {
    fail Failure.write_failed("{e}")
  }
}

fn poster(file: cli.File, options: PosterOptions) {
  scene = read_scene(file)
  spiral: Endless? = if options.arms == 0 { none } else { make_endless(file, scene, options.arms) }
  grid = Grid(scene.drawing.canvas, options.size, options.samples)
  save(file.path(), options.out.path(), add => {
    if spiral is some(endless) {
      grid.write_ppm(point => endless.color_seen(point), add)
    } else {
      grid.write_ppm(point => tracing.color_seen(scene, point), add)
    }
  })
}

fn zoom(file: cli.File, options: ZoomOptions) {
  scene = read_scene(file)
  endless = make_endless(file, scene, options.picture.arms)
  grid = Grid(scene.drawing.canvas, options.picture.size, options.picture.samples)
  (first, last) = if options.only is some(frame) { (frame, frame) } else { (0, options.frames - 1) }
  save(file.path(), options.picture.out.path(), add => {
    for frame in first..=last {
      progress = winding.progress_at(frame, options.frames)
      grid.write_ppm(point => endless.color_seen(point, progress), add)
    }
  })
}

fn measure(file: cli.File, options: MeasureOptions) {
  text = report.measurements(read_scene(file), options.arms)
  save(file.path(), none, add => add(text))
}

fn run(command: Command) {
  // A run that's refused hasn't begun to write.
  claim if fails Failure.refused(_) | Failure.read_failed(_) { io.save_or_print never called }

  match command {
    :poster(file, options) => poster(file, options)
    :zoom(file, options) => zoom(file, options)
    :measure(file, options) => measure(file, options)
  }
}

fn report_error(exit_code: u8, message: Str) -> u8 {
  io.report(exit_code, "hotel: {system.unquoted_line(message)}")
}

fn main() -> u8 {
  command = read_command() catch e { return cli.report(e) }
  run(command) catch failure {
    return match failure {
      :refused(message) => report_error(1, message)
      :read_failed(message) => report_error(2, message)
      :write_failed(message) => report_error(3, message)
    }
  }

  0
}
