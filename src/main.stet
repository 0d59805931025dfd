// The command line. Only this module reads files or prints.
import cli
import io
import system
import ./area { Area }
import ./chart { Metres }
import ./frame { Heading }
import ./grid_file { GridFile }
import ./model_edge
import ./plan { RunInLength }
import ./report
import ./seabed { TypicalDepth }
import ./site { Requirements }
import ./sonar { Depth, Overlap, Sonar, SwathAngle }
import ./survey { Headings }
import ./timing { Knots, Pace }

// Plans sonar survey lines that cover a polygon of seabed.
type Command =
  | plan(area: cli.File, PlanOptions)      // plan the lines for a polygon
  | seabed(area: cli.File, SeabedOptions)  // print a made-up depth model for a polygon

data PlanOptions {
  depths: cli.File,          // the depth model, as an Esri ASCII grid
  angle: SwathAngle,         // the sonar's whole swath angle
  max_width: Length,         // the sonar's widest swath
  overlap: Overlap,          // how much of each swath its neighbour covers again
  headings: HeadingList?,    // the headings to try, such as 0,45,90 (default: every 15 degrees)
  min_depth: MinDepth = 2,   // flag water that's shallower than this
  infill: InfillDepth?,      // space the main lines for this depth, and run infill over the rest
  run_in: RunInMetres?,      // be steady on course for this far before each line starts
  speed: Knots = 5,          // the boat's speed
  turn_time: Duration = 1m,  // the time to come about
}

PlanOptions is cli.Cli {
  depths as "--depths FILE",
  angle as "--angle DEGREES",
  max_width as "--max-width METRES",
  overlap as "--overlap PERCENT",
  headings as "--headings LIST",
  min_depth as "--min-depth METRES",
  infill as "--infill METRES",
  run_in as "--run-in METRES",
  speed as "--speed KNOTS"
}

data SeabedOptions {
  seed: u64,                         // the same seed always gives the same seabed
  cell: Length = 5,                  // the side of a cell
  typical_depth: TypicalDepth = 20,  // the depth that the seabed rises and falls around
}

SeabedOptions is cli.Cli {
  cell as "--cell METRES", typical_depth as "--typical-depth METRES"
}

Command is cli.Cli

type Length = Metres where 0 < it <= 100_000, "must be from 0.01 to 100,000 metres"
type MinDepth = Metres where 0 <= it <= 20_000, "must be from 0 to 20,000 metres"
type InfillDepth = Metres where 0 < it <= 20_000, "must be from 0.01 to 20,000 metres"
type RunInMetres = Metres where 0 <= it <= 10_000, "must be from 0 to 10,000 metres"

data HeadingList { headings: Headings }

HeadingList is Shown, FromText {
  misfit = "must be degrees from 0 to 359.99, with commas between them"

  fn text(self) -> Text { @headings.map(heading => heading.text()).join(",") }

  fn read(text: Str) -> HeadingList? {
    var headings = List<Heading>()
    for word in text.split(',') {
      headings.push(try Heading.of(try sonar.Degrees.read(word.trim())))
    }

    HeadingList { headings }
  }
}

// Turning a heading right round gives nearly the same lines, so half the compass is enough.
fn usual_headings() -> Headings { List.filled_by(12, step => sonar.Degrees.units(1500 * step)) }

type Failure = nothing_to_survey | bad_input(Text) | write_failed(Text)

fn read_area(file: cli.File) -> Area {
  text = io.read_text(file.path()) catch e { fail Failure.bad_input(e.unquoted()) }
  area.parse(text) catch e { fail Failure.bad_input("{file.text()}: {e}") }
}

fn read_grid(file: cli.File) -> GridFile {
  bytes = io.read(file.path()) catch e { fail Failure.bad_input(e.unquoted()) }
  grid_file.parse(bytes) catch e { fail Failure.bad_input("{file.text()}: {e}") }
}

fn print_plan(area_file: cli.File, options: PlanOptions) {
  // The survey is planned for the user's own sonar, overlap, minimum depth, headings, infill and
  // run-in.
  claim before survey.make(_, _, asked, offered, asked_infill, asked_run_in) {
    asked.sonar == Sonar(options.angle, options.max_width.units)
      and asked.sonar.max_width == options.max_width.units
      and asked.overlap == options.overlap
      and asked.min_depth == options.min_depth.units
      and asked_infill == options.infill?.units
      and asked_run_in == options.run_in?.units
      and if options.headings is some(list) { offered == list.headings }
  }

  // The report is of that survey, and is timed at the user's own pace.
  claim before report.write(shown, shown_model, shown_needs, shown_pace) {
    shown_pace.speed == options.speed
      and shown_pace.turn_time == options.turn_time
      and any survey.make(_, planned_model, asked, _, _, _) returned made {
        made == shown and planned_model == shown_model and asked == shown_needs
      }
  }

  needs = Requirements {
    sonar: Sonar(options.angle, options.max_width.units),
    overlap: options.overlap,
    min_depth: options.min_depth.units,
  }

  infill_depth: Depth? = options.infill?.units
  if infill_depth is some(depth) and needs.reach_in(depth) is none {
    fail Failure.bad_input(
      "--infill must be at least the minimum depth, and give a swath that's wide enough for the overlap"
    )
  }

  outline = read_area(area_file)
  GridFile { model, written_bounds } = read_grid(options.depths)
  polygon = model_edge.fit(outline, model.layout.bounds, written_bounds) catch e {
    fail Failure.bad_input(match e {
      model_edge.BeyondModel(beyond) => "{beyond}"
      area.AreaError(problem) => "{area_file.text()}: {problem}"
    })
  }

  headings = options.headings?.headings else usual_headings()
  run_in_length: RunInLength? = options.run_in?.units
  planned = survey.make(polygon, model, needs, headings, infill_depth, run_in_length)

  pace = Pace { speed: options.speed, turn_time: options.turn_time }
  text = report.write(planned, model, needs, pace)
  io.with_stdout(add => add(text)) catch e { fail Failure.write_failed("{e}") }
  if planned.choice is none { fail Failure.nothing_to_survey }
}

fn print_seabed(area_file: cli.File, options: SeabedOptions) {
  bounds = read_area(area_file).bounds
  model = seabed.generate(bounds, options.seed, options.cell.units, options.typical_depth) catch e {
    fail Failure.bad_input("{e}")
  }

  io.with_stdout(add => grid_file.write(model, add)) catch e { fail Failure.write_failed("{e}") }
}

fn run(command: Command) {
  match command {
    :plan(area_file, options) => print_plan(area_file, options)
    :seabed(area_file, options) => print_seabed(area_file, options)
  }
}

fn report_error(exit_code: u8, message: Str) -> u8 {
  io.report(exit_code, "survey: {system.unquoted_line(message)}")
}

fn main() -> u8 {
  command = cli.read<Command>("survey") catch e { return cli.report(e) }
  run(command) catch failure {
    return match failure {
      :nothing_to_survey => report_error(1, "every cell is flagged, so there are no lines to plan")
      :bad_input(message) => report_error(2, message)
      :write_failed(message) => report_error(3, "the output is incomplete: {message}")
    }
  }

  0
}
