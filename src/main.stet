// The command line. Each command reads one description and writes one document.
import cli
import io
import system
import ./crossings
import ./face { Face }
import ./face_drawing
import ./forecast { Stretch }
import ./listing { Listing }
import ./section
import ./sheets { Spacing }
import ./site { Invalid, Site }

// The only write is one all-or-nothing save, and it's never to the description that was read.
claim never uses files except [io.is_same_file, io.read_text, io.save_or_print]
claim before io.save_or_print(_, _) { not io.save_or_print called }

claim before io.save_or_print(output, _) {
  if output is some(path) {
    any io.read_text(input, _) returned _ { io.is_same_file(input, path) returned false }
  }
}

// Nothing is written unless the description was accepted.
claim before io.save_or_print(_, _) { Site.read returned _ }

// Nor unless it agrees with its log, or the command is `log`.
claim before io.save_or_print(_, _) { Command.document returned _ }
claim before Command.document(command, site) { Command.check_log(command, site) returned _ }

// Forecasts the rock along a tunnel, from a site's description in JSON.
data Options {
  out: cli.File?,  // write to this file, and not to standard output
  command: Command,
}

type Command =
  | sheets(site: cli.File, Selection)    // the section, the faces and the tables, as HTML
  | distances(site: cli.File, Format)    // the rocks and the support class for every meter
  | boundaries(site: cli.File, Format)   // where each boundary enters and leaves the bore
  | face(site: cli.File, chainage: Int)  // the digging face at one chainage, as SVG
  | section(site: cli.File, Ends)        // the lengthwise section, as SVG
  | log(site: cli.File, Format)          // what was met, and whether it agrees with the description

data Format {
  csv: Bool,  // write CSV for a spreadsheet
}

data Ends {
  from: Int?,  // start drawing at this chainage
  to: Int?,    // stop drawing at this chainage
}

data Selection {
  from: Int?,         // start drawing at this chainage
  to: Int?,           // stop drawing at this chainage
  spacing: Spacing?,  // also draw a face every N meters
}

Selection is cli.Cli { spacing as "--every" }
Options is cli.Cli { out as "-o --out", command as "COMMAND" }
Command is cli.Cli { distances as "table" }

fn Command.site_file(self) -> read cli.File {
  match self {
    :distances(file, _) | :boundaries(file, _) | :log(file, _) => file
    :sheets(file, _) | :face(file, _) | :section(file, _) => file
  }
}

fn Format.apply(self, shown: Listing) -> Text {
  if @csv { shown.csv_text() } else { shown.aligned_text() }
}

// The entries of the log that the description conflicts with.
data Conflicts { names: List<Text> }

// A crew mustn't dig by a forecast that's known to be wrong.
fn Command.check_log(self, site: Site) {
  claim fails == (self is not :log(_, _) and site.log.any(checked => checked.outcome is :conflicts))

  if self is :log(_, _) { return }
  conflicting = site.log.filter(checked => checked.outcome is :conflicts)
  if not conflicting.is_empty() {
    fail Conflicts { names: conflicting.map(checked => checked.entry.name) }
  }
}

fn Command.document(self, site: Site) -> Text {
  match self {
    :sheets(_, selection) => {
      stretch = choose_stretch(site, selection.from, selection.to)
      sheets.page(site, stretch, selection.spacing).into_text()
    }
    :distances(_, format) => format.apply(listing.distances(site, forecast.distance_table(site)))
    :boundaries(_, format) => format.apply(listing.boundaries(site, crossings.find(site)))
    :face(_, chainage) => {
      check_range("CHAINAGE", chainage, site.bore.route.start, site.bore.route.end - 1)
      face_drawing.draw(site, Face.at(site, chainage)).xml()
    }
    :section(_, ends) => {
      stretch = choose_stretch(site, ends.from, ends.to)
      section.draw(site, forecast.distance_table(site), stretch).xml()
    }
    :log(_, format) => format.apply(listing.log(site))
  }
}

// A command line that's well formed, but can't be carried out.
data BadRequest { message: Text }

fn check_range(name: Str, value: Int, least: Int, most: Int) {
  if not least <= value <= most {
    fail BadRequest { message: "{name} must be from {least} to {most}" }
  }
}

fn choose_stretch(site: Site, first: Int?, last: Int?) -> Stretch {
  claim if succeeds {
    site.bore.route.start <= result.from and result.to <= site.bore.route.end
  }

  route = site.bore.route
  (from, to) = (first else route.start, last else route.end)
  check_range("--from", from, route.start, route.end - 1)
  check_range("--to", to, from + 1, route.end)
  Stretch { from, to }
}

fn run(options: Options) {
  input = options.command.site_file().path()
  output = options.out?.path()
  if output is some(path) and io.is_same_file(input, path) {
    fail BadRequest { message: "--out would overwrite the site's description" }
  }

  site = Site.read(io.read_text(input))
  options.command.check_log(site)
  for warning in site.geology.warnings() { io.print_error("facecast: warning: {warning}") }
  document = options.command.document(site)
  io.save_or_print(output, add => add(document))
}

fn report(exit_code: u8, message: Str) -> u8 {
  io.report(exit_code, "facecast: {system.unquoted_line(message)}")
}

fn report_conflicts(conflicts: Conflicts) -> u8 {
  for name in conflicts.names {
    io.print_error("facecast: {name}: conflicts with the forecast")
  }

  report(1, "nothing is forecast while the log has conflicts, which `facecast log` lists")
}

fn main() -> u8 {
  options = cli.read<Options>("facecast") catch e { return cli.report(e) }
  run(options) catch e {
    return match e {
      Invalid(problem) => report(1, problem.message)
      Conflicts(conflicts) => report_conflicts(conflicts)
      BadRequest(problem) => report(2, problem.message)
      // A file that isn't UTF-8 could be read, so the mistake is in the description.
      io.Error(problem) => report(if problem.reason is :not_utf8 { 1 } else { 3 }, "{problem}")
    }
  }

  0
}
