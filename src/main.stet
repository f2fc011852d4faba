// maplabels MAP OUT
//
// Arranges the names in the file MAP at each of its widths, and saves layout.json and preview.svg
// in the folder OUT.
import cli
import io
import system
import ./arrange { Outcome, arrange }
import ./coordinates
import ./map_file { MapFile }
import ./preview
import ./scene { Scene }
import ./summary

// Arranges place names on a map at several screen widths. Exits with 1 if a width can't hold every
// essential place.
data Options {
  map: cli.File,  // the JSON file with the places, widths and areas to keep clear
  out: cli.File,  // the folder for the results
}

Options is cli.Cli { map as "MAP", out as "OUT" }

// Each holds the message for the user.
type Failure = bad_input(Text) | write_failed(Text)

fn read_map(options: Options) -> MapFile {
  source = io.read(options.map.path()) catch e { fail Failure.bad_input("{e}") }
  map_file.read(source) catch e { fail Failure.bad_input("{options.map.text()}: {e.message}") }
}

fn write_results(outcomes: [Outcome], options: Options) {
  folder = options.out.path()
  layout_path: Path = "{folder}/layout.json"
  preview_path: Path = "{folder}/preview.svg"
  for path in [layout_path, preview_path] {
    if io.exists(path) and io.is_same_file(options.map.path(), path) {
      fail Failure.bad_input("the results would overwrite {options.map.text()}")
    }
  }

  io.make_folders(folder)
  io.save(layout_path, coordinates.encode(outcomes))
  io.save(preview_path, preview.draw(outcomes))
  io.write_stdout(outcomes.map(summary.of).join(""))
}

// Returns whether every width holds its essential places.
fn run(options: Options) -> Bool {
  file = read_map(options)
  outcomes = file.widths.map(width => arrange(Scene.of(file, width)))
  write_results(outcomes, options) catch io.Error(e) { fail Failure.write_failed("{e}") }
  outcomes.all(outcome => outcome is :placed(_, _))
}

fn report_error(exit_code: u8, message: Str) -> u8 {
  io.report(exit_code, "maplabels: {system.unquoted_line(message)}")
}

fn main() -> u8 {
  options = cli.read<Options>("maplabels") catch e { return cli.report(e) }
  all_placed = run(options) catch failure {
    return match failure {
      :bad_input(message) => report_error(2, message)
      :write_failed(message) => report_error(3, message)
    }
  }

  if all_placed { 0 } else { 1 }
}
