// maplabels MAP OUT
//
// Arranges the names in the file MAP at each of its widths, and saves layout.json and preview.svg
// in the folder OUT.
import cli
import io
import system
import ./arrange { Outcome, accounts_for, arrange }
import ./coordinates
import ./map_file { MapFile }
import ./preview
import ./scene { Scene, is_scaled }
import ./summary

// Arranges place names on a map at several screen widths. Exits with 1 if a width can't hold every
// essential place and every pin.
data Options {
  map: cli.File,  // the JSON file with the places, widths and areas to keep clear
  out: cli.File,  // the folder for the results
}

Options is cli.Cli { map as "MAP", out as "OUT" }

// Each holds the message for the user.
type Failure = bad_input(Text) | write_failed(Text)

// Whatever is saved as the layout answers the map that was read, at each of its widths.
claim before save_layout(_, outcomes) {
  any map_file.read(_) returned file {
    answers(outcomes, file)
      and every outcome in outcomes { shows_essentials_and_pins(outcome, file) }
  }
}

claim never uses io.save except [save_layout, save_preview]
claim never uses files except [io.read, io.exists, io.is_same_file, io.make_folders, io.save]

spec fn answers(outcomes: [Outcome], file: MapFile) -> Bool {
  outcomes.size == file.widths.size and every i in 0..outcomes.size {
    scene = outcomes[i].scene()
    is_scaled(file, file.widths[i], scene) and accounts_for(outcomes[i], scene)
  }
}

// The layout's check never sees a hidden place, so this goes by the editor's whole list.
spec fn shows_essentials_and_pins(outcome: Outcome, file: MapFile) -> Bool {
  :placed(layout, _) = outcome else return true
  sites = layout.scene.sites
  every index, place in file.places {
    if place.essential or place.override_at(layout.scene.frame.right).pin is not none {
      any i in 0..sites.size { sites[i].place == index and layout.labels[i] is not none }
    }
  }
}

fn arrange_all(file: MapFile) -> List<Outcome> {
  claim answers(result, file)

  file.widths.map(width => arrange(Scene.of(file, width)))
}

fn read_map(options: Options) -> MapFile {
  source = io.read(options.map.path()) catch e { fail Failure.bad_input("{e}") }
  map_file.read(source) catch e { fail Failure.bad_input("{options.map.text()}: {e.message}") }
}

fn save_layout(path: Path, outcomes: [Outcome]) {
  claim before io.save(_, contents, _) { coordinates.reports(contents, outcomes) }

  io.save(path, coordinates.encode(outcomes))
}

fn save_preview(path: Path, outcomes: [Outcome]) { io.save(path, preview.draw(outcomes)) }

fn write_results(outcomes: [Outcome], options: Options) {
  folder = options.out.path()
  layout_path: Path = "{folder}/layout.json"
  preview_path: Path = "{folder}/preview.svg"
  for path in [layout_path, preview_path] {
    if io.exists(path) and io.is_same_file(options.map.path(), path) {
      fail Failure.bad_input("the results would overwrite {options.map.text()}")
    }
  }

  io.make_folders(folder)
  save_layout(layout_path, outcomes)
  save_preview(preview_path, outcomes)
  io.write_stdout(outcomes.map(summary.of).join(""))
}

// Returns whether every width holds its essential places and its pins.
fn run(options: Options) -> Bool {
  claim if succeeds {
    any save_layout(_, saved) returned _ {
      result == not saved.any(width => width is :failed(_, _))
    }
  }

  file = read_map(options)
  outcomes = arrange_all(file)
  write_results(outcomes, options) catch io.Error(e) { fail Failure.write_failed("{e}") }
  outcomes.all(outcome => outcome is :placed(_, _))
}

fn report_error(exit_code: u8, message: Str) -> u8 {
  io.report(exit_code, "maplabels: {system.unquoted_line(message)}")
}

fn main() -> u8 {
  options = cli.read<Options>("maplabels") catch e { return cli.report(e) }
  all_placed = run(options) catch failure {
    return match failure {
      :bad_input(message) => report_error(2, message)
      :write_failed(message) => report_error(3, message)
    }
  }

  if all_placed { 0 } else { 1 }
}
