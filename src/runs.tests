// Runs the real main on a map, and reads what it printed or saved.
import json { Json }
import server/scenarios { CommandResult, run_command }
import ./geometry { Line, Rect }
import ./main { saved, with_map }
import ./maps { MapSource }

pub fn expect_exit(exit_code: u8, map: MapSource, lines: [Str]) {
  stdout = lines.join("\n") + "\n"
  with_map(map, () => {
    expect run_command("map.json out") == CommandResult { exit_code, stdout }
  })
}

pub fn expect_printed(map: MapSource, lines: [Str]) { expect_exit(0, map, lines) }

pub fn expect_refused(map: MapSource, mistake: Str) {
  with_map(map, () => {
    expect run_command("map.json out")
      == CommandResult { exit_code: 2, stderr: "maplabels: map.json: {mistake}\n" }
  })
}

data SavedLayout { widths: List<SavedWidth> }
data SavedWidth { labels: List<SavedLabel> }

pub data SavedLabel {
  name: Text,
  text: Text,
  x: Int,
  y: Int,
  width: Int,
  height: Int,
  pointer: Line?,
}

SavedLayout is Json

pub fn SavedLabel.rect(self) -> Rect { Rect.at(@x, @y, @width, @height) }

// The place's label in layout.json, at the map's first width.
pub fn saved_label(name: Str, map: MapSource) -> SavedLabel? {
  var labels = List<SavedLabel>()
  with_map(map, () => {
    expect run_command("map.json out").exit_code == 0
    labels = json.decode<SavedLayout>(saved("out/layout.json")).widths[0].labels
  })

  labels.first_where(label => label.name == name)
}
