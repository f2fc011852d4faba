// These tests run the real main on a simulated machine, and check what it prints, saves and exits
// with. The files main_*.tests do so for the rules of the arrangement.
import server/scenarios { CommandResult, read_file, run_command, write_file }
import ./maps { Area, MapSource, Override, Place, area, map_of, pin, place }
import ./runs { expect_printed }

pub fn with_source(source: Str, scene: fn()) {
  scenarios.run(main, autostart: false, files: [("map.json", source)], scene)
}

pub fn with_map(map: MapSource, scene: fn()) { with_source(map.text(), scene) }

pub fn saved(path: Str) -> Text { read_file(path) else panic("the file wasn't saved") }

// layout.json without its spaces and line breaks.
pub fn saved_layout() -> Text { saved("out/layout.json").words().list().join("") }

const ardbeg: Place =
  place("Ardbeg", x: 4, y: 10, width: 90, essential: true).or_short("Ard.", 70).with_radius(2)

const kintra: Place = place("Kintra", x: 196, y: 10, width: 30).with_radius(2)
const scale: Area = area("Scale", x: 170, y: 18, width: 2, height: 2)

// A strip that's just tall enough for one row of labels at width 100, and too low for any at 50.
fn strip(places: [Place] = [ardbeg, kintra]) -> MapSource {
  map_of(200, 20, places).at([100]).with_gap(0).keeping_clear([scale])
}

test "a run saves the coordinates, and prints what's omitted" with scenarios {
  with_map(strip(), () => {
    expect run_command("map.json out") == CommandResult {
      stdout: "100 px: 1 of 2 names shown, 1 shortened, 0 on a line\n"
        + "  omitted Kintra: blocked by the label of Ardbeg, the frame, the area Scale\n",
    }

    expect saved_layout()
      == `{"widths":[{"status":"placed","width":100,"height":10,"markers":[`
        + `{"place":0,"name":"Ardbeg","x":2,"y":5,"radius":2},`
        + `{"place":1,"name":"Kintra","x":98,"y":5,"radius":2}],"labels":[`
        + `{"place":0,"name":"Ardbeg","text":"Ard.","x":4,"y":0,"width":70,"height":10}],"omitted":[`
        + `{"place":1,"name":"Kintra","blocked_by":[`
        + `{"kind":"label","place":0,"name":"Ardbeg"},{"kind":"frame"},`
        + `{"kind":"keep_clear","area":0,"name":"Scale"}]}]}]}`
  })
}

test "the most important omitted name is printed first" with scenarios {
  with_map(strip([Place { ..ardbeg, essential: none, priority: -1 }, kintra]).at([50]), () => {
    expect run_command("map.json out").stdout
      == "50 px: 0 of 2 names shown, 0 shortened, 0 on a line\n"
        + "  omitted Kintra: blocked by the frame\n"
        + "  omitted Ardbeg: blocked by the frame\n"
  })
}

test "a name with no priority is printed between a higher and a negative one" with scenarios {
  map = map_of(100, 10, [
    place("Alma", x: 20, width: 101, priority: -1),
    place("Port\nEllen", x: 50, width: 101, priority: 2),
    place("Cork", x: 80, width: 101),
  ])
  expect_printed(map, [
    "100 px: 0 of 3 names shown, 0 shortened, 0 on a line",
    "  omitted Port Ellen: blocked by the frame",
    "  omitted Cork: blocked by the frame",
    "  omitted Alma: blocked by the frame",
  ])
}

test "a pointer line is saved and drawn" with scenarios {
  map = strip([Place { ..ardbeg, width: 99.0 }, kintra])
    .keeping_clear([Area { ..scale, x: 8, y: 6 }])
  with_map(map, () => {
    expect run_command("map.json out").stdout.contains("1 shortened, 1 on a line")
    expect saved_layout().contains(
      `"x":5,"y":0,"width":70,"height":10,"pointer":{"from":{"x":4,"y":5},"to":{"x":5,"y":5}}}`
    )
    expect saved("out/preview.svg").contains(`<line class="pointer" x1="4" y1="5" x2="5" y2="5"/>`)
  })
}

test "a failed width has no coordinates, exits with 1 and spares the others" with scenarios {
  with_map(strip().at([50, 400]), () => {
    expect run_command("map.json out") == CommandResult {
      exit_code: 1,
      stdout: "50 px: FAILED, no room found for 1 essential name\n"
        + "  no room for Ardbeg: blocked by the frame\n"
        + "400 px: 2 of 2 names shown, 0 shortened, 0 on a line\n",
    }

    expect saved_layout().starts_with(
      `{"widths":[{"status":"failed","width":50,"height":5,"unplaced":[`
        + `{"place":0,"name":"Ardbeg","blocked_by":[{"kind":"frame"}]}]},{"status":"placed",`
    )
  })
}

test "the preview draws each width, and marks one that failed" with scenarios {
  with_map(strip().at([100, 50]), () => {
    _ = run_command("map.json out")
    picture = saved("out/preview.svg")
    expect picture.contains(`<rect class="box" x="4" y="0" width="70" height="10">`)
    expect picture.contains(`>Ard.</text>`) and picture.count(`class="box"`) == 1
    expect picture.contains(`<circle class="omitted" cx="98" cy="5" r="2">`)
    expect picture.contains("50 px: FAILED") and picture.contains(`<circle class="unplaced" cx="1"`)
  })
}

test "a hidden place is saved only as hidden, and the others keep their numbers" with scenarios {
  oa = place("Oa", x: 50, y: 10, width: 9, height: 9).overruled([Override { hide: true }])
  with_map(strip([oa, ardbeg, kintra]).at([100, 50]), () => {
    expect run_command("map.json out").stdout.count("hidden") == 1
    expect saved_layout()
      == `{"widths":[{"status":"placed","width":100,"height":10,"markers":[`
        + `{"place":1,"name":"Ardbeg","x":2,"y":5,"radius":2},`
        + `{"place":2,"name":"Kintra","x":98,"y":5,"radius":2}],"labels":[`
        + `{"place":1,"name":"Ardbeg","text":"Ard.","x":4,"y":0,"width":70,"height":10}],"omitted":[`
        + `{"place":2,"name":"Kintra","blocked_by":[`
        + `{"kind":"label","place":1,"name":"Ardbeg"},{"kind":"frame"},`
        + `{"kind":"keep_clear","area":0,"name":"Scale"}]}],"hidden":[{"place":0,"name":"Oa"}]},`
        + `{"status":"failed","width":50,"height":5,"unplaced":[`
        + `{"place":1,"name":"Ardbeg","blocked_by":[{"kind":"frame"}]}],`
        + `"hidden":[{"place":0,"name":"Oa"}]}]}`
    expect not saved("out/preview.svg").contains("Oa")
  })
}

test "a label is marked and outlined only at the width where it's pinned" with scenarios {
  pinned = kintra.overruled([Override { ..pin(-132, -5), widths: [400] }])
  with_map(strip([ardbeg, pinned]).at([400, 500]), () => {
    expect run_command("map.json out").exit_code == 0
    expect saved_layout().count("pinned") == 1
      and saved_layout().contains(
        `"text":"Kintra","x":260,"y":15,"width":30,"height":10,`
          + `"pointer":{"from":{"x":390,"y":20},"to":{"x":290,"y":20}},"pinned":true}`
      )

    picture = saved("out/preview.svg")
    expect picture.count(`class="pinned"`) == 1
    expect picture.contains(
      `class="pinned" x="260" y="15" width="30" height="10" fill="none" stroke=`
    )
  })
}

test "the preview escapes a name, and keeps its line breaks" with scenarios {
  with_map(strip([ardbeg.or_short("<A> & \u{1}\u{ffff}\nB", 70), kintra]), () => {
    _ = run_command("map.json out")
    picture = saved("out/preview.svg")
    expect picture.contains(">&lt;A&gt; &amp; \u{fffd}\u{fffd}</text>")
      and picture.contains(">B</text>")
  })
}

test "a name can't send commands to the terminal" with scenarios {
  with_map(strip([ardbeg, Place { ..kintra, name: "Kin\u{1b}[2Jtra" }]), () => {
    expect run_command("map.json out").stdout.contains("omitted Kin\u{fffd}[2Jtra:")
  })
}

test "a name on two lines is listed with a space" with scenarios {
  with_map(strip([ardbeg, Place { ..kintra, name: each("Port\nEllen", "Port\r\nEllen") }]), () => {
    expect run_command("map.json out").stdout.contains("omitted Port Ellen:")
    expect saved("out/preview.svg").contains("<title>Port Ellen</title>")
  })
}

test "a right-to-left name keeps its direction mark in the preview" with scenarios {
  with_map(strip([ardbeg.or_short("\u{5d0}.\u{200f}", 70), kintra]), () => {
    _ = run_command("map.json out")
    expect saved("out/preview.svg").contains(">\u{5d0}.\u{200f}</text>")
  })
}

// Unicode's White_Space and Bidi_Control characters.
fn spaces_and_direction_marks() -> List<Char> {
  List.filled_by(0x3001, code => u32(code)).filter_map(code => Char.of(code)).filter(char => {
    char.is_space() or Int(char) is 0x61c | 0x200e | 0x200f | 0x202a..=0x202e | 0x2066..=0x2069
  })
}

test "no space or direction mark garbles a name, or reaches the terminal raw" with scenarios {
  odd = each(spaces_and_direction_marks())
  map = strip([
    Place { ..ardbeg, name: "A{odd}rdbeg" }.or_short("A{odd}rd.", 70),
    Place { ..kintra, name: "K{odd}intra" },
  ])
  with_map(map.keeping_clear([Area { ..scale, name: "S{odd}cale" }]).at([100, 50]), () => {
    printed = run_command("map.json out").stdout
    expect printed.chars.filter(char => char.is_unsafe_to_print()) == ['\n', '\n', '\n', '\n']
    expect not printed.contains("\u{fffd}") and not saved("out/preview.svg").contains("\u{fffd}")
  })
}

test "bad input exits with 2, and saves nothing" with scenarios {
  with_map(strip([ardbeg, Place { ..kintra, x: 201 }]), () => {
    expect run_command("map.json out") == CommandResult {
      exit_code: 2,
      stderr: "maplabels: map.json: places[1] (Kintra) is outside the map\n",
    }

    expect run_command("x out")
      == CommandResult { exit_code: 2, stderr: "maplabels: \"x\": no such file or folder\n" }
    expect run_command("map.json").exit_code == 2
    expect read_file("out/layout.json") is none
  })
}

test "a misspelled field is refused by name" with scenarios {
  source = `
    {
      "map": {"width": 100, "height": 10}, "widths": [100],
      "places": [{"name": "Alma", "x": 3, "y": 5, "width": 60, "height": 10, "esential": true}]
    }
    `
  with_source(source, () => {
    result = run_command("map.json out")
    expect result.exit_code == 2 and result.stdout == "" and result.stderr.contains("esential")
  })
}

test "the map file is never overwritten" with scenarios {
  with_map(strip(), () => {
    write_file("layout.json", strip().text())
    expect run_command("layout.json .") == CommandResult {
      exit_code: 2,
      stderr: "maplabels: the results would overwrite layout.json\n",
    }

    expect saved("layout.json") == strip().text()
  })
}

test "results that can't be saved exit with 3" with scenarios {
  with_map(strip(), () => {
    write_file("out", "a file, and not a folder")
    result = run_command("map.json out")
    expect result.exit_code == 3 and result.stdout == ""
  })
}
