// These tests run the real main, on maps whose names compete for room.
import server/scenarios { run_command }
import ./main { saved_layout, with_map, with_source }
import ./maps { Area, MapSource, Place, area, map_of, place }
import ./runs { expect_printed }

// A place on the map's top edge, whose marker is as tall as its label.
fn town(name: Str, x: Int, width: Int, priority: Int? = none) -> Place {
  place(name, x, width: width, priority: priority).with_radius(5)
}

fn row_of(width: Int, towns: [Place]) -> MapSource { map_of(width, 10, towns).with_gap(0) }

fn six_towns(bude_width: Int = 30, bude_priority: Int = 1, fife_priority: Int = 2) -> MapSource {
  row_of(270, [
    town("Ayr", x: 5, width: 30, priority: 3),
    town("Bude", x: 55, width: bude_width, priority: bude_priority),
    town("Cork", x: 105, width: 40, priority: 3),
    town("Deal", x: 155, width: 30, priority: 2),
    town("Ely", x: 215, width: 30, priority: 2),
    town("Fife", x: 255, width: 20, priority: fife_priority),
  ])
}

// The same map, in which the first place has a short form.
fn with_short_ayr(take map: MapSource) -> MapSource {
  map.places[0] = map.places[0].or_short("A.", 10)
  map
}

test "a lesser name doesn't keep the room that a row needs to shift" with scenarios {
  expect_printed(six_towns(), [
    "270 px: 5 of 6 names shown, 0 shortened, 0 on a line",
    "  omitted Bude: blocked by the label of Cork, the label of Ayr, the frame and 2 more",
  ])
}

test "a row shifts past a name that's too wide to show" with scenarios {
  expect_printed(six_towns(bude_width: 999), [
    "270 px: 5 of 6 names shown, 0 shortened, 0 on a line",
    "  omitted Bude: blocked by the frame",
  ])
}

test "a row doesn't shift if that would cost a more important name" with scenarios {
  expect_printed(six_towns(bude_priority: 3, fife_priority: 1), [
    "270 px: 5 of 6 names shown, 0 shortened, 0 on a line",
    "  omitted Fife: blocked by the label of Ely, the frame, the marker of Ely",
  ])
}

test "a name is shortened to save a lesser one, after the row has shifted" with scenarios {
  expect_printed(with_short_ayr(six_towns()), [
    "270 px: 6 of 6 names shown, 1 shortened, 0 on a line",
  ])
}

test "the least important name goes, in whatever order a row is listed" with scenarios {
  map = row_of(320, [
    town("Deal", x: 165, width: 40, priority: 2),
    town("Ely", x: 215, width: 30, priority: 3),
    town("Goole", x: 305, width: 10, priority: 3),
    town("Bude", x: 45, width: 40, priority: 1),
    town("Cork", x: 105, width: 20, priority: 3),
    town("Ayr", x: 5, width: 30, priority: 3),
    town("Fife", x: 265, width: 40, priority: 2),
  ])
  expect_printed(map, [
    "320 px: 6 of 7 names shown, 0 shortened, 0 on a line",
    "  omitted Bude: blocked by the label of Cork, the frame, the marker of Cork and 1 more",
  ])
}

test "lesser names find room after a row has shifted" with scenarios {
  map = row_of(320, [
    town("Deal", x: 195, width: 30, priority: 2),
    town("Ayr", x: 45, width: 10, priority: 1),
    town("Bude", x: 85, width: 30, priority: 1),
    town("Ely", x: 255, width: 40, priority: 2),
    town("Cork", x: 145, width: 30, priority: 3),
    town("Fife", x: 305, width: 40, priority: 2),
  ])
  expect_printed(map, ["320 px: 6 of 6 names shown, 0 shortened, 0 on a line"])
}

test "a row shifts again to make room for its least important name" with scenarios {
  map = row_of(330, [
    town("Bude", x: 85, width: 30, priority: 1),
    town("Cork", x: 125, width: 30, priority: 2),
    town("Ayr", x: 45, width: 10, priority: 3),
    town("Ely", x: 215, width: 30, priority: 3),
    town("Deal", x: 165, width: 20, priority: 2),
    town("Fife", x: 255, width: 30, priority: 2),
    town("Goole", x: 285, width: 20, priority: 2),
  ])
  expect_printed(map, ["330 px: 7 of 7 names shown, 0 shortened, 0 on a line"])
}

const quake: Str = embed "../examples/quake.json"

test "the earthquake map keeps Emeryville ahead of names with no priority" with scenarios {
  with_source(quake.replace("[300, 480, 760]", "[305]"), () => {
    expect run_command("map.json out").exit_code == 0
    expect saved_layout().contains(`"text":"Emeryville"`)
  })
}

// Ayr and Bude leave just enough of the shore for Cork, whose point is out in the bay.
fn bay_with_cork_at(y: Int, height: Int) -> MapSource {
  map_of(130, height, [
    town("Ayr", x: 5, width: 33, priority: 3),
    town("Bude", x: 125, width: 37, priority: 3),
    place("Cork", x: 50, y: y, width: 40, priority: 2),
  ])
    .with_gap(0)
    .keeping_clear([area("Bay", x: 0, y: 10, width: 130, height: height - 10)])
}

test "a name goes on a line to the room between two others" with scenarios {
  expect_printed(bay_with_cork_at(30, height: 40), [
    "130 px: 3 of 3 names shown, 0 shortened, 1 on a line",
  ])
}

test "a line reaches room that's 48 pixels beyond the gap" with scenarios {
  expect_printed(bay_with_cork_at(61, height: 70), [
    "130 px: 3 of 3 names shown, 0 shortened, 1 on a line",
  ])
}

test "a line doesn't reach room that's 49 pixels beyond the gap" with scenarios {
  expect_printed(bay_with_cork_at(62, height: 70), [
    "130 px: 2 of 3 names shown, 0 shortened, 0 on a line",
    "  omitted Cork: blocked by the frame, the area Bay",
  ])
}

test "room on a line doesn't go to a lesser name" with scenarios {
  var map = bay_with_cork_at(30, height: 60).keeping_clear([
    area("Bay", x: 0, y: 10, width: 130, height: 40),
    area("Key", x: 0, y: 50, width: 58, height: 10),
    area("Scale", x: 68, y: 50, width: 62, height: 10),
  ])
  map.places.push(place("Deal", x: 63, y: 30, width: 40, priority: 1).or_short("D.", 10))
  expect_printed(map, ["130 px: 4 of 4 names shown, 1 shortened, 2 on a line"])
}

// Ayr's name runs along the top edge toward Bude's dot. There's more room beyond the bay.
fn shore(width: Int, gap: Int, ayr_width: Int, bude_width: Int) -> MapSource {
  map_of(width, 40, [town("Ayr", x: 5, width: ayr_width), town("Bude", x: 55, width: bude_width)])
    .with_gap(gap)
    .keeping_clear([area("Bay", x: 0, y: 10, width: width, height: 20)])
}

test "a name that would read as another dot's goes on a line" with scenarios {
  expect_printed(shore(90, gap: 0, ayr_width: 40, bude_width: 30), [
    "90 px: 2 of 2 names shown, 0 shortened, 1 on a line",
  ])
}

test "a name that would read as another dot's is shortened before it goes on a line"
    with scenarios {
  expect_printed(with_short_ayr(shore(112, gap: 2, ayr_width: 36, bude_width: 50)), [
    "112 px: 2 of 2 names shown, 1 shortened, 0 on a line",
  ])
}

test "no name is dropped, and no width fails, to avoid doubt" with scenarios {
  map = row_of(165, [
    Place { ..town("Ayr", x: 5, width: 40, priority: 0), essential: true },
    town("Bude", x: 55, width: 45, priority: 0),
    town("Cork", x: 110, width: 50, priority: 0),
  ])
  expect_printed(map, ["165 px: 3 of 3 names shown, 0 shortened, 0 on a line"])
}

test "a name that's one pixel nearer to its own dot stays whole" with scenarios {
  expect_printed(with_short_ayr(shore(110, gap: 0, ayr_width: 39, bude_width: 50)), [
    "110 px: 2 of 2 names shown, 0 shortened, 0 on a line",
  ])
}

test "a legend stays in its corner, so one more pixel of width makes room" with scenarios {
  legend = Area { name: "Legend", corner: "top_right", x: 0, y: 0, width: 34, height: 10 }
  map = map_of(100, 10, [place("Alma", x: 3, width: 60)]).keeping_clear([legend])
  expect_printed(map.at([101, 102]), [
    "101 px: 0 of 1 name shown, 0 shortened, 0 on a line",
    "  omitted Alma: blocked by the frame, the area Legend",
    "102 px: 1 of 1 name shown, 0 shortened, 0 on a line",
  ])
}

test "a name that's a tenth of a pixel too wide is shortened" with scenarios {
  newcastle = Place { ..place("Newcastle", x: 3), width: 92.1 }.or_short("Newc.", 30)
  expect_printed(map_of(100, 10, [newcastle]).at([100, 101]), [
    "100 px: 1 of 1 name shown, 1 shortened, 0 on a line",
    "101 px: 1 of 1 name shown, 0 shortened, 0 on a line",
  ])
}

test "the label that holds a name's only room is among its blockers" with scenarios {
  map = map_of(320, 80, [
    place("Alma", x: 23, y: 20, width: 96, height: 14, priority: 1),
    place("Bree", x: 27, y: 3, width: 63, height: 14),
  ]).keeping_clear([area("Fire", x: 45, y: 4, width: 66, height: 52)])
  expect_printed(map, [
    "320 px: 1 of 2 names shown, 0 shortened, 1 on a line",
    "  omitted Bree: blocked by the label of Alma, the frame, the area Fire",
  ])
}

test "a lesser name isn't blamed for what a more important one did" with scenarios {
  map = map_of(320, 240, [
    place("Alma", x: 37, y: 32, width: 35, height: 14, priority: 3),
    place("Bree", x: 17, y: 3, width: 64, height: 14),
    place("Cork", x: 10, y: 3, width: 59, height: 14, priority: 2),
  ]).keeping_clear([area("Fire", x: 3, y: 3, width: 92, height: 48)])
  with_map(map, () => {
    expect run_command("map.json out").stdout
      .contains("omitted Cork: blocked by the label of Alma, the frame, the area Fire and 1 more\n")
  })
}
