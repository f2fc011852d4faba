// These tests run the real main, on maps where an essential name needs a line.
import server/scenarios
import ./geometry { Rect }
import ./maps { MapSource, Override, area, map_of, place }
import ./runs { expect_printed, saved_label }

fn town_below_epicenter(town_width: Int) -> MapSource {
  map_of(320, 240, [
    place("Epicenter", x: 3, y: 13, width: 99, height: 14, essential: true),
    place("Town", x: 3, y: 23, width: town_width, height: 14),
  ]).keeping_clear([area("Fire", x: 29, y: 3, width: 72, height: 49)])
}

test "an essential name's line misses another dot if it can" with scenarios {
  map = town_below_epicenter(town_width: 999)
  expect_printed(map, [
    "320 px: 1 of 2 names shown, 0 shortened, 1 on a line",
    "  omitted Town: blocked by the frame",
  ])

  towns_marker = Rect.at(0, 20, 6, 6)
  expect saved_label("Epicenter", map)?.pointer is some(line) and not line.touches(towns_marker)

  // The line that misses the dot also leaves room for a name that fits.
  expect saved_label("Town", town_below_epicenter(town_width: 109)) is not none
}

test "an essential name's line passes over another dot if there's no other way" with scenarios {
  map = map_of(200, 14, [
    place("Epicenter", x: 3, y: 7, width: 60, height: 14, essential: true),
    place("Town", x: 40, y: 7, width: 999, height: 14),
  ])
  expect_printed(map, [
    "200 px: 1 of 2 names shown, 0 shortened, 1 on a line",
    "  omitted Town: blocked by the frame",
  ])
}

fn expect_epicenter_near(marker: Rect, map: MapSource) {
  expect saved_label("Epicenter", map) is some(label) and label.rect().space_to(marker) <= 2 + 48
}

test "an essential name stays near, though a lesser name could use its room" with scenarios {
  map = map_of(480, 360, [
    place("Epicenter", x: 208, y: 156, width: 62, height: 32, essential: true)
      .overruled([Override { side: "above" }]),
    place("Town", x: 207, y: 131, width: 69, height: 14),
  ]).keeping_clear([area("Fire", x: 191, y: 108, width: 78, height: 43)])
  expect_printed(map, ["480 px: 2 of 2 names shown, 0 shortened, 2 on a line"])
  expect_epicenter_near(Rect.at(205, 153, 6, 6), map)
}

test "an essential name with no side stays near too" with scenarios {
  map = map_of(320, 240, [
    place("Epicenter", x: 70, y: 152, width: 107, height: 32, essential: true),
    place("Alma", x: 143, y: 169, width: 61, height: 14),
    place("Bree", x: 151, y: 195, width: 76, height: 14),
  ])
    .keeping_clear([
      area("A", x: 0, y: 181, width: 71, height: 41),
      area("B", x: 94, y: 107, width: 80, height: 50),
      area("C", x: 61, y: 104, width: 27, height: 17),
    ])
  expect_epicenter_near(Rect.at(67, 149, 6, 6), map)
  for name in ["Alma", "Bree"] { expect saved_label(name, map) is not none }
}

test "an essential name finds far room with a line between two areas" with scenarios {
  epicenter = place("Epicenter", x: 45, y: 232, width: 125, height: 16, essential: true)
  map = map_of(320, 240, [each(epicenter, epicenter.overruled([Override { side: "right" }]))])
    .keeping_clear([
      area("Fire", x: 124, y: 210, width: 66, height: 30),
      area("Flood", x: 0, y: 174, width: 69, height: 49),
    ])
  expect_printed(map, ["320 px: 1 of 1 name shown, 0 shortened, 1 on a line"])
}
