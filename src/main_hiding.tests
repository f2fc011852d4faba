// These tests run the real main, on maps that hide places by `hide` or `hide_below`.
import server/scenarios
import ./maps { Override, map_of, pin, place }
import ./runs { expect_exit, expect_printed, expect_refused }

test "a hidden place leaves its room to the others, at that width only" with scenarios {
  map = map_of(100, 10, [
    place("Bude", x: 50, width: 60).overruled([Override { widths: [100], hide: true }]),
    place("Ayr", x: 4, width: 50),
  ])
  expect_printed(map.at([100, 150]), [
    "100 px: 1 of 1 name shown, 0 shortened, 0 on a line, 1 hidden",
    "150 px: 2 of 2 names shown, 0 shortened, 0 on a line",
  ])
}

test "hiding an essential place is refused" with scenarios {
  newcastle = place("Newcastle", x: 10, width: 40, essential: true)
    .overruled([Override { widths: [100], hide: true }])
  map = map_of(100, 10, [newcastle]).at([100, 200])
  expect_refused(map, "places[0] (Newcastle) is essential, so it can't be hidden")
}

test "hide_below hides lower priorities at its width, and keeps an equal one" with scenarios {
  map = map_of(400, 10, [
    place("Alma", x: 40, priority: 5),
    place("Bree", x: 140, priority: 3),
    place("Cole", x: 240, priority: 2),
    place("Dunn", x: 340),
  ])
  expect_printed(map.at([400, 410]).hiding_below([(400, 3)]), [
    "400 px: 2 of 2 names shown, 0 shortened, 0 on a line, 2 hidden",
    "410 px: 4 of 4 names shown, 0 shortened, 0 on a line",
  ])
}

test "a place below the cutoff leaves its marker's room to the others" with scenarios {
  map = map_of(100, 10, [
    place("Bree", x: 45, priority: 1),
    place("Almaville", x: 3, width: 60, priority: 4).or_short("Alma", 20),
  ])
  expect_printed(map.at([100, 101]).hiding_below([(100, 2)]), [
    "100 px: 1 of 1 name shown, 0 shortened, 0 on a line, 1 hidden",
    "101 px: 2 of 2 names shown, 1 shortened, 0 on a line",
  ])
}

test "cutoffs may be zero or negative, and come in any order" with scenarios {
  map = map_of(300, 10, [
    place("Alma", x: 40),
    place("Bree", x: 140, priority: -1),
    place("Cole", x: 240, priority: -2),
  ])
  expect_printed(map.at([300, 303, 306]).hiding_below([(306, -2), (300, 0), (303, -1)]), [
    "300 px: 1 of 1 name shown, 0 shortened, 0 on a line, 2 hidden",
    "303 px: 2 of 2 names shown, 0 shortened, 0 on a line, 1 hidden",
    "306 px: 3 of 3 names shown, 0 shortened, 0 on a line",
  ])
}

test "a place is hidden once, and no form, side or false hide brings it back" with scenarios {
  map = map_of(500, 10, [
    place("Alma", x: 40, priority: 9).overruled([Override { hide: true }]),
    place("Bree", x: 140, priority: 1).overruled([Override { widths: [500], hide: true }]),
    place("Cole", x: 240, priority: 1).overruled([Override { form: 0, side: "left" }]),
    place("Dunn", x: 340, priority: 1).overruled([Override { widths: [500], hide: false }]),
    place("Erie", x: 440, priority: 2),
  ])
  expect_printed(map.hiding_below([(500, 2)]), [
    "500 px: 1 of 1 name shown, 0 shortened, 0 on a line, 4 hidden",
  ])
}

test "a place at the cutoff may be omitted, and a width with nothing left is placed"
    with scenarios {
  places = [place("Bree", x: 20, priority: 1), place("Alma", x: 50, width: 120, priority: 4)]
  expect_printed(map_of(100, 10, places).at([100, 101]).hiding_below([(100, 4), (101, 5)]), [
    "100 px: 0 of 1 name shown, 0 shortened, 0 on a line, 1 hidden",
    "  omitted Alma: blocked by the frame",
    "101 px: 0 of 0 names shown, 0 shortened, 0 on a line, 2 hidden",
  ])
}

test "an empty hide_below hides nothing" with scenarios {
  map = map_of(200, 10, [place("Alma", x: 40, priority: -7), place("Bree", x: 140)])
  expect_printed(map.hiding_below([]), ["200 px: 2 of 2 names shown, 0 shortened, 0 on a line"])
}

test "an unlisted or repeated width in hide_below is refused" with scenarios {
  map = map_of(200, 10, [place("Alma", x: 40, priority: 5)])
  expect_refused(
    map.hiding_below([(777, 1)]),
    "hide_below has the width 777, which the map doesn't list",
  )
  expect_refused(map.hiding_below([(200, 1), (200, 1)]), "hide_below has the width 200 twice")
}

test "an essential place below the cutoff is shown, or else fails the width" with scenarios {
  places = [place("Alma", x: 4, width: 60, essential: true), place("Bree", x: 50, priority: 2)]
  expect_exit(1, map_of(100, 10, places).at([100, 50]).hiding_below([(100, 3), (50, 3)]), [
    "100 px: 1 of 1 name shown, 0 shortened, 0 on a line, 1 hidden",
    "50 px: FAILED, no room found for 1 essential name",
    "  no room for Alma: blocked by the frame",
  ])
}

test "hiding a minor place doesn't save a width that's too narrow for an essential name"
    with scenarios {
  places = [place("Epicenter", x: 4, width: 89, essential: true), place("Bree", x: 50, priority: 2)]
  expect_exit(1, map_of(100, 10, places).at([100, 96]).hiding_below([(100, 3), (96, 3)]), [
    "100 px: 1 of 1 name shown, 0 shortened, 0 on a line, 1 hidden",
    "96 px: FAILED, no room found for 1 essential name",
    "  no room for Epicenter: blocked by the frame",
  ])
}

test "a pin for one width keeps a place below the cutoff only there" with scenarios {
  alma = place("Alma", x: 4, width: 60).overruled([Override { ..pin(5, -5), widths: [100] }])
  expect_printed(map_of(100, 10, [alma]).at([100, 101]).hiding_below([(100, 1), (101, 1)]), [
    "100 px: 1 of 1 name shown, 0 shortened, 0 on a line, 1 pinned",
    "101 px: 0 of 0 names shown, 0 shortened, 0 on a line, 1 hidden",
  ])
}

test "a place below the cutoff stays only at the widths where it's pinned" with scenarios {
  alma = place("Alma", x: 4, width: 60)
    .overruled([Override { ..pin(5, -5), form: 0 }, Override { widths: [101] }])
  map = map_of(100, 10, [alma]).at([100, 101, 50]).hiding_below([(100, 3), (101, 3), (50, 3)])
  expect_exit(1, map, [
    "100 px: 1 of 1 name shown, 0 shortened, 0 on a line, 1 pinned",
    "101 px: 0 of 0 names shown, 0 shortened, 0 on a line, 1 hidden",
    "50 px: FAILED, no room found for 1 pinned name",
    "  no room for Alma: blocked by the frame",
  ])
}
