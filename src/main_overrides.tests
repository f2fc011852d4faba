// These tests run the real main, on maps with forms, sides and pins.
import server/scenarios
import ./maps { MapSource, Override, map_of, pin, place }
import ./runs { expect_exit, expect_printed, saved_label }

test "a form applies at every width but the one that has its own entry" with scenarios {
  newcastle = place("Newcastle", x: 10, width: 40)
    .or_short("Newc.", 25)
    .overruled([Override { form: 1 }, Override { widths: [200] }])
  expect_printed(map_of(100, 10, [newcastle]).at([100, 200]), [
    "100 px: 1 of 1 name shown, 1 shortened, 0 on a line",
    "200 px: 1 of 1 name shown, 0 shortened, 0 on a line",
  ])
}

test "a name is shortened to stay on its side, and fails the width if it can't" with scenarios {
  newcastle = place("Newcastle", x: 20, width: 40, essential: true)
    .or_short("Newc.", 20)
    .overruled([Override { side: "left" }])
  expect_exit(1, map_of(100, 10, [newcastle]).at([120, 125, 225]), [
    "120 px: FAILED, no room found for 1 essential name",
    "  no room for Newcastle: blocked by the frame",
    "125 px: 1 of 1 name shown, 1 shortened, 0 on a line",
    "225 px: 1 of 1 name shown, 0 shortened, 0 on a line",
  ])
}

test "pins are counted, and a pin's line may pass where a place is hidden" with scenarios {
  map = map_of(200, 10, [
    place("Cork", x: 40, width: 30).overruled([Override { hide: true }]),
    place("Ayr", x: 5, width: 30).pinned(70, -5),
    place("Newcastle", x: 150, width: 40)
      .or_short("Newc.", 25)
      .overruled([Override { ..pin(5, -5), form: 1 }]),
  ])
  expect_printed(map, ["200 px: 2 of 2 names shown, 1 shortened, 1 on a line, 2 pinned, 1 hidden"])
}

test "a pinned name keeps its room from a more important one" with scenarios {
  map = map_of(155, 10, [
    place("Ayr", x: 3, width: 60, priority: 9),
    place("Newcastle", x: 150, width: 100).or_short("Newc.", 25).pinned(-105, -5),
  ])
  expect_printed(map, [
    "155 px: 1 of 2 names shown, 0 shortened, 0 on a line, 1 pinned",
    "  omitted Ayr: blocked by the label of Newcastle, the frame",
  ])
}

test "a pinned name keeps its room from an essential one, and the width fails" with scenarios {
  map = map_of(100, 10, [
    place("Epicenter", x: 3, width: 60, essential: true),
    place("Bree", x: 97, width: 60).pinned(-65, -5),
  ])
  expect_exit(1, map, [
    "100 px: FAILED, no room found for 1 essential name",
    "  no room for Epicenter: blocked by the label of Bree, the frame, the marker of Bree",
  ])
}

test "a pin that would cover a marker fails that width only" with scenarios {
  places = [place("Ayr", x: 4, width: 50).pinned(5, -5), place("Bude", x: 50, width: 30)]
  expect_exit(1, map_of(100, 10, places).at([100, 150]), [
    "100 px: FAILED, no room found for 1 pinned name",
    "  no room for Ayr: blocked by the marker of Bude",
    "150 px: 2 of 2 names shown, 0 shortened, 0 on a line, 1 pinned",
  ])
}

test "the lesser of two crossing pins has no room, and nor has one on its own marker"
    with scenarios {
  map = map_of(100, 100, [
    place("Ayr", x: 20, y: 50).pinned(50, -5),
    place("Bude", x: 45, y: 20, priority: 1).pinned(-10, 55),
    place("Cork", x: 70, y: 10, priority: 2).pinned(4, -5),
  ])
  expect_exit(1, map, [
    "100 px: FAILED, no room found for 2 pinned names",
    "  no room for Ayr: blocked by the line of Bude",
    "  no room for Cork: blocked by the marker of Cork",
  ])
}

fn top_edge(corks_overrides: [Override]) -> MapSource {
  map_of(320, 240, [
    place("Alma", x: 86, y: 3, width: 54, height: 14, priority: 2),
    place("Bree", x: 100, y: 3, width: 62, height: 14, priority: 1),
    place("Cork", x: 74, y: 3, width: 95, height: 14, priority: 2).overruled(corks_overrides),
  ])
}

test "a pin has no room if the line to its nearest point crosses a marker" with scenarios {
  expect_exit(1, top_edge([pin(48, 13)]), [
    "320 px: FAILED, no room found for 1 pinned name",
    "  no room for Cork: blocked by the marker of Alma",
  ])
}

test "a label can be pinned where the program put it" with scenarios {
  cork = saved_label("Cork", top_edge([])) else panic("Cork has room")
  expect saved_label("Cork", top_edge([pin(cork.x - 74, cork.y - 3)])) == cork
}
