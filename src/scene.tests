import ./map_file

const sample = `
  {
    "map": {"width": 1000, "height": 501}, "widths": [320],
    "places": [{"name": "Bowmore", "x": 505, "y": 501, "width": 50.1, "height": 14,
      "short_forms": [{"text": "Bow.", "width": 25, "height": 13.5}]}],
    "keep_clear": [
      {"name": "Spill", "x": 101, "y": 100, "width": 100, "height": 1},
      {"name": "Sea", "x": 900, "y": -50, "width": 1e12, "height": 1000}]
  }
  `

fn on_a_phone() -> Scene { Scene.of(map_file.read(sample), 320) }

test "points scale with the screen, and labels and markers don't" {
  scene = on_a_phone()
  expect scene.frame == Rect.at(0, 0, 320, 160)
  expect scene.sites[0].marker == Rect.at(159, 157, 6, 6)
  expect scene.sites[0].forms == [
    Form { text: "Bowmore", width: 51, height: 14 },
    Form { text: "Bow.", width: 25, height: 14 },
  ]
}

test "an area takes every pixel that it reaches into, up to the frame" {
  expect on_a_phone().areas.map(area => area.rect)
    == [Rect.at(32, 31, 33, 2), Rect.at(288, 0, 32, 160)]
}

fn legend_at(corner: Str, width: Pixels) -> Rect {
  legend = `"x": 4, "y": 6.5, "width": 100, "height": 20, "corner": "` + corner + `"`
  source = sample.replace(`"x": 101, "y": 100, "width": 100, "height": 1`, legend)
  Scene.of(map_file.read(source), width).areas[0].rect
}

test "an area with a corner keeps its size, and its distance from that corner" {
  expect legend_at("top_left", each(320, 1000)) == Rect.at(4, 6, 100, 21)
  expect legend_at("top_right", 320) == Rect.at(216, 6, 100, 21)
  expect legend_at("bottom_left", 320) == Rect.at(4, 133, 100, 21)
  expect legend_at("bottom_right", 1000) == Rect.at(896, 474, 100, 21)
}

test "any point in a map of any size is inside the frame" (
  units: map_file.Extent,
  share: u8,
  width: Pixels,
) {
  x = units * (F64(share) / 255.0)
  place = Place { name: "A", x, y: x, width: 1.0, height: 1.0 }
  map = map_file.MapSize { width: units, height: units }
  center = Scene.of(MapFile { map, widths: [width], places: [place] }, width).sites[0].center()
  expect 0 <= center.x <= width and 0 <= center.y <= width
}
