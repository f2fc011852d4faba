import ./scene { Area, Form }

fn site_at(x: Int, is_essential: Bool) -> Site {
  forms: List<Form> = [
    Form { text: "Long", width: 20, height: 10 },
    Form { text: "L.", width: 8, height: 10 },
  ]
  Site { marker: Rect.at(x - 2, 48, 4, 4), forms, priority: 0, is_essential }
}

const legend = Rect.at(0, 90, 20, 10)

fn scene_with(sites: [Site], area: Rect = legend, gap: Gap = 0) -> Scene {
  Scene { frame: Rect.at(0, 0, 100, 100), gap, sites, areas: [Area { name: "Legend", rect: area }] }
}

// The first place is at (30, 50) and is essential. The second is at (60, 50) and isn't.
fn is_accepted(first: Label?, second: Label?, gap: Gap = 0, area: Rect = legend) -> Bool {
  scene = scene_with([site_at(30, true), site_at(60, false)], area, gap)
  Layout.of(scene, [first, second]) is not none
}

fn at(left: Int, top: Int) -> Label {
  Label { form: 0, rect: Rect.at(left, top, 20, 10), pointer: none }
}

fn with_line(label: Label, from: (Int, Int), to: (Int, Int)) -> Label {
  Label {
    ..label,
    pointer: Line { from: Point { x: from.0, y: from.1 }, to: Point { x: to.0, y: to.1 } },
  }
}

// A label that's joined to the point (x, 50) by the shortest line.
fn joined(x: Int, left: Int, top: Int) -> Label {
  with_line(at(left, top), (x, 50), (x.clamp(left, left + 20), 50.clamp(top, top + 10)))
}

fn first_at(left: Int, top: Int) -> Label { joined(30, left, top) }
fn second_at(left: Int, top: Int) -> Label { joined(60, left, top) }

test "one pixel decides whether a label is allowed" {
  expect is_accepted(first_at(80, 90), none) and is_accepted(first_at(0, 0), none)
  outside = each(first_at(81, 90), first_at(80, 91), first_at(-1, 0), first_at(0, -1))
  expect not is_accepted(outside, none)
  expect is_accepted(first_at(20, 0), second_at(40, 9))
  expect not is_accepted(first_at(20, 0), second_at(39, 9))
  expect is_accepted(first_at(20, 90), none) and not is_accepted(first_at(19, 90), none)
}

test "a label may not cover its own marker, or that of an omitted place" {
  expect is_accepted(at(32, 45), none) and not is_accepted(at(31, 45), none)
  expect is_accepted(first_at(38, 45), none) and not is_accepted(first_at(39, 45), none)
}

test "a label keeps the gap from markers and labels, but not from the frame or an area" {
  expect is_accepted(at(35, 45), none, gap: 3) and not is_accepted(at(34, 45), none, gap: 3)
  expect not is_accepted(first_at(36, 45), none, gap: 3)
  upper = first_at(20, 0)
  expect is_accepted(upper, each(second_at(43, 0), second_at(40, 13)), gap: 3)
  expect not is_accepted(
    upper,
    each(second_at(42, 0), second_at(40, 12), second_at(42, 12)),
    gap: 3,
  )
  expect is_accepted(first_at(20, 90), none, gap: 3)
}

test "an essential place can't be left out" { expect not is_accepted(none, at(62, 45)) }

test "a label has the size of the form that it shows" {
  expect is_accepted(Label { form: 1, rect: Rect.at(32, 45, 8, 10), pointer: none }, none)
  expect not is_accepted(Label { ..at(32, 45), form: each(1, 2) }, none)
}

test "a pointer may not cross another, or run through a label" {
  expect is_accepted(first_at(10, 70), second_at(70, 70))
  expect not is_accepted(first_at(70, 70), second_at(10, 70))
  expect is_accepted(first_at(30, 80), second_at(31, 60))
  expect not is_accepted(first_at(30, 80), second_at(30, 60))
  expect is_accepted(first_at(39, 60), second_at(60, 80))
  expect not is_accepted(first_at(40, 60), second_at(60, 80))
}

test "a label with no line is right beside its own marker" {
  expect is_accepted(each(at(34, 45), at(6, 45), at(20, 36), at(34, 54)), none, gap: 2)
  expect not is_accepted(each(at(35, 45), at(5, 45), at(20, 35), at(34, 55)), none, gap: 2)
  expect not is_accepted(at(62, 45), none)  // That's beside the other marker.
}

test "a line starts on its own marker, and inside the frame" {
  expect is_accepted(with_line(at(20, 20), (32, 48), (30, 30)), none)
  expect not is_accepted(with_line(at(20, 20), each((33, 48), (32, 47), (60, 50)), (30, 30)), none)

  on_the_edge = scene_with([site_at(0, true)])
  expect Layout.of(on_the_edge, [joined(0, 0, 20)]) is not none
  expect Layout.of(on_the_edge, [joined(-1, 0, 20)]) is none
}

test "a line ends on its own label, and doesn't strike through it" {
  expect is_accepted(with_line(at(20, 20), (30, 50), each((20, 30), (40, 30))), none)
  short_of_it = each((30, 31), (41, 30), (30, 29), (30, 20), (20, 29))
  expect not is_accepted(with_line(at(20, 20), (30, 50), short_of_it), none)
}

test "only an essential name may be more than 48 pixels beyond the gap" {
  scene = scene_with([site_at(2, false)], gap: 2)
  expect Layout.of(scene, [joined(2, 54, 45)]) is not none
  expect Layout.of(scene, [joined(2, 55, 45)]) is none
  expect Layout.of(scene_with([site_at(2, true)]), [joined(2, 80, 45)]) is not none
}

test "a line crosses an area only if its marker touches that area" {
  expect is_accepted(first_at(20, 10), none, area: Rect.at(25, 40, 10, 8))
  expect not is_accepted(first_at(20, 10), none, area: Rect.at(25, 40, 10, 7))
}

test "a line passes over another marker only if it's essential or the markers overlap" {
  expect is_accepted(first_at(70, 45), none)

  labels = [some(first_at(70, 45)), none]
  expect Layout.of(scene_with([site_at(30, false), site_at(33, false)]), labels) is not none
  expect Layout.of(scene_with([site_at(30, false), site_at(34, false)]), labels) is none
}

// Whether the label will do for a place that has the map to itself.
fn suits(site: Site, label: Label?) -> Bool {
  Layout.of(scene_with([site], gap: 2), [label]) is not none
}

test "a name with a form can't be shown in another" {
  expect suits(Site { ..site_at(30, false), only_form: 0 }, at(34, 45))
  expect not suits(Site { ..site_at(30, false), only_form: 1 }, at(34, 45))
}

test "the whole of a label is at least the gap beyond its side of the marker" {
  site = site_at(30, false)
  (on_a_side, beyond, short_of_it) = each(
    (Site { ..site, side: :left }, first_at(6, 20), first_at(7, 20)),
    (Site { ..site, side: :right }, first_at(34, 20), first_at(33, 20)),
    (Site { ..site, side: :above }, first_at(50, 36), first_at(50, 37)),
    (Site { ..site, side: :below }, first_at(50, 54), first_at(50, 53)),
  )
  expect suits(on_a_side, beyond) and not suits(on_a_side, short_of_it) and suits(site, short_of_it)
}

fn pinned_at(x: Int, y: Int) -> Site { Site { ..site_at(30, false), pin: Pin { x, y } } }

test "a pinned label can't be moved, dropped or shortened" {
  expect suits(pinned_at(4, -5), at(34, 45))
  expect not suits(pinned_at(4, -5), each(some(at(34, 46)), first_at(35, 45), none))

  short = Label { form: 1, rect: Rect.at(34, 45, 8, 10), pointer: none }
  expect not suits(pinned_at(4, -5), short)
    and suits(Site { ..pinned_at(4, -5), only_form: 1 }, short)
}

test "a pinned label has a line exactly when it's beyond the gap, however far" {
  expect not suits(pinned_at(4, -5), first_at(34, 45))
  expect suits(pinned_at(5, -5), first_at(35, 45)) and not suits(pinned_at(5, -5), at(35, 45))
  expect suits(Site { ..site_at(2, false), pin: Pin { x: 78, y: -5 } }, joined(2, 80, 45))
}
