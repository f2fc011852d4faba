import ./geometry { Point }
import ./scene { Area, Form }

fn site_at(x: Int, is_essential: Bool) -> Site {
  forms: List<Form> = [
    Form { text: "Long", width: 20, height: 10 },
    Form { text: "L.", width: 8, height: 10 },
  ]
  Site { marker: Rect.at(x - 2, 48, 4, 4), forms, priority: 0, is_essential }
}

fn is_accepted(first: Label?, second: Label?, gap: Gap = 0) -> Bool {
  scene = Scene {
    frame: Rect.at(0, 0, 100, 100),
    gap,
    sites: [site_at(30, true), site_at(60, false)],
    areas: [Area { name: "Legend", rect: Rect.at(0, 90, 20, 10) }],
  }

  Layout.of(scene, [first, second]) is not none
}

fn at(left: Int, top: Int) -> Label {
  Label { form: 0, rect: Rect.at(left, top, 20, 10), pointer: none }
}

// A label whose top left corner is joined to the point (x, 48).
fn joined(x: Int, left: Int, top: Int) -> Label {
  Label {
    ..at(left, top),
    pointer: Line { from: Point { x, y: 48 }, to: Point { x: left, y: top } },
  }
}

test "one pixel decides whether a label is allowed" {
  expect is_accepted(at(80, 90), none) and is_accepted(at(0, 0), none)
  expect not is_accepted(each(at(81, 90), at(80, 91), at(-1, 0), at(0, -1)), none)
  expect is_accepted(at(0, 0), at(20, 9)) and not is_accepted(at(0, 0), at(19, 9))
  expect is_accepted(at(20, 90), none) and not is_accepted(at(19, 90), none)
}

test "a label may not cover its own marker, or that of an omitted place" {
  expect is_accepted(at(32, 45), none) and not is_accepted(at(31, 45), none)
  expect is_accepted(at(38, 45), none) and not is_accepted(at(39, 45), none)
}

test "a label keeps the gap from markers and labels, but not from the frame or an area" {
  expect is_accepted(at(35, 45), none, gap: 3) and not is_accepted(at(34, 45), none, gap: 3)
  expect not is_accepted(at(36, 45), none, gap: 3)
  expect is_accepted(at(0, 0), each(at(23, 0), at(0, 13)), gap: 3)
  expect not is_accepted(at(0, 0), each(at(22, 0), at(0, 12), at(22, 12)), gap: 3)
  expect is_accepted(at(20, 90), none, gap: 3)
}

test "an essential place can't be left out" { expect not is_accepted(none, at(0, 0)) }

test "a label has the size of the form that it shows" {
  expect is_accepted(Label { form: 1, rect: Rect.at(0, 0, 8, 10), pointer: none }, none)
  expect not is_accepted(Label { ..at(0, 0), form: each(1, 2) }, none)
}

test "a pointer may not cross another, or run through a label" {
  expect is_accepted(joined(30, 10, 70), joined(60, 70, 70))
  expect not is_accepted(joined(30, 70, 70), joined(60, 10, 70))
  expect not is_accepted(joined(30, 30, 80), at(20, 60))
  expect not is_accepted(at(50, 60), joined(60, 60, 80))
}
