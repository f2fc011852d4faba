// Scenes for the tests to arrange.
import random
import ./geometry { Rect }
import ./map_file { Pin, Pixels, Side }
import ./scene { Area, Form, Scene, Site }
import ./slow_model

// A place with a 40 by 10 name and a 4 by 4 marker.
pub fn town(x: Int, y: Int, priority: Int = 0) -> Site {
  forms: List<Form> = [Form { text: "Town", width: 40, height: 10 }]
  Site { marker: Rect.at(x - 2, y - 2, 4, 4), forms, priority, is_essential: false }
}

pub fn essential(site: Site) -> Site { Site { ..site, is_essential: true } }

pub fn with_short_form(site: Site, width: Int) -> Site {
  Site { ..site, forms: site.forms + [Form { text: "T.", width, height: 10 }] }
}

pub fn scene_of(width: Int, height: Int, sites: [Site], areas: [Rect] = []) -> Scene {
  Scene {
    frame: Rect.at(0, 0, width, height),
    gap: 0,
    sites,
    areas: areas.map(rect => Area { name: "Legend", rect }),
  }
}

// Areas cover all but one gap, at (23, 27). It fits a town's name exactly, and none of the regular
// positions of the towns that the tests put near it.
pub fn walled_in(sites: [Site]) -> Scene {
  walls = [
    Rect.at(0, 0, 100, 27),
    Rect.at(0, 37, 100, 63),
    Rect.at(0, 0, 23, 100),
    Rect.at(63, 0, 37, 100),
  ]
  scene_of(100, 100, sites, walls)
}

const quake: [u8] = embed "../examples/quake.json"

pub fn quake_at(width: Pixels) -> Scene { Scene.of(map_file.read(quake), width) }

// A map that's known to hold all of its places, which are all essential: labels are scattered until
// no more fit, each with its marker somewhere along one of its sides.
pub fn solvable(seed: u64, width: Int, height: Int) -> Scene {
  var rng = random.new(seed), sites = List<Site>(), labels = List<Rect>()
  frame = Rect.at(0, 0, width, height)
  for _ in 0..width * height / 20 {
    label = Rect.at(rng.below(width), rng.below(height), 20 + rng.below(40), 10)
    marker = match rng.below(4) {
      0 => Rect.at(label.left - 4, label.top - 2 + rng.below(11), 4, 4)
      1 => Rect.at(label.right, label.top - 2 + rng.below(11), 4, 4)
      2 => Rect.at(label.left - 2 + rng.below(label.width()), label.top - 4, 4, 4)
      else => Rect.at(label.left - 2 + rng.below(label.width()), label.bottom, 4, 4)
    }

    fits = frame.contains(label)
      and frame.contains(marker)
      and not labels.any(other => other.overlaps(label) or other.overlaps(marker))
      and not sites.any(other => other.marker.overlaps(label))
    if fits {
      labels.push(label)
      forms: List<Form> = [Form { text: "Town", width: label.width(), height: 10 }]
      sites.push(Site { marker, forms, priority: 0, is_essential: true })
    }
  }

  scene_of(width, height, sites)
}

// A small frame with up to 16 places, some of which share a point or lie on the frame's edge.
pub fn crowded(seed: u64) -> Scene {
  var rng = random.new(seed), sites = List<Site>()
  width = 30 + rng.below(130)
  height = 20 + rng.below(80)
  for _ in 0..rng.below(17) {
    radius = 1 + rng.below(3)
    x = width * rng.below(13) / 12
    y = height * rng.below(9) / 8
    forms = List.filled_by(1 + rng.below(2), form => {
      Form { text: "Town", width: 5 + rng.below(40) / (form + 1), height: 6 + rng.below(8) }
    })

    marker = Rect.at(x - radius, y - radius, 2 * radius, 2 * radius)
    sites.push(Site { marker, forms, priority: rng.below(4), is_essential: rng.below(6) == 0 })
  }

  areas = List.filled_by(rng.below(3), _ => {
    Rect.at(rng.below(width), rng.below(height), 1 + rng.below(30), 1 + rng.below(20))
  })

  Scene { ..scene_of(width, height, sites, areas), gap: rng.below(3) }
}

// Up to 12 places in a frame that's one label tall, where a name often fits only if others shift.
pub fn row(seed: u64) -> Scene {
  var rng = random.new(seed), sites = List<Site>(), x = 2
  for _ in 0..6 + rng.below(7) {
    forms: List<Form> = [Form { text: "Town", width: 20 + 10 * rng.below(3), height: 10 }]
    site = Site { ..town(x, 5, rng.below(4)), forms, is_essential: rng.below(20) == 0 }
    sites.push(if rng.below(6) == 0 { with_short_form(site, 10) } else { site })
    x += 34 + 10 * rng.below(3)
  }

  rng.shuffle(edit sites)
  scene_of(x - 30, 10, sites)
}

// Places along the bottom of a low frame, whose names can slide freely above them.
pub fn coast(seed: u64) -> Scene {
  var rng = random.new(seed), sites = List<Site>()
  for _ in 0..5 + rng.below(5) {
    forms: List<Form> = [Form { text: "Town", width: 30 + rng.below(30), height: 10 }]
    site = Site {
      ..town(rng.below(201), 12, rng.below(4)),
      forms,
      is_essential: rng.below(10) == 0,
    }

    sites.push(if rng.below(3) == 0 { with_short_form(site, 25) } else { site })
  }

  scene_of(200, 14, sites)
}

// A city and its suburbs, with more names than there's room for. There may be just two priorities,
// or about one for each place.
pub fn clustered(seed: u64) -> Scene {
  var rng = random.new(seed), sites = List<Site>()
  priorities = 2 + rng.below(12)
  for _ in 0..12 + rng.below(12) {
    x = 20 + rng.below(50) + rng.below(50)
    y = 5 + rng.below(35) + rng.below(35)
    forms: List<Form> = [Form { text: "Town", width: 25 + rng.below(30), height: 10 }]
    site = Site { ..town(x, y, rng.below(priorities)), forms, is_essential: rng.below(20) == 0 }
    sites.push(if rng.below(4) == 0 { with_short_form(site, 20) } else { site })
  }

  Scene { ..scene_of(140, 80, sites), gap: rng.below(3) }
}

// Markers and names from tiny to large, short forms that may be no shorter, and thin walls.
pub fn odd(seed: u64) -> Scene {
  var rng = random.new(seed), sites = List<Site>()
  for _ in 0..6 + rng.below(14) {
    radius = 1 + rng.below(if rng.below(4) == 0 { 20 } else { 4 })
    marker = Rect.at(rng.below(121) - radius, rng.below(81) - radius, 2 * radius, 2 * radius)
    forms = List.filled_by(1 + rng.below(3), _ => {
      Form { text: "Town", width: 1 + rng.below(60), height: 1 + rng.below(30) }
    })

    sites.push(Site { marker, forms, priority: rng.below(4), is_essential: rng.below(12) == 0 })
  }

  walls = List.filled_by(rng.below(4), _ => {
    (width, height) = if rng.below(2) == 0 { (40, 1) } else { (1, 40) }
    Rect.at(rng.below(120), rng.below(80), width, height)
  })

  Scene { ..scene_of(120, 80, sites, walls), gap: rng.below(6) }
}

// A few places together near an edge, with large areas around them. Many are essential, and their
// room tends to be far off or down a narrow passage.
pub fn cornered(seed: u64) -> Scene {
  var rng = random.new(seed), sites = List<Site>()
  (x, y) = (rng.below(40), rng.below(90))
  for _ in 0..1 + rng.below(6) {
    forms: List<Form> = [
      Form { text: "Town", width: 30 + rng.below(50), height: 10 + rng.below(25) },
    ]
    site = Site {
      ..town(x + rng.below(30), y + rng.below(30), rng.below(3)),
      forms,
      is_essential: rng.below(2) == 0,
      side: if rng.below(5) == 0 { rng.choice([Side.right, :above, :below]) } else { none },
    }

    sites.push(if rng.below(6) == 0 { with_short_form(site, 25) } else { site })
  }

  areas = List.filled_by(3 + rng.below(4), _ => {
    Rect.at(rng.below(140), rng.below(120) - 10, 5 + rng.below(40), 5 + rng.below(40))
  })

  Scene { ..scene_of(200, 120, sites, areas), gap: rng.below(3) }
}

// Essential places so close together that some names go far, with lesser places all around them.
pub fn knotted(seed: u64) -> Scene {
  var rng = random.new(seed), sites = List<Site>()
  (x, y) = (rng.below(40), rng.below(90))
  for _ in 0..6 + rng.below(10) {
    forms: List<Form> = [
      Form { text: "Town", width: 30 + rng.below(50), height: 10 + rng.below(20) },
    ]
    is_essential = rng.below(5) < 2
    spread = if is_essential { 30 } else { 90 }
    site = Site {
      ..town(x + rng.below(spread), min(y + rng.below(spread), 160), rng.below(4)),
      forms,
      is_essential,
      side: if rng.below(8) == 0 { rng.choice([Side.right, :above, :below]) } else { none },
    }

    sites.push(if rng.below(6) == 0 { with_short_form(site, 25) } else { site })
  }

  areas = List.filled_by(rng.below(4), _ => {
    Rect.at(rng.below(140), rng.below(120) - 10, 5 + rng.below(40), 5 + rng.below(40))
  })

  Scene { ..scene_of(260, 160, sites, areas), gap: rng.below(3) }
}

// One of the other kinds of map, in which the editor has overruled some of the names. Many of the
// pins have no room.
pub fn carelessly_overruled(seed: u64) -> Scene {
  var rng = random.new(~seed)
  var scene = match rng.below(4) {
    0 => crowded(seed)
    1 => clustered(seed)
    2 => coast(seed)
    else => odd(seed)
  }

  for edit site in scene.sites {
    match rng.below(3) {
      0 => site.side = rng.choice(Side.all)
      1 => site.pin = if rng.below(2) == 0 {
        // At the gap, or a pixel to either side of it.
        Pin { x: site.radius() + scene.gap + rng.below(3) - 1, y: -rng.below(15) }
      } else {
        Pin { x: rng.below(180) - 110, y: rng.below(60) - 35 }
      }
      else => {}
    }

    if rng.below(3) == 0 {
      site = Site { ..site, only_form: rng.below(site.forms.size) }
    }
  }

  scene
}

// The same, with only the pins that have room.
pub fn overruled(seed: u64) -> Scene {
  var scene = carelessly_overruled(seed)
  for site in slow_model.pins_without_room(scene) { scene.sites[site].pin = none }
  scene
}

pub fn pinned(site: Site, x: Int, y: Int) -> Site { Site { ..site, pin: Pin { x, y } } }
