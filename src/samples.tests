// Scenes for the tests to arrange.
import random
import ./geometry { Rect }
import ./scene { Area, Form, Scene, Site }

// A place with a 40 by 10 name and a 4 by 4 marker.
pub fn town(x: Int, y: Int, priority: Int = 0) -> Site {
  forms: List<Form> = [Form { text: "Town", width: 40, height: 10 }]
  Site { marker: Rect.at(x - 2, y - 2, 4, 4), forms, priority, is_essential: false }
}

pub fn essential(site: Site) -> Site { Site { ..site, is_essential: true } }

pub fn with_short_form(site: Site, width: Int) -> Site {
  Site { ..site, forms: site.forms + [Form { text: "T.", width, height: 10 }] }
}

pub fn scene_of(width: Int, height: Int, sites: [Site], areas: [Rect] = []) -> Scene {
  Scene {
    frame: Rect.at(0, 0, width, height),
    gap: 0,
    sites,
    areas: areas.map(rect => Area { name: "Legend", rect }),
  }
}

// A small frame with up to 16 places, some of which share a point or lie on the frame's edge.
pub fn crowded(seed: u64) -> Scene {
  var rng = random.new(seed), sites = List<Site>()
  width = 30 + rng.below(130)
  height = 20 + rng.below(80)
  for _ in 0..rng.below(17) {
    radius = 1 + rng.below(3)
    x = width * rng.below(13) / 12
    y = height * rng.below(9) / 8
    forms = List.filled_by(1 + rng.below(2), form => {
      Form { text: "Town", width: 5 + rng.below(40) / (form + 1), height: 6 + rng.below(8) }
    })

    marker = Rect.at(x - radius, y - radius, 2 * radius, 2 * radius)
    sites.push(Site { marker, forms, priority: rng.below(4), is_essential: rng.below(6) == 0 })
  }

  areas = List.filled_by(rng.below(3), _ => {
    Rect.at(rng.below(width), rng.below(height), 1 + rng.below(30), 1 + rng.below(20))
  })

  Scene { ..scene_of(width, height, sites, areas), gap: rng.below(3) }
}
