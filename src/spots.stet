// The positions that a name may take, and how much worse each reads than the ideal one.
import ./geometry { Rect }
import ./layout { Label }
import ./scene { Site }

pub data Spot { label: Label, cost: Int }

// The costs put the remedies in order: move a name before shortening it.
const slide_cost = 3
const corner_cost = 12
const short_form_cost = 30
const later_form_cost = 10

table Side | cost: Int {
  right    | 0
  left     | 2
  above    | 4
  below    | 5
}

// The positions around the marker for each form of the name, cheapest first.
pub fn around(site: Site, gap: Int) -> List<Spot> {
  var spots = List<Spot>()
  for form in 0..site.forms.size { spots.append(beside_marker(site, form, gap)) }
  spots.sort_by_int(spot => spot.cost)
  spots
}

fn form_cost(form: Size) -> Int {
  if form == 0 { 0 } else { short_form_cost + (form - 1) * later_form_cost }
}

// Five positions along each side of the marker, and one off each corner.
fn beside_marker(site: Site, form: Size, gap: Int) -> List<Spot> {
  width = site.forms[form].width
  height = site.forms[form].height
  center = site.center()
  clear = site.marker.grown(gap)
  var positions = List<(Int, Int, Int)>()

  for side in Side.all {
    for quarters in 0..=4 {
      slid_left = center.x - width * quarters / 4
      slid_top = center.y - height * quarters / 4
      (left, top) = match side {
        :right => (clear.right, slid_top)
        :left => (clear.left - width, slid_top)
        :above => (slid_left, clear.top - height)
        :below => (slid_left, clear.bottom)
      }

      positions.push((left, top, side.cost + slide_cost * (quarters - 2).abs()))
    }
  }

  for left in [clear.right, clear.left - width] {
    for top in [clear.top - height, clear.bottom] { positions.push((left, top, corner_cost)) }
  }

  positions.map(((left, top, cost)) => Spot {
    label: Label { form, rect: Rect.at(left, top, width, height), pointer: none },
    cost: cost + form_cost(form),
  })
}
