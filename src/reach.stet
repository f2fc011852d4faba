// How far from its marker the search looks for a name's room. Only an essential name may go
// farther. The layout's check has a limit of its own.
import ./geometry { Rect }
import ./layout { Label }
import ./scene { Site }

// The most space between a marker and its label, not counting the gap. A slanted line is longer.
pub const beyond_gap = 48

fn most_space(gap: Int) -> Int { gap + beyond_gap }

pub fn is_far(site: Site, label: Label, gap: Int) -> Bool {
  label.rect.space_to(site.marker) > most_space(gap)
}

// A label that overlaps this is within reach.
pub fn around_marker(site: Site, gap: Int) -> Rect { site.marker.grown(most_space(gap)) }

// The form is within reach exactly when it lies in this.
pub fn of_form(site: Site, form: Size, gap: Int) -> Rect { site.form_bounds(form, most_space(gap)) }

// Every position that's within reach lies in this, in whatever form.
pub fn of_name(site: Site, gap: Int) -> Rect { site.surroundings(most_space(gap)) }
