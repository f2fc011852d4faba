// The room between two labels may suit none of a name's spots. So before a name is left omitted,
// shortened or on a line, it slides all the way around its marker.
part of search

// Gives the site one more spot, if there's room beside its marker that beats what it has. An
// omitted name may count on the room of lesser ones. Returns whether it found any.
fn Search.slide(edit self, site: Size) -> Bool {
  scene = @board.scene
  own = scene.sites[site]
  is_omitted = @board.chosen[site] is none
  var open = List<Spot>()
  for form in 0..@forms_to_slide(site) {
    spots.each_beside(own, form, scene.gap, spot => {
      if not spot.label.has_form_and_side(own, scene.gap) { return }
      is_taken = @board.has_rival(site, spot.label, other => {
        other != site and not (is_omitted and own.outranks(scene.sites[other]))
      })

      if not is_taken and @board.fixed_obstacle(site, spot.label) is none { open.push(spot) }
    })
  }

  usable = @board.usable(site, open)
  best = usable.min_by(spot => @board.all_rivals(site, spot.label).count(rival => rival != site))
    else return false
  @add_option(site, best)
  true
}

// How many of the site's forms, beside its marker, would beat what it has.
fn Search.forms_to_slide(self, site: Size) -> Size {
  // A site with no spots has no gap beside its marker, however the labels are arranged.
  if @options[site].is_empty() { return 0 }
  if @board.chosen[site] is some(spot) and spot.label.pointer is none { return spot.label.form }
  @board.scene.sites[site].forms.size
}

// Whether the site might slide into the room that this label has left.
fn Search.could_slide_into(self, site: Size, left: Label) -> Bool {
  gap = @board.scene.gap
  @forms_to_slide(site) > 0
    and left.bounds().is_closer_than(gap + 1, @board.scene.sites[site].surroundings(gap))
}
