// What it means for a scene to be the editor's map at one width.
part of scene

pub spec fn is_scaled(file: MapFile, width: Int, scene: Scene) -> Bool {
  scene.frame.left == 0
    and scene.frame.top == 0
    and scene.frame.right == width
    and is_nearest(scene.frame.bottom, scaled(file.map.height, file.map.width, width))
    and scene.gap == file.gap
    and lists_every_place(scene.sites, scene.hidden, file.places.size)
    and scene.areas.size == file.keep_clear.size
    and (every site in scene.sites {
      file.places.get(site.place) is some(place)
        and not hides(file, place, width)
        and carries(site, place.override_at(scene.frame.right))
        and is_site_for(place, file.map, scene.frame, site)
    })
    and (every hidden in scene.hidden {
      file.places.get(hidden.place) is some(place)
        and hides(file, place, width)
        and hidden.name == place.name
    })
    and (every i in 0..file.keep_clear.size {
      is_area_for(file.keep_clear[i], file.map, scene.frame, scene.areas[i])
    })
}

spec fn hides(file: MapFile, place: Place, width: Int) -> Bool {
  override = place.override_at(width)
  is_minor = file.cutoff_at(width) is some(priority) and place.priority < priority
  override.hide or (is_minor and not place.essential and override.pin is none)
}

// Each of the first `count` places is in one of the lists, and both keep the editor's order.
spec fn lists_every_place(sites: [Site], hidden: [Hidden], count: Int) -> Bool {
  sites.size + hidden.size == count
    and (every i in 0..sites.size, j in 0..i { sites[j].place < sites[i].place })
    and (every i in 0..hidden.size, j in 0..i { hidden[j].place < hidden[i].place })
    and every place in 0..count {
      sites.any(site => site.place == place) or hidden.any(entry => entry.place == place)
    }
}

// Where a position falls on the screen, when `units` of the map take up `pixels`.
spec fn scaled(position: F64, units: F64, pixels: Int) -> F64 { position * F64(pixels) / units }

spec fn is_nearest(pixel: Int, exact: F64) -> Bool { F64(pixel) == exact.round() }

spec fn is_rounded_up(pixels: Int, exact: F64) -> Bool {
  exact <= F64(pixels) and F64(pixels) == exact.ceil()
}

spec fn is_site_for(place: Place, map: MapSize, frame: Rect, site: Site) -> Bool {
  is_nearest(site.marker.left + place.marker_radius, scaled(place.x, map.width, frame.right))
    and is_nearest(site.marker.top + place.marker_radius, scaled(place.y, map.height, frame.bottom))
    and has_details_of(place, site)
}

// All that's the same at every width.
spec fn has_details_of(place: Place, site: Site) -> Bool {
  site.marker.right - site.marker.left == 2 * place.marker_radius
    and site.marker.bottom - site.marker.top == 2 * place.marker_radius
    and site.priority == place.priority
    and site.is_essential == place.essential
    and site.forms.size == 1 + place.short_forms.size
    and is_form_for(place.name, place.width, place.height, site.forms[0])
    and every i in 0..place.short_forms.size {
      short = place.short_forms[i]
      is_form_for(short.text, short.width, short.height, site.forms[i + 1])
    }
}

spec fn carries(site: Site, override: Override) -> Bool {
  site.only_form == override.form and site.side == override.side and site.pin == override.pin
}

spec fn is_form_for(text: Str, width: F64, height: F64, form: Form) -> Bool {
  form.text == text and is_rounded_up(form.width, width) and is_rounded_up(form.height, height)
}

spec fn is_area_for(given: KeepClear, map: MapSize, frame: Rect, area: Area) -> Bool {
  rect = area.rect
  area.name == given.name and match given.corner {
    none => covers_scaled(rect.left, rect.right, given.x, given.width, map.width, frame.right)
      and covers_scaled(rect.top, rect.bottom, given.y, given.height, map.height, frame.bottom)
    some(corner) => (match corner {
      :top_left | :bottom_left => covers(rect.left, rect.right, given.x, given.width)
      else => covers(frame.right - rect.right, frame.right - rect.left, given.x, given.width)
    })
      and (match corner {
        :top_left | :top_right => covers(rect.top, rect.bottom, given.y, given.height)
        else => covers(frame.bottom - rect.bottom, frame.bottom - rect.top, given.y, given.height)
      })
  }
}

// The pixels from `near` up to `far` hold the whole stretch, and neither end has one to spare.
spec fn covers(near: Int, far: Int, start: F64, length: F64) -> Bool {
  end = start + length
  F64(near) <= start
    and end <= F64(far)
    and F64(near) == start.floor()
    and (far == near + 1 or F64(far) == end.ceil())
}

// The same for a stretch of the map, of which only the part that's in the frame counts.
spec fn covers_scaled(
  near: Int,
  far: Int,
  position: F64,
  length: F64,
  units: F64,
  pixels: Int,
) -> Bool {
  start = scaled(position, units, pixels)
  end = scaled(position + length, units, pixels)
  0 <= near < far <= pixels
    and (near == 0 or F64(near) <= start)
    and (far == pixels or end <= F64(far))
    and (near == pixels - 1 or start.floor() <= F64(near))
    and (far == near + 1 or F64(far) <= end.ceil())
}
