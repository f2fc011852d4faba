// Essential names are placed before any other. They can't be dropped, so the search tries much
// harder for them before it lets a width fail.
part of search

// Names jostle for the spots near their markers, and then for those anywhere in the frame. A stage
// ends after this many turns without progress.
table Stage | patience: Int {
  near      | 3000
  anywhere  | 1000
}

// How many spots a name gains when it may go anywhere.
const far_spots_kept = 100

// How many pixels out such a name looks at first. That covers most of a phone.
const first_far_margin = 200

// One turn in this many takes any spot at all, to get out of a rut.
const random_turn_odds = 20

// Returns whether every essential name is on the board.
fn Search.place_essentials(edit self) -> Bool {
  essentials = @order.filter(site => @board.scene.sites[site].is_essential)
  near_options = essentials.map(site => @options[site])
  if not @find_room_for_all(essentials) { return false }

  while @improve(essentials, 1) {}
  for index, site in essentials { @forget_far_spots(site, near_options[index]) }
  true
}

// Tries harder and harder, until every one of these names is on the board. Returns whether they
// are.
fn Search.find_room_for_all(edit self, sites: [Size]) -> Bool {
  for site in sites { _ = @attempt(site, longest_chain, none) }
  @jostle(sites, :near) or @jostle(sites, :anywhere) or @salvage(sites)
}

// Uses any room that's left on a width that's about to fail, so that each name that's reported
// really is blocked. Returns whether that was enough for all of them.
fn Search.salvage(edit self, sites: [Size]) -> Bool {
  for site in sites {
    if @board.chosen[site] is not none { continue }
    _ = @slide(site)
    _ = @attempt(site, 0, none)
  }

  // One round will do, since a name drops only lesser ones, whose turns are still to come.
  for site in sites {
    if @board.chosen[site] is none { _ = @rescue(site, on: :working) }
  }

  sites.all(site => @board.chosen[site] is not none)
}

// Leaves the site the spots that it began with, and the one that it's at unless that's far. From
// then on it can move only to a spot within reach.
fn Search.forget_far_spots(edit self, site: Size, near_options: [Spot]) {
  @options[site] = near_options
  if @board.chosen[site] is some(spot) and not room.is_lacking(@board, site) {
    @add_option(site, spot)
  }
}

// Names with no spot take turns to grab one, and those that they push out join the line. A name
// that has needed many turns gets harder to push out, so the pressure spreads to those with room to
// give. This leaves the fullest board that it saw, and returns whether that has all the sites.
fn Search.jostle(edit self, sites: [Size], stage: Stage) -> Bool {
  var waiting = Deque<Size>(), turns = List.filled(@options.size, 0), rng = random.new(1)
  for site in sites {
    if @board.chosen[site] is none { waiting.push_back(site) }
  }

  var best = sites.map(site => @board.chosen[site]), fewest = waiting.size, wasted_turns = 0
  while wasted_turns < stage.patience and waiting.pop_front() is some(site) {
    if stage is :anywhere { @look_farther(site, is_first_turn: turns[site] == 0) }
    turns[site] += 1
    wasted_turns += 1

    // A name that has no spots at all leaves the line, and the others carry on.
    spot = @easiest_spot(site, turns, edit rng) else {
      fewest -= 1
      continue
    }

    for rival in @board.all_rivals(site, spot.label) {
      @set(rival, none)
      waiting.push_back(rival)
    }

    @set(site, spot)
    if waiting.size < fewest {
      (best, fewest, wasted_turns) = (sites.map(other => @board.chosen[other]), waiting.size, 0)
    }
  }

  for index, site in sites { @set(site, best[index]) }
  best.all(spot => spot is not none)
}

// The spot whose rivals are easiest to push out. Chance settles ties, so that turns don't repeat.
fn Search.easiest_spot(self, site: Size, turns: [Int], edit rng: random.Rng) -> Spot? {
  if rng.below(random_turn_odds) == 0 { return rng.choice(@options[site]) }

  var easiest = List<Spot>(), least = Int.max_value()
  for spot in @options[site] {
    resistance = @board.all_rivals(site, spot.label).sum(rival => 1 + turns[rival])
    if resistance < least { (easiest, least) = ([], resistance) }
    if resistance == least { easiest.push(spot) }
  }

  rng.choice(easiest)
}

// Gives the site more spots: on its first turn the nearest that nothing fixed rules out, and on
// every turn the nearest that's free among the labels as they stand.
fn Search.look_farther(edit self, site: Size, is_first_turn: Bool) {
  var found = List<Spot>()
  if is_first_turn {
    found.extend(@far_spots(site, far_spots_kept, must_be_free: false))
  }

  found.extend(@far_spots(site, 1, must_be_free: true))

  for spot in found { @options[site].push_unique(spot) }
  @options[site].sort_by_int(spot => spot.cost)
}

// Up to `wanted` usable spots, cheapest first. A large map has too many gaps to try on every turn,
// so this works outward from the marker.
fn Search.far_spots(self, site: Size, wanted: Size, must_be_free: Bool) -> List<Spot> {
  scene = @board.scene
  own = scene.sites[site]
  var margin = first_far_margin
  loop {
    bounds = own.surroundings(scene.gap).grown(margin).intersection(scene.frame)
    var obstacles = @board.fixed_rects(bounds)
    if must_be_free { obstacles.append(@board.label_rects(bounds)) }
    in_gaps = spots.between(own, scene.gap, bounds, obstacles)
      .filter(spot => not must_be_free or @board.is_free(site, spot.label))

    found = @board.usable(site, in_gaps)
    is_last_look = bounds == scene.frame or (must_be_free and @is_hemmed_in(site, bounds))
    if found.size >= wanted or is_last_look { return found.first_items(wanted) }
    margin *= 2
  }
}

// Whether other names block every line from the site's marker to the map beyond these bounds.
fn Search.is_hemmed_in(self, site: Size, bounds: Rect) -> Bool {
  scene = @board.scene
  own = scene.sites[site]

  // A line to a label on one side of the marker stays on that side of the dot's center.
  ahead = own.clip_to_side(scene.frame, gap: -own.radius()) else return true
  not spots.ways_out(own, bounds, ahead).any(label => @board.is_free(site, label))
}
