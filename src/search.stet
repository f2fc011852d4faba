// Chooses a spot for as many names as it can, the most important first, and moves names that are
// already placed to make room. Its effort is counted and not timed, so a map always comes out the
// same.
part search_agenda
part search_clarity
part search_essentials
part search_pins
part search_priorities
part search_sliding

import random
import ./board { Board }
import ./geometry { Rect }
import ./grid { Grid }
import ./layout { Label }
import ./obstacles { Obstacle }
import ./reach
import ./room
import ./scene { Scene }
import ./spots { Spot }

// One attempt to place a name may move this many others out of one spot, each of which may move
// others in turn, and looks at no more than this many spots in all.
const most_rivals = 2
const spots_per_attempt = 10_000

// How long a chain of moves may be, in each pass over a priority's names.
const longest_chain = 2
const pass_depths = [longest_chain, longest_chain, 1]

// A name with fewer regular spots than this gains up to as many again in the gaps nearby.
const enough_options = 24

pub type Search {
  pub readonly board: Board,  // The working board, where names look for room
  pub readonly pin_blockers: Map<Size, Obstacle> = Map(),  // For each pin that has no room
  // For each site, the spots that nothing fixed rules out, cheapest first
  pub readonly options: List<List<Spot>>,
  order: List<Size>,   // The sites to arrange, most important first
  weights: List<Int>,  // How much the cost of each site's spot matters
  agenda: Agenda,
  territories: Grid,             // Where each site's spots lie, once its priority has been reached
  clarified: Board,              // The board, with names moved out of doubt
  unclarified: List<Size> = [],  // The sites that have changed since that was brought up to date
  total_cost: Int = 0,
  moves: List<Move> = [],  // The moves of the current attempt, so that they can be undone
  spots_left: Int = 0,     // How many more spots the current attempt may look at
}

data Move { site: Size, before: Spot? }
data Change { site: Size, after: Spot? }

// One of the search's two boards.
type Layer = working | clarified

// Pins come first, and then essential names. If one of either finds no room, this stops there.
pub fn run(scene: Scene) -> Search {
  var search = Search.new(scene)
  if not (search.place_pins() and search.place_essentials()) { return search }
  search.place_by_priority()

  // Where several labels are in a name's way, the board tends to blame the one that was set first,
  // so take them all from the clarified board in order of importance.
  for site in copy search.order { search.set(site, search.clarified.chosen[site]) }
  search
}

fn Search.new(scene: Scene) -> Search {
  board = Board.new(scene)
  options = List.filled_by(scene.sites.size, site => options_for(board, site))

  // The sort is stable, so equals keep the editor's order.
  var order: List<Size> = List.filled_by(scene.sites.size, site => site)
  order.sort_with((a, b) => scene.sites[a].outranks(scene.sites[b]))

  // From 10 for the least important names to nearly 40 for the most.
  weights = scene.sites.map(site => {
    lesser = order.size - order.partition_point(other => not site.outranks(scene.sites[other]))
    10 + 30 * lesser / order.size
  })

  Search {
    board,
    options,
    order,
    weights,
    agenda: Agenda.new(order.size),
    clarified: board,
    territories: Grid.new(scene.frame),
  }
}

// Where the regular spots are mostly ruled out, gaps between the markers nearby may still do.
fn options_for(board: Board, index: Size) -> List<Spot> {
  scene = board.scene
  site = scene.sites[index]
  regular = board.usable(index, spots.around(site, scene.gap))
  if regular.size >= enough_options { return regular }

  nearby = reach.around_marker(site, scene.gap)
  longest =
    site.forms.map(form => max(form.width, form.height)).max() else panic("a site has a name")
  bounds = nearby.grown(longest).intersection(scene.frame)
  in_gaps = spots.between(site, scene.gap, bounds, board.fixed_rects(bounds))
    .filter(spot => spot.label.rect.overlaps(nearby))
  (regular + board.usable(index, in_gaps).first_items(enough_options)).sorted_by(spot => spot.cost)
}

// Tries to move each of these names so as to lower the total cost. Returns whether any moved.
fn Search.improve(edit self, sites: [Size], depth: Size) -> Bool {
  var has_moved = false
  for site in sites {
    if @board.chosen[site] is not none and @attempt(site, depth, @total_cost - 1) {
      has_moved = true
    }
  }

  has_moved
}

// Finds the site a spot without dropping any name, by the shortest chain of moves that keeps the
// total cost within the ceiling. If there's none, this changes nothing.
fn Search.attempt(edit self, site: Size, max_depth: Size, ceiling: Int?) -> Bool {
  @spots_left = spots_per_attempt
  @move(site, none)
  for depth in 0..=max_depth {
    if @fit(site, depth, ceiling) {
      @keep_moves()
      return true
    }
  }

  @undo_to(0)
  false
}

fn Search.fit(edit self, site: Size, depth: Size, ceiling: Int?) -> Bool {
  for index in 0..@options[site].size {
    spot = @options[site][index]
    if ceiling is some(limit) and @total_cost + @weigh(site, spot) > limit { break }

    // Looking for a free spot is never cut short, so that none is left unused.
    if depth > 0 and @spots_left <= 0 { break }
    @spots_left -= 1

    rivals = @board.rivals(site, spot.label, if depth > 0 { most_rivals } else { 0 }) else continue
    if rivals.any(rival => @moves.any(move => move.site == rival)) { continue }
    if @take_spot(site, spot, rivals, depth, ceiling) { return true }
  }

  false
}

// Takes the spot if all of its rivals can go elsewhere.
fn Search.take_spot(
  edit self,
  site: Size,
  spot: Spot,
  rivals: [Size],
  depth: Size,
  ceiling: Int?,
) -> Bool {
  start = @moves.size
  for rival in rivals { @move(rival, none) }
  @move(site, spot)

  for rival in rivals {
    if not (@fit(rival, 0, ceiling) or (depth > 1 and @fit(rival, depth - 1, ceiling))) {
      @undo_to(start)
      return false
    }
  }

  true
}

// A name's spots are only a sample of its positions, so this tries every pixel of one board before
// the name is left out or far away. It drops lesser names if they hold the only room.
fn Search.rescue(edit self, site: Size, on: Layer) -> Bool {
  board = match on {
    :working => @board
    :clarified => @clarified
  }

  spot = room.for_lacking(board, site, @options[site]) else return false
  var changes = board.all_rivals(site, spot.label).map(rival => Change { site: rival, after: none })
  changes.push(Change { site, after: spot })
  @add_option(site, spot)

  match on {
    :working => for change in changes { @move(change.site, change.after) }
    :clarified => @change_both_boards(changes)
  }

  @keep_moves()
  true
}

fn Search.add_option(edit self, site: Size, spot: Spot) {
  @options[site].push_unique(spot)
  @options[site].sort_by_int(option => option.cost)
}

fn Search.weigh(self, site: Size, spot: Spot?) -> Int { @weights[site] * (spot?.cost else 0) }

fn Search.set(edit self, site: Size, spot: Spot?) {
  @total_cost += @weigh(site, spot) - @weigh(site, @board.chosen[site])
  @board.set(site, spot)
}

fn Search.move(edit self, site: Size, spot: Spot?) {
  @moves.push(Move { site, before: @board.chosen[site] })
  @set(site, spot)
}

// Makes the current attempt's moves final.
fn Search.keep_moves(edit self) {
  for move in replace(edit @moves, []) { @note_move(move) }
}

fn Search.undo_to(edit self, move_count: Size) {
  while @moves.size > move_count and @moves.pop() is some(move) { @set(move.site, move.before) }
}
