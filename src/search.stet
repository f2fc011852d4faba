// Chooses a spot for as many names as it can, the most important first.
import ./board { Board }
import ./scene { Scene }
import ./spots { Spot }

// `options` has the spots that no fixed obstacle rules out for each site, cheapest first.
type Search { board: Board, options: List<List<Spot>> }

// Returns the board as the search left it, which may lack an essential name.
pub fn run(scene: Scene) -> Board {
  board = Board.new(scene)
  options = List.filled_by(scene.sites.size, site => {
    spots.around(scene.sites[site], scene.gap)
      .filter(spot => board.fixed_obstacle(site, spot.label) is none)
  })

  var search = Search { board, options }
  for site in by_rank(scene) { search.board.set(site, search.free_spot(site)) }
  search.board
}

// The sites' positions, most important first. Equals keep the editor's order.
fn by_rank(scene: Scene) -> List<Size> {
  var order: List<Size> = List.filled_by(scene.sites.size, site => site)
  order.sort_with((a, b) => scene.sites[a].outranks(scene.sites[b]))
  order
}

fn Search.free_spot(self, site: Size) -> Spot? {
  @options[site].first_where(spot => @board.first_rival(spot.label) is none)
}
