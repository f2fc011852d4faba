import ./samples { clustered, odd, overruled, scene_of, town }
import ./search
import ./slow_model { room_for }

test "the cheapest spot costs the same as when every pixel is tried" (seed: u64) {
  set_time_limit(120s)
  scene = each(if seed % 2 == 0 { odd(seed) } else { clustered(seed) }, overruled(seed))
  chosen = copy search.run(scene).board.chosen
  for site, own in scene.sites {
    var board = Board.new(scene)
    for other, spot in chosen {
      if other != site { board.set(other, spot) }
    }

    costs = room_for(own, scene, board.chosen.filter_map(spot => spot?.label)).map(label => {
      spots.at(own, label.form, scene.gap, label.rect).cost + board.confusion(site, label)
    })

    expect cheapest(board, site, [], Goal {}, _ => true)?.cost == costs.min()
  }
}

test "an omitted name takes the room of the least important name that it can" {
  (left, right, taken) = each((1, 2, 4), (2, 1, 48))
  scene = scene_of(92, 10, [town(46, 5, 3), town(2, 5, left), town(90, 5, right)])
  var board = Board.new(scene)
  board.set(1, spots.at(scene.sites[1], 0, 0, Rect.at(4, 0, 40, 10)))
  board.set(2, spots.at(scene.sites[2], 0, 0, Rect.at(48, 0, 40, 10)))
  expect for_lacking(board, 0, [])?.label.rect.left == taken
}
