// Each run's shop tells it from the others.
fn run_of(points: Int, stars: Size, shop: Int) -> Run {
  Run { points, baskets: 5, stars, shop: u32(shop) }
}

fn Table.shops(self) -> List<Int> { @runs.map(run => Int(run.shop)) }

test "more points rank higher, then more stars, then the earlier run" {
  (points, stars, place, shops) = each<(Int, Size, Size?, List<Int>)>(
    (200, 1, 3, [0, 1, 2, 9, 3]),
    (200, 2, 1, [0, 9, 1, 2, 3]),
    (100, 1, none, [0, 1, 2, 3, 4]),
    (100, 2, 4, [0, 1, 2, 3, 9]),
    (301, 0, 0, [9, 0, 1, 2, 3]),
  )

  var best = Table.new()
  for shop, earlier in [300, 200, 200, 150, 100] {
    expect best.add(run_of(earlier, 1, shop)) == shop
  }

  expect best.add(run_of(points, stars, 9)) == place and best.shops() == shops
}

// So few scores make many ties.
type Few = Int where 1 <= it <= 3

test "a table holds the first five of all the runs in order" (scores: List<(Few, Few)>) {
  var best = Table.new(), all_runs = List<Run>()
  for shop, (points, stars) in scores {
    run = run_of(points, stars, shop)
    place = best.add(run)
    all_runs.push(run)
    all_runs.sort_by(other => (-other.points, -other.stars, other.shop))
    expect best.runs == all_runs.first_items(5) and place == best.runs.find(run)
  }
}
