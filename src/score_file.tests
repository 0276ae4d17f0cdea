import sim
import system { FakeDisk }
import tasks

with Fs, Disk, FileInfo, FileControl = FakeDisk.new()

fn run_of(points: Int) -> Run { Run { points, baskets: 3, stars: 1, shop: 42 } }

fn saved_points(pace: Int) -> List<Int> { load("scores", pace).runs.map(run => run.points) }

fn file_with(runs: Str) -> Text { `{"beat_the_prices_tables":[[8,{"runs":[` + runs + `]}]]}` }

fn row(points: Int) -> Text {
  `{"points":` + "{points}" + `,"baskets":3,"stars":1,"shop":42}`
}

test "a missing or empty file has no runs yet" {
  if each(false, true) { Fs.files["scores"] = [] }
  expect saved_points(8) == [] and save("scores", 8, run_of(68)).place == 0
  expect io.read_text("scores") == file_with(row(68))
}

test "each pace has its own table" {
  for points in [300, 200, 200, 150, 100] { _ = save("scores", 8, run_of(points)) }
  expect saved_points(20) == [] and save("scores", 20, run_of(50)).place == 0
  expect saved_points(8) == [300, 200, 200, 150, 100] and saved_points(20) == [50]

  expect save("scores", 8, run_of(100)) == Saved { best: load("scores", 8), place: none }
  expect save("scores", 8, run_of(200)) == Saved { best: load("scores", 8), place: 3 }
  expect saved_points(8) == [300, 200, 200, 200, 150] and saved_points(20) == [50]
}

test "a file that holds anything else is left as it is" {
  good = file_with(row(68))
  contents: Text = each(
    "hello",
    "\n",
    `{}`,
    `{"tables":[]}`,
    `{"beat_the_prices_tables":[],"more":1}`,
    `{"beat_the_prices_tables":[[8,{"runs":[]}],[8,{"runs":[]}]]}`,
    `{"beat_the_prices_tables":[],"beat_the_prices_tables":[]}`,
    "{good}hello",
    "{good[..good.size - 1]}",
    good.replace("68", "0"),
    good.replace("42", `42,"name":"Ada"`),
    file_with("{row(68)},{row(78)}"),
    file_with(List.filled(6, row(68)).join(",")),
  )

  Fs.files["scores"] = copy contents.bytes
  expect load("scores", 20) fails :not_scores
  expect save("scores", 20, run_of(100)) fails :not_scores
  expect io.read_text("scores") == contents and Fs.files.size == 1
}

test "a file that can't be read or saved is left as it is" {
  _ = save("scores", 8, run_of(68))
  before = copy Fs.files
  if each(false, true) { Fs.free_bytes = 0 } else { Fs.denied = ["scores"] }
  expect save("scores", 8, run_of(78)) fails :disk(:full | :denied)
  expect Fs.files == before
}

test "the largest tables are far below the limit on the file" {
  most = Int.max_value()
  var best = Table.new()
  for _ in 0..5 {
    _ = best.add(Run { points: most, baskets: 1 << 56, stars: 1 << 56, shop: 4294967295 })
  }

  tables = Map.of_pairs(List.filled_by(3600, at => (at + 1, copy best)))
  expect json.encode(Scores { tables }).size < 2 << 20
}

test "a power cut during a save leaves the old tables or the new" {
  _ = save("scores", 8, run_of(68))
  Disk.power_loss_after = each(0..12)
  was_saved = (save("scores", 8, run_of(78)).place == 0) catch _ { false }
  Disk.restart(each(0..10))
  after = saved_points(8)
  expect after == [78, 68] or (after == [68] and not was_saved)
  _ = save("scores", 8, run_of(50))
  expect saved_points(8) == after + [50]
}

test "saves at the same time keep each other's runs, whatever fails" {
  _ = save("scores", 8, run_of(68))
  kept = simulate(() => tasks.map([78, 88, 98], points => {
    _ = save("scores", 8, run_of(points)) catch _ { return 68 }
    points
  }))

  after = saved_points(8)
  expect after.has(68) and kept.all(points => after.has(points))
  expect Set.of(after).size == after.size
}
