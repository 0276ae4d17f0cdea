// The file that keeps rush hour's best runs, with a table for each pace.
import file_details
import io
import json { Json }
import system { FsError }
import unix { FileInfo }
import ./best_runs { Run, Table, is_added, keeps_the_best }

// Full tables for all 3,600 paces take less than 2 MB, so a larger file than this is someone
// else's, and mustn't be allowed to fill the memory.
const max_bytes = 16 << 20

// The screen waits for a save, so that can't wait for another game's for ever.
const longest_wait = 5s

// The keys are values of --seconds. The field has no default, and the game's name, so that no other
// program's JSON can pass for it.
data Scores { tables: Map<Int, Table> }

Scores is Json {
  is_saved = true
  tables as "beat_the_prices_tables"
}

pub type Problem = not_scores | disk(FsError)

pub fn Problem.message(self) -> Text {
  match self {
    :not_scores => "the file holds something other than this game's tables"
    :disk(reason) => "{reason}"
  }
}

// The opening rules have just one row for the warning, the reason and the path.
pub fn Problem.warning(self) -> Text {
  match self {
    :not_scores => "the file holds something else"
    :disk(:missing) => "the file has no folder to go in"
    :disk(:not_file) => "it's a pipe, a socket or a device"
    :disk(_) => @message()
  }
}

// `place` is the new run's position, if it got in.
pub data Saved { best: Table, place: Size? }

pub fn load(path: Path, pace: Int) -> Table {
  // Reading a pipe or a terminal could wait for ever.
  stat = io.stat(path) catch e { fail Problem.disk(e.reason) }
  if stat?.kind is some(:pipe | :socket | :char_device) { fail Problem.disk(:not_file) }

  contents = io.read(path, max_bytes) catch e {
    if e.reason is :missing { return Table.new() }
    fail Problem.disk(e.reason)
  }

  parse(contents).table_for(pace)
}

// Fails with `missing` if the file has no folder to go in. This makes and changes nothing.
pub fn check_folder(path: Path) {
  // A name that ends in a slash can only be a folder's, and a save follows a link.
  if path.display().ends_with("/") { fail Problem.disk(:missing) }
  target = file_details.resolve_link(path) catch e { fail Problem.disk(e.reason) }

  // The limits list only the file, so they would deny `io.stat` of its folder.
  if FileInfo.open_parent(target, :read) is :failed(reason) { fail Problem.disk(reason) }
}

// Adds a run to the table as it is now, which other games may have changed. If this fails, the file
// stays as it was.
pub fn save(path: Path, pace: Int, run: Run) -> Saved {
  var saved: Saved? = none
  io.update(path, max_bytes, longest_wait, contents => {
    var scores = parse(contents else [])
    place = scores.add(pace, run)
    saved = Saved { best: scores.table_for(pace), place }
    json.encode(scores).into_bytes()
  }) catch io.Error(e) {
    fail Problem.disk(e.reason)
  }

  saved else panic("an update that succeeds has called its function")
}

fn parse(contents: [u8]) -> Scores {
  if contents.is_empty() { return Scores { tables: Map() } }
  json.decode_saved<Scores>(contents) catch _ { fail Problem.not_scores }
}

fn Scores.table_for(self, pace: Int) -> Table { @tables.get(pace) else Table.new() }

fn Scores.add(edit self, pace: Int, run: Run) -> Size? {
  claim is_added((old self).table_for(pace).runs, run, result, @table_for(pace).runs)
  claim keeps_the_best((old self).table_for(pace).runs, run, @table_for(pace).runs)
  claim every other: Int {
    other == pace or @tables.get(other) == (old @tables).get(other)
  }

  @tables.get_or_insert(pace, Table.new()).add(run)
}
