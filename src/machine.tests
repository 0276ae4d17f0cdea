// Helpers for tests that run whole copies of the game on a simulated machine.
import extra/tui
import server/scenarios { HostProcess, becomes_true, main_host, start_command, wait }

pub const home = "HOME=/home/ada"
pub const home_file = "/home/ada/.beat-the-prices-scores"

pub fn screen(game: HostProcess) -> Text {
  var pane = tui.Pane.new(80, 24, 0)
  _ = pane.push(game.terminal_output().bytes)
  pane.frame(0).text()
}

// Types the keys, and returns the screen once it shows the text.
pub fn press(game: HostProcess, keys: Str, text: Str) -> Text {
  game.type_text(keys)
  expect becomes_true(10s, () => screen(game).contains(text))
  screen(game)
}

// Starts a copy of the game, and waits for its opening rules.
pub fn open(arguments: Str, seed: u32 = 42) -> HostProcess {
  game = start_command("--seed {seed} {arguments}", has_terminal: true)
  _ = press(game, "", "Enter start")
  game
}

// Waits out the pause of a receipt or the results, and presses Enter.
pub fn go_on(game: HostProcess, text: Str) -> Text {
  wait(1s)
  press(game, "\r", text)
}

// Rings up this basket on the first list, and then wasteful ones until the last receipt.
pub fn play_run(game: HostProcess, basket: Str) {
  _ = go_on(game, "on the clock")
  var receipt = press(game, "{basket}\r", "Enter go on")
  while not receipt.contains("The run is over.") {
    expect not receipt.contains("saved")
    has_three = go_on(game, "on the clock").count("need ") == 3
    receipt = press(game, if has_three { "9c 9f 9i\r" } else { "9c 9f\r" }, "Enter go on")
  }
}

pub fn results_of(game: HostProcess, basket: Str) -> Text {
  play_run(game, basket)
  go_on(game, "Rush hour is over")
}

// Returns the table's rows with single spaces.
pub fn table_in(results: Str) -> List<Text> {
  rows = results.lines().map(line => line.replace("│", "").words().list().join(" "))
  rows.filter(row => row.get(1) == '.')
}

// How many changes to the disk have been tried so far.
pub fn disk_changes() -> Int { main_host().edit_disk((edit disk) => disk.changes_tried) }
