// Types into the built program, PROGRAM, on a terminal of its own, and checks what it draws.
import exec
import file_details
import io
import net
import settings
import tasks
import extra/tui

const warning = "Runs won't be saved"

// `screen` is a terminal emulator, which plays the program's output.
type Player { terminal: net.ConnId, screen: tui.Pane }

fn Player.text(self) -> Text { @screen.frame(0).text() }

// Types the keys, and waits until the screen shows `text`.
fn Player.press(edit self, keys: Str, text: Str) {
  @terminal.add(keys.bytes)
  while not @text().contains(text) {
    output = tasks.limit_waits(10s, () => @terminal.next()) catch _ { none }
    _ = @screen.push(output else panic("it didn't show {text}, but {@text()}"))
  }
}

// Presses a key until a pause lets it through, and the screen shows `text`. With no text, the
// program has to end. A busy machine lengthens a pause, so no fixed wait would do.
fn Player.insist(edit self, key: Str, text: Str?) {
  for _ in 0..50 {
    @terminal.add(key.bytes)
    loop {
      output = tasks.limit_waits(200ms, () => @terminal.next()) catch _ { break }
      if output is none and text is none { return }
      _ = @screen.push(output else panic("it ended at {@text()}"))
      if text is some(wanted) and @text().contains(wanted) { return }
    }
  }

  panic("it never left {@text()}")
}

// Returns the price on label c, which is the last on the first shelf.
fn Player.last_egg_price(self) -> Text {
  row = @text().lines().first_where(line => line.contains("need 14 eggs")) else panic("no eggs")
  row.words().filter(word => word.starts_with("$")).last() else panic("no price in {row}")
}

fn play(edit player: Player) {
  player.press("", "Enter start")
  player.press("\r", "Enter ring it up")
  player.press("2", "Prices held")
  price = player.last_egg_price()
  player.press("?", "Esc or Enter go back")
  player.press("\x1b\x1b", "Enter ring it up")
  player.press("", "The labels have changed")
  player.press("c 2f\r\rq", "Enter go on")
  if not player.text().contains("eggs @{price}") { panic("{price} wasn't held: {player.text()}") }

  // These are the largest baskets that the lists allow, with the rules opened before each letter.
  for letters in ["abcdefg", "abcdefg", "abcdefghij", "abcdefghij"] {
    player.insist("\r", "Enter ring it up")
    player.press("{letters.char_list().map(letter => "99?{letter}").join("")}\r", "Enter go on")
  }

  player.insist("\r", "The shop has closed")
  player.insist("q", none)
}

// Plays rush hour with the largest baskets after a first good one, and checks its results.
fn play_rush(edit player: Player, rules: Str, results: Str) {
  player.press("", "Enter start")
  player.press("r", rules)
  if player.text().contains(warning) != rules.contains(warning) {
    panic("it warned for no reason: {player.text()}")
  }

  player.press("\r", "on the clock")
  player.press("c f\r", "Enter go on")
  while not player.text().contains("The run is over.") {
    player.insist("\r", "Enter ring it up")
    letters = if player.text().contains(" j ") { "abcdefghij" } else { "abcdefg" }
    player.press("{letters.char_list().map(letter => "99{letter}").join("")}\r", "Enter go on")
  }

  player.insist("\r", "Enter play again")
  player.press("", results)
  player.press("?", "Rush hour: shop until")
  player.press("?", results)
  player.insist("q", none)
}

// A doubled Enter leaves the basket open for its last pack, and q asks before it ends the run.
fn quit_mid_run(edit player: Player) {
  player.press("", "Enter start")
  player.press("r\rc 2d?\r\r e\r", "Earned 60s")
  player.insist("q", "This run won't be saved")
  player.press("\t", "Enter go on")
  player.press("?q", "This run won't be saved")
  player.insist("y", none)
}

// Starts the program with this home folder, and expects `script` to play it to a clean end.
fn with_game<E>(home: Setting, arguments: [Text], script: fn(edit Player) fails E) {
  program = settings.program("PROGRAM") else panic("PROGRAM isn't set")
  options = exec.Start {
    input: :terminal,
    output: :terminal,
    rows: 24,
    columns: 80,
    input_permit: exec.any_input(),
    settings: [exec.EnvVar { name: "HOME", value: home }],
  }

  command = exec.any_command(program.words() + arguments)
  :started(child) = exec.start(command, options) else panic("it didn't start")
  terminal = Exec.stream(child, :input) else panic("it has no terminal")
  var player = Player { terminal, screen: tui.Pane.new(80, 24, 0) }
  script(edit player)
  if not exec.wait_for_end(child) is :exited(0) { panic("it didn't end cleanly") }
}

fn main() {
  shop_42: List<Text> = ["--seed", "42"]
  io.make_folders("home")
  with_game("home", [], play)
  if not io.list_names("home").is_empty() { panic("the ordinary game made a file") }

  with_game("home", shop_42 + ["--seconds", "600"], quit_mid_run)
  if not io.list_names("home").is_empty() { panic("a run that was quit made a file") }

  with_game("home", shop_42, (edit player) => play_rush(edit player, "Rush hour:", "← this run"))
  with_game("home", shop_42, (edit player) => play_rush(edit player, "Score to beat:", "│ 2. "))

  // Nobody ever writes to this pipe, so reading it would hang the game.
  io.make_folders("piped")
  file_details.make_pipe("piped/.beat-the-prices-scores", 0x180)
  with_game("piped", shop_42, (edit player) => play_rush(edit player, warning, "wasn't saved"))

  // Only the built program is held to the limits, which don't list the file's folder.
  with_game("no", shop_42, (edit player) => {
    play_rush(edit player, "{warning}: the file has no folder", "wasn't saved")
  })

  if io.exists("no") { panic("the missing folder was made") }
}
