// beat-the-prices
//
// Runs the game on the terminal until the player quits.
import cli
import io
import screen_io { ScreenIo }
import settings
import terminal
import extra/term_ui as ui
import ./game { Game }
import ./scorekeeper
import ./view

// A shopping arithmetic race: type the cheapest basket while the labels keep changing.
data Options {
  rush: Bool,            // start with rush hour chosen
  scores: cli.File?,     // keep rush hour's best runs in FILE, and not in ~/.beat-the-prices-scores
  seconds: Seconds = 8,  // change the labels every N seconds
  seed: u32?,            // play shop number N, which is the same every time
}

Options is cli.Cli { scores as "--scores FILE" }

type Seconds = Int where 1 <= it <= 3600

// A shop that's chosen at random has a number that's short enough to pass on.
const random_shops = 1_000_000

// How long the program has to finish after a signal such as SIGTERM.
const time_to_stop = 5s

// A quick Esc and then a letter has to be two keys, and not Alt with the letter.
const screen_options = ui.Options { uses_alt: false, uses_mouse: false }

// Nothing else touches a file, so the scorekeeper's claims cover the whole program.
claim never uses files except [scorekeeper.keep_up]

// Takes over the terminal, runs the view until it ends, and then puts the terminal back.
fn run_on_screen(edit state: Game, scores: Path?) -> ui.Ending {
  (ending, received) = terminal.full_screen(time_to_stop, screen => with ScreenIo = screen.io() {
    ui.run(edit state, screen_options, (edit draft, edit provider) => with ui.View = edit provider {
      view.show(edit draft)

      // The view has just handled any key or beat, so a run is saved in the very pass that ends it.
      // The view runs again before the screen is painted, and so shows how the save went.
      scorekeeper.keep_up(scores, edit draft)
    })
  })

  // If a signal stopped the program, it exits by that signal once main has returned.
  if received is some(signal) { Signals.exit_with_signal(signal) }
  ending
}

// Without a usable home folder the game can still be played, and its screens say what's wrong.
fn scores_path(options: Options) -> Path? {
  if options.scores is some(file) { return file.path() }
  settings.path("HOME/.beat-the-prices-scores") catch _ { none }
}

fn main() -> u8 {
  options = cli.read<Options>("beat-the-prices") catch e { return cli.report(e) }
  seed = options.seed else u32(Random.below(random_shops))
  var state = Game.new(seed, 1s * options.seconds)
  if options.rush { state.switch_mode() }
  scores = scores_path(options)

  // The view's first pass comes before its first keep_up. With --rush, this gives that pass its
  // score to beat and its warning.
  scorekeeper.keep_up(scores, edit state)
  ending = run_on_screen(edit state, scores) catch e {
    return io.report(1, "beat-the-prices: can't use the terminal: {e}")
  }

  match ending {
    :quit => 0
    :interrupted => 130  // as a shell reports Ctrl-C
  }
}
