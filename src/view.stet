// Chooses the screen, and says what each key does.
import bytes { encode_to, try_decode }
import extra/term_ui as ui
import ./clocks
import ./game { Game, list_sizes }
import ./pause { PausedKey }
import ./receipt_screen
import ./results_screen
import ./rules_screen
import ./rush_screens
import ./shopping_screen
import ./styles { accent, bad, badge, muted }

// The game's clock moves on by this much at each beat.
const beat = 100ms

// A longer gap between two beats means that the game was held up.
const longest_gap = 150ms

const columns = 80
const min_rows = 22
const max_rows = 24

// This runs again after every key or timer, so the state may only change inside a handler.
pub fn show(edit state: Game) {
  ui.with_size((width, height) => {
    // Nobody is charged prices that they can't see, so neither the keys nor the clock do anything.
    if width < columns or height < min_rows {
      return ui.text("Paused. Make this window at least {columns} by {min_rows}, or press Ctrl-C.")
    }

    ui.row(padding: ((width - columns) / 2, 0), () => page(state, min(height, max_rows)))
    handle_keys(edit state)
    keep_time(edit state)
  })
}

// A timer starts when its name is first used. The clock's name never changes, so no key restarts
// it. A pause's name has its number in it, so starting the pause afresh restarts its timer. Without
// that, its first beat would come early and cut it short.
fn keep_time(edit state: Game) {
  for key in PausedKey.all {
    if state.is_paused(key) and is_beat("{key} pause {state.pauses.of(key).number}") {
      state.pass_pause(key, beat)
    }
  }

  if is_beat("play") { state.pass_time(beat) }
}

// A beat that was held up doesn't count, and missed ones aren't made up. It's handled before the
// keys that were typed meanwhile, so it could charge them at labels that had never been drawn.
fn is_beat(name: Str) -> Bool {
  now = ui.elapsed()
  var is_on_time = false
  ui.with_state("clock", name, now, try_decode<Duration>, encode_to<Duration>, (edit last_beat) => {
    if ui.every("beat", beat) {
      is_on_time = now - last_beat <= longest_gap
      last_beat = now
    }
  })

  is_on_time
}

fn page(state: Game, rows: Size) {
  ui.column(width: :fixed(columns), height: :fixed(rows), () => {
    title_bar(state)
    ui.column(height: :fill, padding: (1, 0), () => {
      top_row(state)
      ui.column(height: :fill, () => screen(state))
      bottom_row(state)
    })
  })
}

fn title_bar(state: Game) {
  number = state.outcomes.size + if state.phase is :shopping(_) { 1 } else { 0 }
  ui.row(padding: (1, 0), style: badge(accent), () => {
    ui.label("BEAT THE PRICE CHANGES", width: :fill)
    if state.phase is not :welcome {
      list = if state.is_rush() { "{number}" } else { "{number} of {list_sizes.size}" }
      ui.label("List {list}   Score {state.score()}   ★ {state.stars()}")
    }
  })
}

// The longest receipt and rush hour's rules need every row below this one, so what goes with them
// uses the gap under the title.
fn top_row(state: Game) {
  match state.phase {
    _ if state.outlook?.warning is some(warning) => ui.label("Runs won't be saved: {warning}", bad)
    :shopping(current) if state.are_rules_up => clocks.time_left(current, state.is_rush())
    :shopping(_) if state.race is some(race) => rush_screens.target_row(race)
    :receipt(_) if not state.are_rules_up and state.race?.laps.last() is some(lap) =>
      rush_screens.lap_row(lap)
    else => ui.label("")
  }
}

fn screen(state: Game) {
  if state.are_rules_up { return rules_screen.show(state) }

  match state.phase {
    :welcome => rules_screen.show(state)
    :shopping(current) => shopping_screen.show(current, state.refusal, state.is_rush())
    :receipt(outcome) => receipt_screen.show(outcome, state.clock_ran_out())
    :finished if state.is_rush() => rush_screens.results(state)
    :finished => results_screen.show(state)
  }
}

fn bottom_row(state: Game) {
  if state.is_asking_to_quit {
    return ui.label(
      "Quit? This run won't be saved. Press y to quit, or any other key to stay.",
      bad,
    )
  }

  ui.row(gap: 3, () => {
    ui.label(key_help(state), style: muted)

    // The results tell of a failure themselves, but a player may quit before reaching them.
    if state.standings?.failure is not none and state.phase is not :finished {
      ui.label("This run wasn't saved. The results say why.", bad)
    }
  })
}

fn key_help(state: Game) -> Str {
  match state.phase {
    :shopping(current) if current.has_unseen_labels() =>
      "?, Esc or Enter go back   New labels: you must go back before you type"
    :shopping(_) if state.are_rules_up =>
      "?, Esc or Enter go back, or just carry on typing   Ctrl-C quit"
    _ if state.are_rules_up => "?, Esc or Enter go back   q quit"
    :welcome if state.is_rush() => "Enter start   r ordinary game   q quit"
    :welcome => "Enter start   r rush hour   q quit"
    :shopping(_) => "Enter ring it up   Backspace delete   Esc start over   ? rules   Ctrl-C quit"
    :receipt(_) => "Enter go on   ? rules   q quit"
    :finished => "Enter play again   ? rules   q quit"
  }
}

fn handle_keys(edit state: Game) {
  ui.intercept_keys(event => {
    // Any key takes the question away, and all but y then act as usual.
    was_asking = state.is_asking_to_quit
    if event is :key(_, _) { state.withdraw_question() }
    match event {
      :key(:char('y'), :plain) if was_asking => ui.quit()
      :key(:enter, _) => state.confirm()
      :key(:char('?'), :plain) => state.toggle_rules()
      :key(:escape, _) => state.escape()
      :key(:char(char), :plain) if state.phase is :shopping(_) => state.edit_basket(:add(char))
      :key(:char('q'), :plain) => if state.request_quit() { ui.quit() }
      :key(:char('r'), :plain) => state.switch_mode()
      // Some terminals send Backspace as Ctrl-H.
      :key(:backspace, _) | :key(:char('h'), :ctrl) => state.edit_basket(:delete)
      :key(:char('u'), :ctrl) => state.edit_basket(:start_over)
      else => return false
    }

    true
  })
}
