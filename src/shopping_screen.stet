// The screen on which a basket is typed: the countdown, the shelves and the typed line.
import extra/term_ui as ui
import extra/tui
import ./clocks { time_left, whole_seconds }
import ./round { Refusal, Round }
import ./score { star_points }
import ./shelves
import ./styles { accent, bad, bold, good, muted }

const change_warning = 2s

pub fn show(current: Round, refusal: Refusal?, is_rush: Bool) {
  parsed = current.parsed_basket()
  ui.column(gap: 1, () => {
    countdown(current, is_rush)
    shelves.show(current.list, current.shown(), parsed.items)
    ui.column(() => {
      ui.panel("Basket", padding: (1, 0), () => typed_line(current.typed()))

      // A number that's still waiting for its letter is only a mistake once Enter is pressed.
      if refusal is some(reason) {
        ui.label(refusal_text(reason), style: bad)
      } else if parsed.mistake is some(mistake) and mistake is not :unfinished {
        ui.label(mistake.message(), style: bad)
      } else {
        hold_notice(current)
      }
    })
  })
}

// In rush hour the list's time is the run's clock, and no set of labels is the last.
fn countdown(current: Round, is_rush: Bool) {
  to_change = current.time_to_change()
  style = if to_change <= change_warning { bad } else { accent }
  ui.row(gap: 2, () => {
    event = if current.is_last_board() and not is_rush {
      "Last prices end"
    } else {
      "Labels change"
    }

    ui.label("{event} in {whole_seconds(to_change)}s", style: style, width: :fixed(24))
    ui.progress_bar(to_change.ms(), current.change_interval.ms(), style: style)
    ui.column(width: :fixed(20), () => time_left(current, is_rush))
  })
}

// A line that's too long scrolls, so that its end stays in sight.
fn typed_line(text: Str) {
  ui.canvas(height: :fixed(1), (edit frame) => {
    width = tui.display_width(text)
    left = min(0, frame.columns - 1 - width)
    frame.put(left, 0, text, bold)
    if text.is_empty() { frame.put(1, 0, "2a d means two of a and one of d", muted) }
    frame.cursor = (left + width, 0)
  })
}

fn hold_notice(current: Round) {
  if current.draft is none {
    ui.label("Your first character holds the prices.", style: muted)
  } else if current.is_late() {
    ui.label("The labels have changed, but you still pay the prices above.", style: styles.offer)
  } else {
    ui.label("Prices held. Ring up {star_points} points before the change for a ★", style: good)
  }
}

fn refusal_text(refusal: Refusal) -> Text {
  match refusal {
    :mistyped(mistake) => mistake.message()
    :still_needs(needs) => {
      "You still need {needs.map(need => need.product.portion(need.amount)).join(" and ")}."
    }
  }
}
