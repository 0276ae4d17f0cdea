// How time is shown, on the shelves, over the rules and on rush hour's receipts.
import extra/term_ui as ui
import ./round { Round }
import ./styles { bad, bold }

const deadline_warning = 10s

pub fn time_left(current: Round, is_rush: Bool) {
  ui.label(
    "{whole_seconds(current.time_left())}s {if is_rush { "on the clock" } else { "for this list" }}",
    style: if current.time_left() <= deadline_warning { bad } else { bold },
    align: :right,
  )
}

// This rounds up, so that a clock says 0 only once it has run out.
pub fn whole_seconds(time: Duration) -> Int { time.ms().ceil_div(1000) }
