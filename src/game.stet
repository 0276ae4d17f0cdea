// A whole game: five shopping lists, each followed by its receipt.
import random
import ./dealer
import ./round { Outcome, Refusal, Round }
import ./shop { Need }

// How many products each list has.
pub const list_sizes: List<Size> = [2, 2, 2, 3, 3]

const first_list: List<Need> = [
  Need { product: :eggs, amount: 14 },
  Need { product: :rice, amount: 2000 },
]

// A player who is cut off may be about to press Enter, which mustn't dismiss the receipt.
const pause_after_time_out = 1500ms

pub type Phase = welcome | shopping(Round) | receipt(Outcome) | finished

pub type Game {
  pub readonly seed: u32,
  pub readonly change_interval: Duration,
  pub readonly phase: Phase = :welcome,
  pub readonly outcomes: List<Outcome> = [],
  // Why the last Enter didn't ring up the basket, until that's edited.
  pub readonly refusal: Refusal? = none,
  pause_left: Duration = 0s,
}

pub type Edit = add(Char) | delete | start_over

pub fn Game.new(seed: u32, change_interval: Duration) -> Game { Game { seed, change_interval } }

pub fn Game.score(self) -> Int { @outcomes.sum(outcome => outcome.points) }

pub fn Game.stars(self) -> Size { @outcomes.count(outcome => outcome.has_star()) }

pub fn Game.pass_time(edit self, time: Duration) {
  @pause_left -= time
  if edit @phase is :shopping(current) {
    current.pass_time(time)
    if current.time_left() <= 0s {
      @finish_round(current.time_out())
      @pause_left = pause_after_time_out
    }
  }
}

pub fn Game.edit_basket(edit self, change: Edit) {
  @refusal = none
  if edit @phase is :shopping(current) {
    match change {
      :add(char) => current.type_char(char)
      :delete => current.delete_char()
      :start_over => current.start_over()
    }
  }
}

// Rings up the basket, or goes on to the next screen.
pub fn Game.confirm(edit self) {
  match @phase {
    :welcome => @start_round()
    :shopping(current) => {
      outcome = current.check_out() catch refusal {
        @refusal = refusal
        return
      }

      @finish_round(outcome)
    }
    :receipt(_) if @pause_left > 0s => {}
    :receipt(_) if @outcomes.size < list_sizes.size => @start_round()
    :receipt(_) => @phase = :finished
    :finished => {
      self = Game.new(@seed +% 1, @change_interval)
      @start_round()
    }
  }
}

// Each list has its own generator, so a seed gives the same shop however quickly it's played.
fn Game.start_round(edit self) {
  number = @outcomes.size
  var rng = random.stream(@seed, number)
  list = if number == 0 { copy first_list } else { dealer.new_list(edit rng, list_sizes[number]) }
  @phase = :shopping(Round.new(list, @change_interval, rng))
}

fn Game.finish_round(edit self, take outcome: Outcome) {
  @refusal = none
  @outcomes.push(outcome)
  @phase = :receipt(outcome)
}
