// A whole game: shopping lists, each followed by its receipt. The ordinary game has five, and rush
// hour goes on until its clock runs out.
import random
import ./best_runs { Outlook, Standings }
import ./dealer
import ./pause { PausedKey, Pauses, has_run_for }
import ./round { Outcome, Refusal, Round, can_buy, is_same_but_for_cover, settles }
import ./rush { Race, is_lap_for }
import ./shop { Need, Prices }

// How many products each list has. Rush hour's later lists have as many as the shelves can hold.
pub const list_sizes: List<Size> = [2, 2, 2, 3, 3]

// In the ordinary game, a list's time runs out after this many sets of labels.
pub const boards_per_round = 6

const first_list: List<Need> = [
  Need { product: :eggs, amount: 14 },
  Need { product: :rice, amount: 2000 },
]

// A doubled Enter or Esc mustn't act on the screen that its first press brought up.
const pause_after_key = 500ms

// A player who is cut off may still be typing, which mustn't dismiss the receipt or end the game.
const pause_after_time_out = 1500ms

pub type Phase = welcome | shopping(Round) | receipt(Outcome) | finished

pub type Game {
  pub readonly seed: u32,
  pub readonly change_interval: Duration,
  // This is none in the ordinary game.
  pub readonly race: Race? = none,
  pub readonly phase: Phase = :welcome,
  pub readonly outcomes: List<Outcome> = [],
  // Why the last Enter didn't ring up the basket, until that's edited.
  pub readonly refusal: Refusal? = none,
  // What the scorekeeper found for rush hour's opening rules, and what it found when the run ended.
  pub readonly outlook: Outlook? = none,
  pub readonly standings: Standings? = none,
  // Whether the player has brought the rules back, so that they cover the phase's own screen.
  pub readonly are_rules_up: Bool = false,
  // Whether the last key was a q that would have thrown a run away.
  pub readonly is_asking_to_quit: Bool = false,
  // Enter is paused once it has put the rules away, and when a receipt or the results appear. Esc
  // is paused once it has brought back the shelves. A paused key can still put the rules away.
  pub readonly pauses: Pauses = Pauses.new(),
}
  // There's one outcome for each list, and the receipt on the screen is the one that was scored.
  claim match @phase {
    :welcome => @outcomes.is_empty()
    :shopping(_) => not @is_over()
    :receipt(outcome) => @outcomes.last() == outcome
    :finished => @is_over()
  }

  claim if not @is_rush() { @outcomes.size <= list_sizes.size }

  // In rush hour, each receipt has changed the clock once, by what its basket was worth.
  claim if @race is some(race) {
    race.laps.size == @outcomes.size
      and every at in 0..@outcomes.size { is_lap_for(race.laps[at], @outcomes[at], at) }
  }

  // A list lasts for what's left on rush hour's clock, or else for six sets of labels.
  claim if @phase is :shopping(current) {
    if @race is some(race) {
      current.time_limit == race.left
    } else {
      current.time_limit == current.change_interval * 6
    }
  }

  // Only rush hour's opening rules have an outlook, and a run has no standings until it has ended,
  // so none that are left over can keep it from being saved.
  claim if @outlook is not none { @is_rush() and @phase is :welcome }
  claim if @standings is not none { @is_rush() and @is_over() }

  // A run that has been ranked stays so until the next one, so it can't be saved twice.
  claim every method {
    if old @standings is not none and (old self).is_over() and @is_over() { @standings is not none }
  }

  // Nothing covers the opening rules, and a list knows just when its shelves are covered.
  claim if @phase is :welcome { not @are_rules_up }
  claim if @phase is :shopping(current) { (current.covered is not none) == @are_rules_up }

  // The opening rules have no pause, and no shopper is kept waiting for over half a second.
  claim if @phase is :welcome { @pauses.enter.left <= 0s }
  claim if @phase is :shopping(_) { @pauses.enter.left <= 500ms }
  claim @pauses.esc.left <= 500ms

  // Until the next game, nothing takes back or changes an outcome.
  claim every method {
    old @phase is :finished or (old @outcomes).is_prefix_of(@outcomes)
  }

pub type Edit = add(Char) | delete | start_over

pub fn Game.new(seed: u32, change_interval: Duration) -> Game { Game { seed, change_interval } }

// Whether the game is rush hour.
pub fn Game.is_rush(self) -> Bool { @race is not none }

// Changes between the ordinary game and rush hour, if the game hasn't begun.
pub fn Game.switch_mode(edit self) {
  claim if old @phase is not :welcome { identical(self, old self) }

  if @phase is not :welcome { return }
  @race = if @is_rush() { none } else { Race.new() }
  @outlook = none
}

// Brings the rules back, or puts them away.
pub fn Game.toggle_rules(edit self) {
  claim @are_rules_up == (old @phase is not :welcome and not old @are_rules_up)
  claim is_same_but_for_rules(self, old self)
  claim @pauses == old @pauses

  if @phase is :welcome { return }
  @are_rules_up = not @are_rules_up
  if edit @phase is :shopping(current) {
    if @are_rules_up { current.cover() } else { current.uncover() }
  }
}

// Whether nothing differs but the pauses, and whether the rules are up. So the basket, the labels,
// the clocks, the score and what's waiting to be saved are all the same.
spec fn is_same_but_for_rules(game: Game, earlier: Game) -> Bool {
  identical(game, Game {
    ..earlier,
    phase: game.phase,
    are_rules_up: game.are_rules_up,
    pauses: game.pauses,
  })
    and if earlier.phase is :shopping(before) {
      game.phase is :shopping(after) and is_same_but_for_cover(after, before)
    } else {
      identical(game.phase, earlier.phase)
    }
}

// Returns whether the game may end at once. In the middle of a run, it asks the player instead.
pub fn Game.request_quit(edit self) -> Bool {
  proved require @phase is not :shopping(_)
  claim identical(self, Game { ..old self, is_asking_to_quit: @is_asking_to_quit })
  claim @is_asking_to_quit
    == (@pauses.enter.left <= 0s
      and @phase is :receipt(_)
      and @race is some(race)
      and race.left > 0s)
  claim result == (@pauses.enter.left <= 0s and not @is_asking_to_quit)

  // Nobody loses a run that has begun, and still has time, without being asked.
  claim if result and @race is some(race) { race.laps.is_empty() or race.left <= 0s }

  is_mid_run = @is_rush() and @phase is :receipt(_) and not @is_over()
  @is_asking_to_quit = is_mid_run and not @is_paused(:enter)
  not is_mid_run and not @is_paused(:enter)
}

pub fn Game.withdraw_question(edit self) {
  claim identical(self, Game { ..old self, is_asking_to_quit: false })

  @is_asking_to_quit = false
}

// Whether the last list has been rung up, or has run out of time.
pub fn Game.is_over(self) -> Bool {
  if @race is some(race) { race.is_over() } else { @outcomes.size >= list_sizes.size }
}

// Whether rush hour's clock ran out while a list was open, and not by a receipt's loss.
pub fn Game.clock_ran_out(self) -> Bool { @race?.laps.last()?.before == 0s }

// Whether rush hour has just been chosen.
pub fn Game.needs_outlook(self) -> Bool { @is_rush() and @phase is :welcome and @outlook is none }

pub fn Game.set_outlook(edit self, take outlook: Outlook) {
  proved require @needs_outlook()
  claim identical(self, Game { ..old self, outlook: old outlook })

  @outlook = outlook
}

// Whether a run has ended, and is waiting to be saved and ranked.
pub fn Game.needs_standings(self) -> Bool { @is_rush() and @is_over() and @standings is none }

pub fn Game.set_standings(edit self, take standings: Standings) {
  proved require @needs_standings()
  claim identical(self, Game { ..old self, standings: old standings })

  @standings = standings
}

pub fn Game.score(self) -> Int {
  claim result == points_of(@outcomes)
  claim 0 <= result and if not @is_rush() { result <= 500 }

  @outcomes.sum(outcome => outcome.points)
}

spec fn points_of(outcomes: [Outcome]) -> Int { outcomes.sum(outcome => outcome.points) }

// How many baskets were rung up, whatever they scored.
pub fn Game.baskets(self) -> Size { @outcomes.count(outcome => outcome.paid is not none) }

pub fn Game.stars(self) -> Size { @outcomes.count(outcome => outcome.has_star()) }

pub fn Game.is_paused(self, key: PausedKey) -> Bool { @pauses.of(key).is_on() }

// Each pause is timed apart from the list and from the other, since it may start at any moment
// between two beats.
pub fn Game.pass_pause(edit self, key: PausedKey, time: Duration) {
  require time >= 0s
  claim identical(self, Game { ..old self, pauses: @pauses })
  claim has_run_for(time, key, @pauses, old @pauses)

  @pauses.pass_time(key, time)
}

pub fn Game.edit_basket(edit self, change: Edit) {
  claim @outcomes == old @outcomes and @race == old @race
  claim if old @phase is :shopping(before) and not is_blind(before) {
    @phase is :shopping(after)
      and not @are_rules_up
      and @pauses.enter.left <= 0s
      and @pauses.esc.left <= 0s
      and after.keys() == edited(before.keys(), change)
      and after.list == before.list
      and after.live == before.live
      and after.elapsed == before.elapsed
      and if after.draft is some(draft) {
        draft.board == before.shown() and draft.board == before.seen()
      } else {
        true
      }
  } else {
    identical(self, old self)
  }

  // A character that isn't typed changes nothing. So the next isn't typed either, and no basket
  // lacks its beginning.
  claim if change is :add(char) and not identical(self, old self) {
    old @phase is :shopping(before)
      and @phase is :shopping(after)
      and after.keys() == before.keys() + [char]
  }

  // Nobody is charged prices that they haven't seen, so the player has to go back to them first.
  can_edit = @phase is :shopping(current) and not current.has_unseen_labels()
  if not can_edit { return }

  if @are_rules_up { @toggle_rules() }
  @refusal = none
  @pauses.end_all()
  if edit @phase is :shopping(current) {
    match change {
      :add(char) => current.type_char(char)
      :delete => current.delete_char()
      :start_over => current.start_over()
    }
  }
}

// Whether the basket is empty, and the labels have changed behind the rules.
spec fn is_blind(round: Round) -> Bool {
  round.draft is none and round.covered is some(board) and board.number != round.live.number
}

spec fn edited(keys: [Char], change: Edit) -> [Char] {
  match change {
    :add(char) => keys + [char]
    :delete => keys[..max(keys.size - 1, 0)]
    :start_over => []
  }
}

// Puts the rules away, or empties the basket.
pub fn Game.escape(edit self) {
  claim not @are_rules_up and @outcomes == old @outcomes and @race == old @race
  claim if old @are_rules_up {
    is_same_but_for_rules(self, old self)
      and @pauses.enter == old @pauses.enter
      and if @phase is :shopping(_) { @pauses.esc.left == 500ms } else { true }
  } else if old @pauses.esc.left <= 0s and old @phase is :shopping(before) {
    @phase is :shopping(after)
      and after.draft is none
      and after.list == before.list
      and after.live == before.live
      and after.elapsed == before.elapsed
  } else {
    identical(self, old self)
  }

  if @are_rules_up {
    @toggle_rules()
    if @phase is :shopping(_) { @pauses.start(:esc, pause_after_key) }
  } else if not @is_paused(:esc) {
    @edit_basket(:start_over)
  }
}

// Does what Enter does. Each of its jobs follows, with a spec function that says what it promises.
pub fn Game.confirm(edit self) {
  claim if old @are_rules_up {
    has_put_rules_away(self, old self)
  } else if old @pauses.enter.left > 0s {
    identical(self, old self)
  } else {
    match old @phase {
      :shopping(played) => has_checked_out(self, old self, played)
      :welcome | :receipt(_) => has_moved_on(self, old self)
      :finished => has_begun_again(self, old self)
    }
  }

  // Whatever an Enter does, the one right after it can't leave a receipt or the results.
  claim not @are_rules_up and if @phase is :receipt(_) | :finished { @is_paused(:enter) }

  if @are_rules_up { return @put_rules_away() }
  if @is_paused(:enter) { return }
  match @phase {
    :shopping(_) => @check_out()
    :welcome | :receipt(_) => @move_on()
    :finished => @begin_again()
  }
}

fn Game.put_rules_away(edit self) {
  proved require @are_rules_up
  claim has_put_rules_away(self, old self)

  @toggle_rules()
  @pauses.start(:enter, pause_after_key)
}

// Nothing else changes, but the next Enter is dropped, whatever was behind the rules.
spec fn has_put_rules_away(game: Game, earlier: Game) -> Bool {
  not game.are_rules_up
    and is_same_but_for_rules(game, earlier)
    and game.pauses.enter.left == max(earlier.pauses.enter.left, 500ms)
    and game.pauses.esc == earlier.pauses.esc
}

fn Game.move_on(edit self) {
  proved require @phase is :welcome | :receipt(_) and not @is_paused(:enter) and not @are_rules_up
  claim has_moved_on(self, old self)

  if not @is_over() { return @start_round() }
  @phase = :finished
  @pauses.start(:enter, pause_after_key)
}

// The next list is open, or after the last one the results are up. The score and clock are kept.
spec fn has_moved_on(game: Game, earlier: Game) -> Bool {
  game.outcomes == earlier.outcomes
    and game.race == earlier.race
    and if earlier.is_over() {
      game.phase is :finished and game.pauses.enter.left == 500ms
    } else {
      has_fresh_list(game)
    }
}

fn Game.begin_again(edit self) {
  proved require @phase is :finished
  claim has_begun_again(self, old self)

  race = if @is_rush() { Race.new() } else { none }
  self = Game { seed: @seed +% 1, change_interval: @change_interval, race }
  @start_round()
}

// The first list of a new game is open, and the game is of the same kind.
spec fn has_begun_again(game: Game, earlier: Game) -> Bool {
  game.outcomes.is_empty() and game.is_rush() == earlier.is_rush() and has_fresh_list(game)
}

// Each list has its own generator, so a seed gives the same shop however quickly it's played.
fn Game.start_round(edit self) {
  proved require not @is_over() and not @is_paused(:enter) and not @are_rules_up

  number = @outcomes.size
  var rng = random.stream(@seed, number)
  size = list_sizes.get(number) else dealer.max_products
  list = if number == 0 { copy first_list } else { dealer.new_list(edit rng, size) }
  time_limit = @race?.left else @change_interval * boards_per_round
  @phase = :shopping(Round.new(list, @change_interval, time_limit, rng))
  @outlook = none
}

spec fn has_fresh_list(game: Game) -> Bool {
  game.phase is :shopping(next) and next.draft is none and next.elapsed == 0s
}

fn Game.check_out(edit self) {
  proved require @phase is :shopping(_) and not @is_paused(:enter)
  claim old @phase is :shopping(played) and has_checked_out(self, old self, played)

  :shopping(current) = @phase else panic("only an open list has a basket")
  outcome = current.check_out() catch refusal {
    @refusal = refusal
    return
  }

  @finish_round(outcome, current.elapsed, pause_after_key)
}

// A basket that fills the list is scored, and its receipt is up. Any other is refused.
spec fn has_checked_out(game: Game, earlier: Game, played: Round) -> Bool {
  if can_buy(played.list, played.keys(), played.shown().prices) {
    has_scored(game, earlier.outcomes, played)
      and has_lapped(game.race, earlier.race, played.elapsed)
      and game.pauses.enter.left == 500ms
  } else {
    game.outcomes == earlier.outcomes
      and game.race == earlier.race
      and identical(game.phase, earlier.phase)
      and game.refusal is not none
  }
}

pub fn Game.pass_time(edit self, time: Duration) {
  claim @pauses.esc == old @pauses.esc
  claim if old @phase is :shopping(before) {
    if before.elapsed + time >= before.time_limit {
      has_scored(self, old @outcomes, before)
        and has_lapped(@race, old @race, before.elapsed + time)
        and if @is_rush() { @is_over() }
    } else {
      @outcomes == old @outcomes
        and @race == old @race
        and @phase is :shopping(after)
        and after.list == before.list
        and after.draft == before.draft
        and after.elapsed == before.elapsed + time
    }
  } else {
    @outcomes == old @outcomes and @race == old @race and identical(@phase, old @phase)
  }

  claim if old @phase is :shopping(_) and @phase is :receipt(_) {
    @pauses.enter.left == 1500ms
  } else {
    @pauses.enter == old @pauses.enter
  }

  // Only a time-out's receipt takes the rules' place.
  claim @are_rules_up == (old @are_rules_up and @outcomes.size == old @outcomes.size)

  if edit @phase is :shopping(current) {
    current.pass_time(time)
    if current.time_left() <= 0s {
      @finish_round(current.time_out(), current.elapsed, pause_after_time_out)
    }
  }
}

// A list ends by Enter or by a time-out, and both come here.
fn Game.finish_round(edit self, take outcome: Outcome, shopped: Duration, pause_length: Duration) {
  proved require @phase is :shopping(_)

  @refusal = none
  if edit @race is some(race) { race.finish_list(outcome, shopped) }
  @outcomes.push(outcome)
  @phase = :receipt(outcome)
  @are_rules_up = false
  @pauses.start(:enter, pause_length)
}

// Whether the round's outcome has been added to the earlier ones, and is on the screen. With
// nothing typed, no prices are held, so only the last labels are sure not to have changed.
spec fn has_scored(game: Game, earlier: [Outcome], played: Round) -> Bool {
  game.phase is :receipt(outcome)
    and game.outcomes == earlier + [outcome]
    and points_of(game.outcomes) == points_of(earlier) + outcome.points
    and if played.draft is some(draft) {
      settles(outcome, played.list, played.keys(), draft.board.prices)
    } else if played.is_last_board() {
      settles(outcome, played.list, [], played.live.prices)
    } else {
      any prices: Prices { settles(outcome, played.list, [], prices) }
    }
}

// Whether rush hour has added one lap to its earlier ones, which took this long.
spec fn has_lapped(race: Race?, earlier: Race?, shopped: Duration) -> Bool {
  before = earlier else return race is none
  race is some(after)
    and before.laps.is_prefix_of(after.laps)
    and after.laps.last()?.shopped == shopped
}
