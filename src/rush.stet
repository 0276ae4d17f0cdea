// Rush hour's clock, which runs down while the player shops, and which each receipt may change.
import ./round { Outcome }
import ./score { Points, full_marks }

pub const starting_time = 90s
pub const first_target = 70
pub const target_step = 2
pub const most_seconds_lost = 30

// What one list did to the clock. `seconds` is what its receipt earned, and is negative for a loss.
// `before` and `after` are the clock on each side of that.
pub data Lap { target: Points, shopped: Duration, seconds: Int, before: Duration, after: Duration }

// `left` is the clock as the last receipt left it. A list that's open counts its own time.
pub type Race { pub readonly laps: List<Lap> = [], pub readonly left: Duration = starting_time }
  // The clock is 90 seconds, plus what was earned, less what was lost and the time spent shopping.
  claim @left.micros() == max(90_000_000 + @laps.sum(lap => gain_in_micros(lap)), 0)

  // Nobody can go on earning time for ever.
  claim @left.micros() <= 90_000_000 + 60_000_000 * min(@laps.size, 15)

  claim if @laps.last() is some(lap) { lap.after == @left }

spec fn gain_in_micros(lap: Lap) -> Int { 1_000_000 * lap.seconds - lap.shopped.micros() }

pub fn Race.new() -> Race { Race {} }

pub fn Race.is_over(self) -> Bool { @left <= 0s }

// The target of the list that's open, or of the next one.
pub fn Race.target(self) -> Points { min(first_target + target_step * @laps.size, full_marks) }

pub fn Race.finish_list(edit self, outcome: Outcome, shopped: Duration) {
  require shopped >= 0s
  proved require not @is_over()
  claim @laps.size == old @laps.size + 1 and (old @laps).is_prefix_of(@laps)
  claim @laps.last() is some(lap)
    and lap.shopped == shopped
    and lap.before == max(old @left - shopped, 0s)
    and is_lap_for(lap, outcome, old @laps.size)

  // No basket wins back a clock that has run out.
  claim if shopped >= old @left { @is_over() }

  target = @target()
  before = max(@left - shopped, 0s)
  seconds = if before > 0s { seconds_for(outcome.points, outcome.has_star(), target) } else { 0 }
  @left = max(before + 1s * seconds, 0s)
  @laps.push(Lap { target, shopped, seconds, before, after: @left })
}

fn seconds_for(points: Points, has_star: Bool, target: Points) -> Int {
  // Only a basket that misses its target loses time, and never more than half a minute.
  claim -30 <= result and (result >= 0) == (points >= target)

  over = points - target
  if over < 0 { return max(over, -most_seconds_lost) }
  if has_star { 2 * over } else { over }
}

// The rule, for claims. `earlier` is how many lists came before this one.
pub spec fn is_lap_for(lap: Lap, outcome: Outcome, earlier: Int) -> Bool {
  has_star = outcome.beat_the_change and outcome.points >= 80
  lap.target == (if earlier < 15 { 70 + 2 * earlier } else { 100 })
    and if lap.before <= 0s {
      lap.seconds == 0
    } else if outcome.points >= lap.target {
      lap.seconds == (outcome.points - lap.target) * if has_star { 2 } else { 1 }
    } else {
      -lap.seconds == min(lap.target - outcome.points, 30)
    }
}

test seconds_for {
  100, true, 70  => 60
  100, false, 70 => 30
  71, false, 70  => 1
  70, false, 70  => 0
  100, true, 100 => 0
  99, true, 100  => -1
  41, false, 70  => -29
  40, false, 70  => -30
  0, false, 100  => -30
}
