// A short time for which a key does nothing.

// `number` changes just when the pause starts afresh, so that it can be timed from that moment.
pub type Pause { pub readonly left: Duration = 0s, pub readonly number: u32 = 0 }

pub fn Pause.new() -> Pause { Pause {} }

pub fn Pause.is_on(self) -> Bool { @left > 0s }

// Starts the pause afresh, unless it would last longer as it is.
pub fn Pause.start(edit self, length: Duration) {
  claim @left == max(old @left, length)
  claim (@number == old @number) == (old @left > length)

  if @left > length { return }
  @left = length
  @number = @number +% 1
}

pub fn Pause.pass_time(edit self, time: Duration) {
  claim @number == old @number
  claim @left == if old @left > 0s { old @left - time } else { old @left }

  if @is_on() { @left -= time }
}

pub fn Pause.end(edit self) { @left = 0s }
