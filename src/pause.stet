// Short times for which a key does nothing.

// The keys that have a pause. Enter's also keeps q from quitting.
pub type PausedKey = enter | esc

// `number` changes just when the pause starts afresh, so that it can be timed from that moment.
pub type Pause { pub readonly left: Duration = 0s, pub readonly number: u32 = 0 }

pub fn Pause.is_on(self) -> Bool { @left > 0s }

// Each key has its own pause, since the two may start at different moments and overlap.
pub type Pauses { pub readonly enter: Pause = Pause {}, pub readonly esc: Pause = Pause {} }

pub fn Pauses.new() -> Pauses { Pauses {} }

pub fn Pauses.of(self, key: PausedKey) -> edit Pause {
  match key {
    :enter => @enter
    :esc => @esc
  }
}

// Starts the key's pause afresh, unless it would last longer as it is.
pub fn Pauses.start(edit self, key: PausedKey, length: Duration) {
  claim @of(key).left == max((old self).of(key).left, length)
  claim (@of(key).number == (old self).of(key).number) == ((old self).of(key).left > length)
  claim is_same_but_for(key, self, old self)

  edit pause = @of(key)
  if pause.left > length { return }
  pause.left = length
  pause.number = pause.number +% 1
}

pub fn Pauses.pass_time(edit self, key: PausedKey, time: Duration) {
  claim has_run_for(time, key, self, old self)

  edit pause = @of(key)
  if pause.is_on() { pause.left -= time }
}

// Whether the key's pause has run for this long, if it was on, and nothing else has changed.
pub spec fn has_run_for(time: Duration, key: PausedKey, pauses: Pauses, earlier: Pauses) -> Bool {
  (after, before) = (pauses.of(key), earlier.of(key))
  after.number == before.number
    and after.left == (if before.left > 0s { before.left - time } else { before.left })
    and is_same_but_for(key, pauses, earlier)
}

spec fn is_same_but_for(key: PausedKey, pauses: Pauses, earlier: Pauses) -> Bool {
  match key {
    :enter => pauses.esc == earlier.esc
    :esc => pauses.enter == earlier.enter
  }
}

pub fn Pauses.end_all(edit self) {
  @enter.left = 0s
  @esc.left = 0s
}
