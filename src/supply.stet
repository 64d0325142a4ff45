// What one home's radio runs on, and how its battery drains.
import ./radio { Power }

// How long a new charge lasts while its radio only listens.
pub type Lifetime = Duration where it > 0s

// A battery is low with this much left, or less.
pub type LowMark = Duration where it >= 1s, "has to be at least 1s"

const drain_per_byte = 1s

pub type Charge = left(Lifetime) | flat_at(Duration)

pub spec fn Charge.micros(self) -> Int {
  match self {
    :left(left) => left.micros()
    :flat_at(_) => 0
  }
}

pub type Level = low | flat

// Listening is worked out from the time whenever it's asked about, so that no battery has to be
// visited as time passes. No method may be given a time before `as_of`.
pub data Supply {
  setting: Power?,  // as the file last set it
  charge: Charge?,  // none if it never runs down
  as_of: Duration,  // when it had `charge`
}

// Whether it's set to run on its battery, which may be flat.
pub fn Supply.is_on_battery(self) -> Bool { @setting == :battery or @setting == :unwilling }

pub fn Supply.charge_at(self, time: Duration) -> Charge? {
  match @charge {
    some(:left(left)) if @is_on_battery() and left > time - @as_of => :left(left - (time - @as_of))
    some(:left(left)) if @is_on_battery() => :flat_at(@as_of + left)
    else => @charge
  }
}

// Whether the radio is off for want of a charge.
pub fn Supply.is_flat_at(self, time: Duration) -> Bool {
  @is_on_battery() and @charge_at(time) is some(:flat_at(_))
}

// Returns none if the radio is off.
pub fn Supply.power_at(self, time: Duration) -> Power? {
  if @is_flat_at(time) { none } else { @setting }
}

// What's left of its charge, or none if that isn't being drained.
pub fn Supply.draining_at(self, time: Duration) -> Duration? {
  if @is_on_battery() and @charge_at(time) is some(:left(left)) { left } else { none }
}

pub fn Supply.is_low_at(self, time: Duration, low_at: LowMark) -> Bool {
  @draining_at(time) is some(left) and left <= low_at
}

// The supply once its radio has transmitted `bytes` at `time`.
pub fn Supply.after_transmitting(self, bytes: Int, time: Duration) -> Supply {
  left = @draining_at(time) else return self
  charge: Charge = if left > cost_of(bytes) { :left(left - cost_of(bytes)) } else { :flat_at(time) }
  Supply { setting: @setting, charge, as_of: time }
}

pub fn cost_of(bytes: Int) -> Duration { bytes * drain_per_byte }

// The levels that a battery with `left` has yet to drop to, in order, each with the drain that
// takes it there.
pub fn levels_ahead(left: Duration, low_at: LowMark) -> List<(Level, Duration)> {
  if left > low_at { [(:low, left - low_at), (:flat, left)] } else { [(:flat, left)] }
}
