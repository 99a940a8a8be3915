// The kiln, which follows a curve one tick at a time and then cools to the room's temperature.
import ./curve { Curve, Heat, Tick, last_tick, room_temperature }
import ./mixture { Mixture, lowest_melting_point }

// The most that the temperature changes in a tick, however steep the curve is.
const fastest_change = 4

// Nothing melts in a cool kiln, so its clock runs this many times as fast.
const cool_speed = 2

pub type Stage = idle | firing | cooling

pub type Kiln {
  pub readonly stage: Stage = :idle,
  pub readonly tick: Tick = 0,
  pub readonly temperature: Heat = room_temperature,
  pub readonly was_switched_off: Bool = false,
}
  // The tile is never handed back while it's hot.
  claim if @stage == :idle { @temperature == room_temperature }

pub fn Kiln.new() -> Kiln { Kiln {} }

pub fn Kiln.light(edit self) {
  // Lighting it again doesn't put off the end of a firing.
  claim if old @stage == :idle {
    @stage == :firing and @tick == 0
  } else {
    identical(self, old self)
  }

  if @stage == :idle { (@stage, @tick, @was_switched_off) = (:firing, 0, false) }
}

// Gives up the rest of the curve.
pub fn Kiln.switch_off(edit self) {
  if @stage == :firing { (@stage, @was_switched_off) = (:cooling, true) }
}

pub fn Kiln.can_melt(self) -> Bool {
  // The tile isn't fired unless this is true, so it mustn't miss any melt.
  claim result or every glaze: Mixture { @temperature < mixture.melting_point(glaze) }

  @temperature >= lowest_melting_point
}

pub fn Kiln.advance(edit self, curve: Curve) {
  // Every firing ends, even if its curve is redrawn along the way.
  claim @stage == :idle or @work_left() < (old self).work_left()

  if @stage == :idle { return }
  speed = if @can_melt() { 1 } else { cool_speed }
  if @stage == :firing {
    @tick = min(@tick + speed, last_tick)
    if curve.is_over(@tick) { @stage = :cooling }
  }

  goal = if @stage == :firing { curve.at(@tick) } else { room_temperature }
  @temperature += (goal - @temperature).clamp(-fastest_change * speed, fastest_change * speed)
  if @stage == :cooling and @temperature == room_temperature { @stage = :idle }
}

// A number that's never negative, and that each tick brings down.
pub spec fn Kiln.work_left(self) -> Int {
  claim result >= 0

  if @stage == :firing { curve.hottest + 1 + last_tick - @tick } else { @temperature }
}
