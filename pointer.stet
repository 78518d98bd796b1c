// Tells a hand moving the pointer from a slight tremble of the desk or a slow drift of the sensor.

pub data Point { x: Int, y: Int }

pub data Jitter {
  // The pointer has to get further than this from where it was resting, in the units of a Point.
  radius: u32 = 4,
  // Once this long has passed since the resting place was set, the next move is measured from the
  // pointer's latest position and becomes the resting place. So a slow drift doesn't add up.
  settle: Duration = 1s,
}

pub type Pointer {
  pub readonly resting_at: Point? = none,
  // Its latest position, which may be as far as the radius from the resting place.
  pub readonly latest: Point? = none,
  pub readonly settle_left: Duration = 0s,
}

pub fn Pointer.new() -> Pointer { Pointer {} }

pub fn Pointer.pass(edit self, time: Duration) { @settle_left -= time }

// Returns whether this was a real move. The first position never is, since windows report one when
// they open under a pointer that's still.
pub fn Pointer.move_to(edit self, point: Point, jitter: Jitter) -> Bool {
  claim result == not (old self).is_jitter(point, jitter, 0s)
  claim @resting_at == if result or old @settle_left <= 0s { point } else { old @resting_at }
  claim @latest == point

  has_settled = @settle_left <= 0s
  if has_settled { @resting_at = @latest }
  has_moved = @resting_at is some(rest) and is_beyond(rest, point, jitter.radius)
  @latest = point
  if has_moved or has_settled {
    @resting_at = point
    @settle_left = jitter.settle
  }

  has_moved
}

fn is_beyond(from: Point, to: Point, radius: u32) -> Bool {
  claim result == not is_within(from, to, radius)

  dx = i128(to.x) - from.x
  dy = i128(to.y) - from.y
  reach = i128(radius)

  // Far points are settled first, since their squares might not fit.
  if not (-reach <= dx <= reach and -reach <= dy <= reach) { return true }
  dx * dx + dy * dy > reach * reach
}

pub spec fn Pointer.is_jitter(self, point: Point, jitter: Jitter, passed: Duration) -> Bool {
  if @origin_after(passed) is some(from) { is_within(from, point, jitter.radius) } else { true }
}

// Where a move is measured from, once some more time has passed.
pub spec fn Pointer.origin_after(self, passed: Duration) -> Point? {
  if @settle_left <= passed { @latest } else { @resting_at }
}

pub spec fn is_within(from: Point, to: Point, radius: Int) -> Bool {
  opaque

  (to.x - from.x) * (to.x - from.x) + (to.y - from.y) * (to.y - from.y) <= radius * radius
}

pub spec fn Pointer.has_only_aged(self, was: Pointer, time: Duration) -> Bool {
  @resting_at == was.resting_at and @latest == was.latest and @settle_left == was.settle_left - time
}
