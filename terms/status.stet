// Terms for which stage shows, and for what a status says will come.

part of idleladder

// Whether the ladder has caught up with `now`, and this is its status.
spec fn Ladder.reports(self, status: Status<Name>, now: Moment) -> Bool {
  @clock == now and status == @status()
}

spec fn can_show<Name: Owned>(rung: Rung<Name>, passed: Duration, is_kept_lit: Bool) -> Bool {
  is_due(rung, passed) and not (is_kept_lit and rung.stage.kind is :dark)
}

spec fn is_latest_due<Name: Owned>(
  rungs: [Rung<Name>],
  at: Int,
  passed: Duration,
  is_kept_lit: Bool,
) -> Bool {
  0 <= at < rungs.size
    and can_show(rungs[at], passed, is_kept_lit)
    and every later in at + 1..rungs.size { not can_show(rungs[later], passed, is_kept_lit) }
}

spec fn is_last_due<Name: Owned + Equal>(
  rungs: [Rung<Name>],
  awake: Name,
  name: Name,
  passed: Duration,
  is_kept_lit: Bool,
) -> Bool {
  (if (every rung in rungs { not can_show(rung, passed, is_kept_lit) }) { name == awake })
    and every i, rung in rungs {
      if is_latest_due(rungs, i, passed, is_kept_lit) { name == rung.stage.name }
    }
}

// Whether `name` is the last stage that can show once some more time has passed.
spec fn Ladder.will_show(self, name: Name, passed: Duration) -> Bool {
  is_last_due(@rungs, @plan.awake, name, passed, @is_kept_lit(passed))
}

spec fn Ladder.shows_after(self, name: Name, passed: Duration) -> Bool {
  if @limit_left is some(left) and left <= passed {
    @plan.stages.last()?.name == name
  } else {
    @will_show(name, passed)
  }
}

spec fn is_before<Name: Owned>(passed: Duration, next: Countdown<Name>?) -> Bool {
  passed >= 0s and if next is some(first) { passed < first.remaining }
}

// If nothing happens, the status's stage shows until its countdown runs out, and then the next
// does.
spec fn Ladder.foretells(self, status: Status<Name>) -> Bool {
  (every passed: Duration {
    if is_before(passed, status.next) { @shows_after(status.stage, passed) }
  })
    and if status.next is some(next) {
      next.remaining > 0s and @shows_after(next.stage, next.remaining)
    }
}

// If nothing happens, the status's notice shows until its countdown runs out, and then the next
// does.
spec fn Ladder.foretells_notice(self, status: Status<Name>) -> Bool {
  (every passed: Duration {
    if is_before(passed, status.next) { @notice_after(passed) == status.notice?.name }
  }) and if status.next is some(next) { @notice_after(next.remaining) == next.notice }
}

// The same as `foretells`, for some of the stages, with no limit and no change of notice.
spec fn is_next_due<Name: Owned + Equal>(
  rungs: [Rung<Name>],
  awake: Name,
  name: Name,
  next: Countdown<Name>?,
  is_kept_lit: Bool,
) -> Bool {
  (every passed: Duration {
    if is_before(passed, next) { is_last_due(rungs, awake, name, passed, is_kept_lit) }
  })
    and if next is some(first) {
      first.remaining > 0s and is_last_due(rungs, awake, first.stage, first.remaining, is_kept_lit)
    }
}
