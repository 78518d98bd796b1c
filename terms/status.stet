// Terms for which stage shows, and for what a status says will come.

part of idleladder

// Whether the ladder has caught up with `now`, and this is its status.
spec fn Ladder.has_status_at(self, status: Status<Name>, now: Moment) -> Bool {
  @clock == now and status == @status()
}

// Whether the stage is due, and neither a hold nor a notice keeps it back.
spec fn can_show<Name: Owned>(rung: Rung<Name>, passed: Duration, has_notice: Bool) -> Bool {
  is_due_and_unheld(rung, passed) and not (has_notice and rung.stage.kind is :dark)
}

spec fn is_last_that_can_show<Name: Owned>(
  rungs: [Rung<Name>],
  at: Int,
  passed: Duration,
  has_notice: Bool,
) -> Bool {
  0 <= at < rungs.size
    and can_show(rungs[at], passed, has_notice)
    and every later in at + 1..rungs.size { not can_show(rungs[later], passed, has_notice) }
}

// Whether `name` is the last stage that can show, or is `awake` if none can.
spec fn names_what_shows<Name: Owned + Equal>(
  rungs: [Rung<Name>],
  awake: Name,
  name: Name,
  passed: Duration,
  has_notice: Bool,
) -> Bool {
  (if (every rung in rungs { not can_show(rung, passed, has_notice) }) { name == awake })
    and every i, rung in rungs {
      if is_last_that_can_show(rungs, i, passed, has_notice) { name == rung.stage.name }
    }
}

// Whether `name` is the last stage that can show once some more time has passed.
spec fn Ladder.will_show(self, name: Name, passed: Duration) -> Bool {
  names_what_shows(@rungs, @plan.awake, name, passed, @has_notice_after(passed))
}

// Whether `name` shows once some more time has passed, given that the limit brings the last stage.
spec fn Ladder.shows_after(self, name: Name, passed: Duration) -> Bool {
  if @limit_left is some(left) and left <= passed {
    @plan.stages.last()?.name == name
  } else {
    @will_show(name, passed)
  }
}

// Whether this much time can pass without the countdown running out.
spec fn is_before<Name: Owned>(passed: Duration, next: Countdown<Name>?) -> Bool {
  passed >= 0s and if next is some(first) { passed < first.remaining }
}

// If nothing happens, the status's stage shows until its countdown runs out, and then the next
// does.
spec fn Ladder.foretells(self, status: Status<Name>) -> Bool {
  (every passed: Duration {
    if is_before(passed, status.next) { @shows_after(status.stage, passed) }
  })
    and if status.next is some(next) {
      next.remaining > 0s and @shows_after(next.stage, next.remaining)
    }
}

// If nothing happens, the status's notice shows until its countdown runs out, and then the next
// does.
spec fn Ladder.foretells_notice(self, status: Status<Name>) -> Bool {
  (every passed: Duration {
    if is_before(passed, status.next) { @notice_after(passed) == status.notice?.name }
  }) and if status.next is some(next) { @notice_after(next.remaining) == next.notice }
}

// Whether `name` shows until `next` runs out, and its stage then does. This goes only by these
// stages, as though there were no limit and no change of notice.
spec fn foretells_among<Name: Owned + Equal>(
  rungs: [Rung<Name>],
  awake: Name,
  name: Name,
  next: Countdown<Name>?,
  has_notice: Bool,
) -> Bool {
  (every passed: Duration {
    if is_before(passed, next) { names_what_shows(rungs, awake, name, passed, has_notice) }
  })
    and if next is some(first) {
      first.remaining > 0s
        and names_what_shows(rungs, awake, first.stage, first.remaining, has_notice)
    }
}
