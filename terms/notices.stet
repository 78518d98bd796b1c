// Terms for which notice shows, and what dismissing it does.

part of idleladder

pub spec fn Ladder.is_notice_due(self, at: Int, passed: Duration) -> Bool {
  0 <= at < @plan.notices.size
    and @limit_left is some(left)
    and left - passed <= @plan.notices[at].before
}

// Whether a notice is due that comes after all that have been dismissed.
spec fn Ladder.has_notice_after(self, passed: Duration) -> Bool {
  @is_notice_due(@notices_gone, passed)
}

// The last notice that's due once some more time has passed, unless it has been dismissed or the
// session is over.
spec fn Ladder.notice_after(self, passed: Duration) -> Name? {
  left = try @limit_left
  at = try @plan.notices.find_last_where(notice => left - passed <= notice.before)
  if at < @notices_gone or @is_over_after(passed) { none } else { @plan.notices[at].name }
}

// Whether this is the last notice to have been dismissed.
pub spec fn Ladder.last_dismissed(self, at: Int) -> Bool { @notices_gone == at + 1 }

// Whether this notice or a later one has been dismissed.
pub spec fn Ladder.is_notice_gone(self, at: Int) -> Bool { at < @notices_gone }

// Whether this notice would be showing at `now`, and isn't one that stays.
spec fn Ladder.can_dismiss(self, name: Name, now: Moment) -> Bool {
  @notice_after(@time_until(now)) == name
    and every notice in @plan.notices { notice.name != name or not notice.stays }
}

// The dark stages have their whole wait ahead of them, and the rest have run on to `now`.
spec fn Ladder.restarted_only_the_dark(self, before: Ladder<Name>, now: Moment) -> Bool {
  @rungs.size == before.rungs.size and every i, was in before.rungs {
    if was.stage.kind is :dark {
      @rungs[i].left == max(was.wait, was.left - before.time_until(now))
        and @rungs[i].wait == was.wait
        and @rungs[i].quick_wakes == was.quick_wakes
        and identical(@rungs[i].holds, was.holds)
    } else {
      @rungs[i].has_only_aged(was, before.time_until(now))
    }
  }
}
