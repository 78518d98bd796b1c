// Terms for which of the siblings' reports count, and from when.

part of idleladder

// Whether this report is remembered as having come before its time.
pub spec fn Ladder.was_early(self, report: Moment) -> Bool { @heard.early.has(report) }

pub spec fn Ladder.has_heard_on_time_after(self, time: Moment) -> Bool {
  @heard.latest is some(latest) and latest > time
}

spec fn Ladder.is_news(self, report: Moment, now: Moment) -> Bool {
  not @was_early(report) and (report - now <= 1s or not @has_heard_on_time_after(now))
}

// Each timer has run on to `now`, or else counts from a report that hadn't come early before, and
// that's later than any asking that brought the stage.
spec fn Ladder.put_off_only_by(self, times: [Moment], before: Ladder<Name>, now: Moment) -> Bool {
  @rungs.size == before.rungs.size and every i, was in before.rungs {
    @rungs[i].wait == was.wait
      and @rungs[i].quick_wakes == was.quick_wakes
      and identical(@rungs[i].holds, was.holds)
      and @rungs[i].left >= was.left - before.time_until(now)
      and if @rungs[i].left > was.left - before.time_until(now) {
        not was.stage.is_local and any time in times {
          not before.was_early(time)
            and @rungs[i].left == was.wait - max(now - time, 0s)
            and not was_asked_for_within(was, max(now - time, 0s) - before.time_until(now))
        }
      }
  }
}

// Whether every stage that listens to siblings is at least its wait away from `time`, unless it has
// been asked for since.
pub spec fn Ladder.counts_from(self, time: Moment) -> Bool {
  every rung in @rungs {
    rung.stage.is_local
      or rung.left >= rung.wait - (@clock - time)
      or was_asked_for_within(rung, @clock - time)
  }
}
