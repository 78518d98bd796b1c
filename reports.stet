// Tells a sibling's new reports from ones that have been heard before. A sibling's clock may be
// ahead, so a report from the future counts as now. If it counted again, whether before its time or
// after, it would keep the session open. Any other report counts from its own time, so a repeat
// of it does no harm unless the clock has been set back.

pub type Reports {
  // The reports that came before their time.
  pub readonly early: Set<Moment> = Set(),
  // The latest of the others. It's only in the future if the clock has been set back since.
  pub readonly latest: Moment? = none,
  // How large `early` may grow before it's next cleared out.
  room: Int = least_room,
}

const least_room = 1024

// After the clock is set back, a time alone can't tell a new report from an old one. One that's no
// further ahead than this is taken to be new.
const max_skew = 1s

pub fn Reports.new() -> Reports { Reports {} }

// Returns the times that should count, oldest first.
pub fn Reports.hear(edit self, times: [Moment], now: Moment) -> List<Moment> {
  claim every time in result { times.has(time) }
  claim every time in times { result.has(time) == (old self).is_news(time, now) }
  claim every time: Moment {
    @early.has(time) == ((old @early).has(time) or (time > now and times.has(time)))
  }

  claim @latest == old @latest or (@latest is some(latest) and latest <= now)

  news = times.filter(time => @is_news(time, now)).sorted()
  for at, time in times {
    invariant every other: Moment {
      @early.has(other) == ((old @early).has(other) or (other > now and times[..at].has(other)))
    }

    if time > now { @early.add(time) } else { @latest = max(@latest else time, time) }
  }

  news
}

fn Reports.is_news(self, time: Moment, now: Moment) -> Bool {
  predates_set_back = @latest is some(latest) and now + max_skew < time <= latest
  not (@early.has(time) or predates_set_back)
}

// Frees the memory of early reports whose time is long past. Those from a clock that's far ahead
// stay until then. It waits for the set to double, so that each report takes little work.
pub fn Reports.forget_older_than(edit self, age: Duration, now: Moment) {
  if @early.size < @room { return }
  @early.retain(time => now - time <= age)
  @room = max(2 * @early.size, least_room)
}
