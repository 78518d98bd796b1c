// What a sibling's activity does to the stages. reports.stet decides which reports are new.

part of idleladder

fn Ladder.count_sibling(edit self, ago: Duration) {
  require ago >= 0s

  spec is_late = (old self).idle_left() is some(left) and left + ago <= 0s
  claim @rungs.size == (old @rungs).size and every i, was in old @rungs {
    is_ignored = is_late or was.stage.is_local or was_asked_for_within(was, ago)
    @rungs[i].left == if is_ignored { was.left } else { max(was.left, was.wait - ago) }
      and @rungs[i].was_asked_for == (was.was_asked_for and is_ignored)
      and @rungs[i].wait == was.wait
      and @rungs[i].quick_wakes == was.quick_wakes
      and identical(@rungs[i].holds, was.holds)
  }

  came_too_late = @idle_left() is some(left) and left + ago <= 0s
  if came_too_late { return }
  for edit rung in @rungs { rung.note_sibling(ago) }
}
