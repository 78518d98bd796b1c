// The plans and histories that are generated for comparison.tests.
import idleladder { Input, Jitter, Kind, Notice, Patience, Plan, Point, Roles, Stage }
import ./kiosk { Nudge }

// The numbers are tiny, so that ties and near misses are common.
pub type Few = Int where 0 <= it <= 3
pub type Either = a | b
pub type Look = quiet | dark | warning | prompt

// What a setup's numbers count in.
pub table Unit | size: Duration {
  second       | 1s
  uneven       | 333_333us
  tiny         | 1us
  huge         | 25h
}

pub data Draft { look: Look, gap: Few, growth: Few, is_local: Bool }
pub data NoticeDraft { gap: Few, nudge: Nudge, stays: Bool }

pub data Setup {
  unit: Unit,
  drafts: [Draft; most_stages],
  // How many of the drafts are left out of the plan.
  unused: StageCount,
  has_ending: Bool,
  has_limit: Bool,
  limit: Few,
  notices: [NoticeDraft; 3],
  // How many of those are in the plan, if they fit within its limit.
  notice_count: Few,
  // How long ago the session began, if this window joins one.
  age: (Age, Nudge)?,
  // How long ago it was last active, if the window is told.
  idle: (Age, Nudge)?,
  roles: Roles,
  radius: Few,
  settle: Few,
  within: Few,
  wakes: Few,
  wake_guard: Few,
}

pub type StageCount = Int where 0 <= it <= most_stages
pub type Age = Int where -2 <= it <= 15

pub type Action =
  | tick
  // These three only move the clock, so that any kind of call can be the first to notice.
  | long_gap(Few)
  | set_clock_back(Few)
  | wait_for_next_stage(Nudge)
  | press(Either)
  | repeat(Either)
  | release(Either)
  | move(Few, Few)
  | scroll
  | hint
  | confirm
  | siblings(Few, Few, Nudge)
  | add_hold(Either, Blocks)
  | remove_hold(Either)
  | dismiss(Few)
  | ask_for(StageCount)
  | new_session

pub type Blocks = [Bool; most_stages]

pub data Step { action: Action, pause: Few }

// Stages are named from 0 up, and this is the name for being in none of them. Notices are named
// from `most_stages` up.
pub const awake = -1
pub const most_stages = 6
pub const no_blocks: Blocks = [false; most_stages]

pub fn plan_of(setup: Setup) -> Plan<Int> {
  unit = setup.unit.size
  count = most_stages - setup.unused
  var stages = List<Stage<Int>>(), after = 0s, growth = 0s
  for name, draft in setup.drafts[..count] {
    after += (draft.gap + 1) * unit
    growth += draft.growth * 2 * unit
    kind = if setup.has_ending and name == count - 1 {
      Kind.ending
    } else {
      Kind.from_name(draft.look.name) else panic("each look is a kind")
    }

    up_to: Duration? = if growth > 0s { after + growth } else { none }
    stages.push(Stage { name, kind, after, up_to, is_local: draft.is_local })
  }

  has_limit = count > 0 and setup.has_ending and setup.has_limit
  limit: Duration? = if has_limit { (setup.limit + 1) * 7 * unit } else { none }
  Plan {
    awake,
    stages,
    limit,
    notices: if limit is some(time) { notices_of(setup, time) } else { [] },
    roles: setup.roles,
    jitter: Jitter { radius: u32(setup.radius), settle: (setup.settle + 1) * unit },
    patience: Patience { within: setup.within * unit, wakes: u32(setup.wakes + 1) },
    wake_guard: setup.wake_guard * unit,
  }
}

fn notices_of(setup: Setup, limit: Duration) -> List<Notice<Int>> {
  var notices = List<Notice<Int>>(), before = limit
  for i, draft in setup.notices[..setup.notice_count] {
    before -= max((draft.gap * 2 + 1) * setup.unit.size + draft.nudge * 1us, 1us)
    if before > 0s {
      notices.push(Notice { name: most_stages + i, before, stays: draft.stays })
    }
  }

  notices
}

pub fn input_of(action: Action) -> Input? {
  match action {
    :press(button) => :press(button.name)
    :repeat(button) => :repeat(button.name)
    :release(button) => :release(button.name)
    :move(x, y) => :move(Point { x, y })
    :scroll => :scroll
    :hint => :hint
    :confirm => :confirm
    else => none
  }
}
