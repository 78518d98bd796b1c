// Runs the package beside the plain model, on generated plans and histories.
import idleladder { Ladder, NotQuietOrDark, Plan, UnknownNotice }
import ./generators { Action, Few, Setup, Step, input_of, most_stages, no_blocks, plan_of }
import ./kiosk { Nudge, at }
import ./model { Model }

// Expects a local ending to be refused until each warning and prompt is local, and makes them so.
fn mend_locals(edit plan: Plan<Int>) {
  if not plan.stages.any(stage => stage.kind is :ending and stage.is_local) { return }
  for i in 0..plan.stages.size {
    if plan.stages[i].kind is :warning | :prompt and not plan.stages[i].is_local {
      expect plan.check() fails :warning_not_local(refused) and refused == i
      plan.stages[i].is_local = true
    }
  }
}

fn compare(setup: Setup, steps: [Step]) {
  unit = setup.unit.size
  var plan = plan_of(setup)
  mend_locals(edit plan)
  started = setup.age.map(((age, nudge)) => nudge * 1us - age * unit)
  active = setup.idle.map(((age, nudge)) => nudge * 1us - age * unit)
  var ladder =
    Ladder<Int>.new(plan, at(0s), started.map(time => at(time)), active.map(time => at(time)))
  var model = Model.new(plan), clock = 0s, delay = 0s
  model.begin(started, active)
  expect ladder.status() == model.status()

  for step in steps {
    match step.action {
      :long_gap(size) => delay += (size * 6 + step.pause) * unit
      :set_clock_back(size) => delay = -size * 3 * unit
      :wait_for_next_stage(nudge) => delay = (model.next()?.remaining else 0s) + nudge * 1us
      else => {
        clock += delay
        delay = step.pause * unit
        compare_call(edit ladder, edit model, step.action, clock, unit)
      }
    }
  }
}

fn compare_call(
  edit ladder: Ladder<Int>,
  edit model: Model,
  action: Action,
  clock: Duration,
  unit: Duration,
) {
  now = at(clock)
  if action is :dismiss(index) and index >= model.plan.notices.size {
    expect ladder.dismiss(most_stages + index, now) fails UnknownNotice {}
    expect ladder.status() == model.status()
    return
  }

  if action is :ask_for(name) and model.plan.stages.get(name)?.kind is not some(:quiet | :dark) {
    expect ladder.ask_for(name, now) fails NotQuietOrDark {}
    expect ladder.status() == model.status()
    return
  }

  was_over = model.is_over(model.now)
  is_closed = model.read_clock(clock)
  status = match action {
    :siblings(first, second, nudge) => {
      reports = [clock + (1 - first) * unit + nudge * 1us, clock + (3 - second * 3) * unit]
      for report in reports.sorted() { model.hear(report, was_over) }
      ladder.sibling_activity(reports.map(report => at(report)), now)
    }
    :add_hold(name, blocks) => {
      model.hold(name, blocks)
      names = model.plan.stages.map(stage => stage.name)
      ladder.add_hold(name.name, names.filter(stage => blocks[stage]), now)
    }
    :remove_hold(name) => {
      model.hold(name, no_blocks)
      ladder.remove_hold(name.name, now)
    }
    :dismiss(index) => {
      model.dismiss(most_stages + index)
      ladder.dismiss(most_stages + index, now)
    }
    :ask_for(name) => {
      model.ask_for(name)
      ladder.ask_for(name, now)
    }
    :new_session => {
      model.begin()
      ladder.new_session(now)
    }
    else => if input_of(action) is some(input) {
      outcome = ladder.input(input, now)
      expect outcome.should_deliver == model.delivers(input, is_closed)
      expect outcome.counted_as == model.count(input)
      outcome.status
    } else {
      ladder.tick(now)
    }
  }

  expect status == model.status()
  expect status == ladder.status()
}

test "it agrees with the model" (setup: Setup, steps: List<Step>) { compare(setup, steps) }

// Generated lists are short, and earning a longer wait takes many steps.
test "it agrees with the model over a long history" (setup: Setup, steps: [Step; 120]) {
  compare(setup, steps)
}

// Most setups have no limit, and so no notices.
test "it agrees with the model on plans that have notices" (setup: Setup, steps: [Step; 60]) {
  notice_count = max(setup.notice_count, 1)
  unused = min(setup.unused, most_stages - 2)
  compare(Setup { ..setup, has_ending: true, has_limit: true, notice_count, unused }, steps)
}

// Few setups have a warning after a prompt, and few histories wake it.
test "it agrees with the model on a warning after a prompt" (
  setup: Setup,
  prompt: Few,
  rounds: [(Few, Nudge, Step); 40],
) {
  var drafts = setup.drafts, steps = List<Step>()
  drafts[prompt].look = :prompt
  drafts[prompt + 1].look = :warning
  for (changes, nudge, step) in rounds {
    for _ in 0..changes {
      steps.push(Step { action: :wait_for_next_stage(nudge), pause: 0 })
      steps.push(Step { action: :tick, pause: 0 })
    }

    steps.extend([Step { action: :press(:a), pause: step.pause }, step])
  }

  compare(Setup { ..setup, drafts, unused: 0 }, steps)
}
