test "a sibling that stays ahead doesn't fill the memory" {
  var reports = Reports.new()
  for second in 0..20_000 {
    now = Moment.from_seconds(second)
    expect reports.hear([now + 1000s], now) == [now + 1000s]
    reports.forget_older_than(500s, now)
    expect reports.early.size <= 2 * 1501
    expect reports.early.has(max(now - 500s, Moment.from_seconds(1000)))
  }
}
