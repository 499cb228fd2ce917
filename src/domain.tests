test "a clock adds up its endpoints" {
  var domain = Domain()
  domain.add("a", :setup, -10)
  domain.add("b", :setup, -25)
  domain.add("a", :hold, -20)
  domain.add("c", :hold, 99)
  expect ["a", "b", "c"].map(name => domain.endpoint(name).both.total) == [-30, -25, 0]
  expect domain.endpoint("a").both.worst == -20
  expect domain.totals.both.total == -55 and domain.totals.both.worst == -25
  expect domain.endpoint("unnamed").both.checks == 0
}
