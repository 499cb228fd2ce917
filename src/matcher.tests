fn route_of(text: Str) -> Route {
  (start, some(end)) = text.cut(' ') else panic("expected a start and an end")
  Route { start, end }
}

fn find(exceptions: [Str], route: Str) -> Found {
  found = Matcher(exceptions.map(text => route_of(text))).find(route_of(route))
  Found { all: found.all.sorted(), narrowest: found.narrowest.sorted() }
}

test "an exception matches by both its start and its end" {
  expect find(["a q", "a* r", "b* q", "a *", "* *", "q a"], "a q").all == [0, 3, 4]
  expect find(["a q", "a* r"], "b q") == Found { all: [], narrowest: [] }
}

test "an exception is dropped for a narrower one, but only where that one matches" {
  exceptions: [Str] = ["alu/* *", "alu/div* q", "* *", "alu/div1 q"]
  expect find(exceptions, "alu/div0 q") == Found { all: [0, 1, 2], narrowest: [1] }
  expect find(exceptions, "alu/div0 r") == Found { all: [0, 2], narrowest: [0] }
  expect find(exceptions, "alu/div1 q") == Found { all: [0, 1, 2, 3], narrowest: [3] }
}

test "both are left if neither is within the other, or each is" {
  expect find(["a *", "* q"], "a q").narrowest == [0, 1]
  expect find(["a* q", "a** q"], "ab q").narrowest == [0, 1]
}

test "a path whose name has a star is matched once by the pattern that's spelled like it" {
  expect find(["a* q", "a** q", "* q", "ab q"], "a* q")
    == Found { all: [0, 1, 2], narrowest: [0, 1] }
}
