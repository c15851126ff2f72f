// Of 100 sheets that are cut in four, the folder finishes 300 and spoils 75, so 25 are waiting.
fn partly_folded() -> Route {
  var route = Route([1, 4, 1])
  _ = route.feed(0, 100, :good)
  _ = route.feed(1, 100, :good)
  _ = route.feed(2, 300, :good)
  _ = route.feed(2, 75, :run_waste)
  route
}

test "waiting pieces aren't reprinted, and a part of a sheet takes a whole one" {
  route = partly_folded()
  expect on_the_way(route) == 25
  expect [300, 325, 326, 329, 330].map(needed => least(route, needed)) == [0, 0, 1, 1, 2]
}
