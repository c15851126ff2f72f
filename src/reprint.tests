import ./pile { Outcome }

// Of 100 sheets that are cut in four, the folder finishes 300 and spoils 75, so 25 are waiting.
fn partly_folded() -> Route {
  var route = Route([1, 4, 1])
  _ = route.feed(0, 100, :good)
  _ = route.feed(1, 100, :good)
  _ = route.feed(2, 300, :good)
  _ = route.feed(2, 75, :run_waste)
  route
}

test "waiting pieces aren't reprinted, and a part of a sheet takes a whole one" {
  route = partly_folded()
  expect on_the_way(route) == 25
  expect [300, 325, 326, 329, 330].map(needed => least(route, needed)) == [0, 0, 1, 1, 2]
}

test "the allowance is worked back from the last pass" {
  // The folder needs 125 + 10 to finish 100, and has 25. Those 110 are 28 sheets, plus 2 and 40.
  expect with_waste(partly_folded(), 400, [40, 2, 10]) == 70
}

test "a pass that has spoiled all that it ran gives no estimate" {
  var route = Route([1])
  expect with_waste(route, 10, [0]) == 10
  _ = route.feed(0, 5, :run_waste)
  expect with_waste(route, 10, [0]) is none
}

type PassNumber = Int where 0 <= it <= 2

test "allowing for waste never asks for less, and asks for no more if there was none" (
  feeds: List<(PassNumber, u8, Outcome)>,
  needed: u16,
  setup: u8,
) {
  var route = Route([2, 3, 1])
  for (pass, count, outcome) in feeds { _ = route.feed(pass, count, outcome) }
  sheets = with_waste(route, needed, [setup, setup, setup]) else {
    expect route.piles.any(pile => pile.run_waste > 0 and pile.passed_on == 0)
    return
  }

  expect sheets >= least(route, needed)
  if setup == 0 and route.piles.all(pile => pile.run_waste == 0) {
    expect sheets == least(route, needed)
  }
}
