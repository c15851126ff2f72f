test "each cut multiplies the pile" {
  var route = Route([1, 4, 2])
  expect route.yields == [8, 8, 2, 1]
  expect route.feed(0, 10, :good) == 10
  expect route.feed(1, 1, :setup_waste) == 1
  expect route.feed(1, 10, :good) == 9
  expect route.feed(2, 30, :good) == 30
  expect route.piles.map(pile => pile.entered) == [10, 10, 36]
  expect route.piles.map(pile => pile.waiting) == [0, 0, 6]
  expect route.finished == 60
}

test "a reprint is finished only by its last pass, and can't skip one" {
  var route = Route([1, 2, 1])
  for pass in 0..3 {
    _ = route.feed(pass, if pass < 2 { 50 } else { 100 }, :good)
  }

  _ = route.feed(0, 5, :good)
  expect route.feed(2, 10, :good) == 0
  _ = route.feed(1, 5, :good)
  expect route.finished == 100
  _ = route.feed(2, 10, :good)
  expect route.finished == 110
}
