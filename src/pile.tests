test "waste is kept apart from good pieces, and only good ones are cut" {
  var pile = Pile(4)
  pile.receive(100)
  expect pile.feed(10, :setup_waste) == 10
  expect pile.feed(5, :run_waste) == 5
  expect pile.feed(60, :good) == 60
  expect (pile.setup_waste, pile.run_waste, pile.passed_on, pile.waiting) == (10, 5, 60, 25)
  expect pile.output() == 240
}

test "a pass can't feed more than it received" {
  var pile = Pile(1)
  pile.receive(7)
  expect pile.feed(10, :good) == 7
  expect pile.feed(1, :good) == 0
}
