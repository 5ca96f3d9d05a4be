fn two_birds(reserve: Reserve, margin: Margin) -> Ledger {
  var ledger = Ledger.new([1, 5])
  ledger.add_bird(reserve, margin)
  ledger.add_bird(reserve, margin)
  ledger
}

test "when two birds go for the last seed, only the first gets it" {
  var ledger = two_birds(3, 5)
  expect ledger.eat(1, 0)
  expect not ledger.eat(0, 0)
  expect ledger.patches == [0, 5] and ledger.birds.map(bird => bird.reserve) == [3, 4]
}

test "when two birds go for one perch, only the first gets it" {
  var ledger = two_birds(12, 5)
  expect ledger.volunteer(0, 7)
  expect not ledger.volunteer(1, 7)
  expect ledger.volunteer(1, 8)
}

test "a cautious bird waits for its own margin, even with a crop that others call full" {
  var ledger = two_birds(11, 12)
  expect not ledger.volunteer(0, 7)
  expect ledger.eat(0, 1)
  expect ledger.volunteer(0, 7)
}

test "a bird that's called needs only its margin, and a free perch" {
  var ledger = two_birds(4, 5)
  expect not ledger.volunteer(0, 7, is_called: true)
  expect ledger.eat(0, 1) and ledger.eat(1, 1)
  expect not ledger.volunteer(0, 7)
  expect ledger.volunteer(0, 7, is_called: true)
  expect not ledger.volunteer(1, 7, is_called: true)
}

test "a sentry fasts down to its margin, and then comes down and eats" {
  var ledger = two_birds(11, 5)
  expect ledger.volunteer(0, 7)
  for _ in 0..6 {
    ledger.digest(0)
    expect not ledger.eat(0, 1)
  }

  ledger.digest(0)
  expect not ledger.is_taken(7)
  expect ledger.eat(0, 1)
}
