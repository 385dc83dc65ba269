test "the numbers match those worked out with Python's hmac" {
  var dice = Dice.new("0123456789abcdef")
  for expected in [126159223680, 698749191063, 961408348995] {
    expect dice.below(1_000_000_000_000) == expected
  }
}

test "dice for another purpose give other numbers, which also match Python's" {
  var dice = Dice.new("0123456789abcdef", purpose: "second chance")
  for expected in [322117933506, 237781642894] { expect dice.below(1_000_000_000_000) == expected }
}

test "each order of a shuffle is about as likely" {
  var dice = Dice.new("0123456789abcdef"), seen = Map<List<Int>, Int>()
  for _ in 0..6000 {
    var items: List<Int> = [1, 2, 3]
    dice.shuffle(edit items)
    seen.increment(items)
  }

  expect seen.size == 6 and seen.all((_, times) => 900 < times < 1100)
}
