import ../tests/helpers { at }

fn three_prizes() -> Stock {
  var stock = Stock.new()
  _ = stock.add("bike", at(0, 12))
  _ = stock.add("mug", at(0, 10))
  _ = stock.add("hat", at(0, 10))
  stock
}

test "a prize is due from its exact moment, and ties go by number" {
  var stock = three_prizes()
  expect stock.award("a", at(0, 10) - 1us) is none
  expect stock.award("b", at(0, 10))?.prize.name == "mug"
  expect stock.award("c", at(0, 13))?.prize.name == "hat"
  expect stock.award("d", at(0, 13))?.prize.name == "bike"
  expect stock.award("e", at(0, 13)) is none
}

test "a prize that's moved or taken back waits for its new moment" {
  var stock = three_prizes()
  expect stock.move_next(at(0, 15)).prize.name == "mug"
  expect stock.award("a", at(0, 11))?.prize.name == "hat"
  expect stock.take_back("a", at(0, 14)).name == "hat"
  expect stock.award("b", at(0, 11)) is none
  for name in ["bike", "hat", "mug"] { expect stock.expire_next()?.name == name }
  expect stock.expire_next() is none
}

test "a prize that's taken back with no moment expires" {
  var stock = three_prizes()
  _ = stock.award("a", at(0, 11))
  prize = stock.take_back("a", none)
  expect stock.expired.unordered() == [prize] and stock.awarded.is_empty()
}

test "expired prizes are given out by number, whichever expired first" {
  var stock = three_prizes()
  while stock.expire_next() is not none {}
  for name in ["bike", "mug", "hat"] { expect stock.award_expired("wants {name}").name == name }
  expect stock.expired.is_empty() and stock.awarded.size == 3
}
