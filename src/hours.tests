fn minutes_for(fractions: [(Int, Int)]) -> i128 {
  var total = Total.new()
  for (numerator, denominator) in fractions { total.add(Hours { numerator, denominator }) }
  total.nearest_minute()
}

test "a total is rounded after adding, and a half goes up" {
  expect minutes_for([]) == 0
  expect minutes_for([(1, 180)]) == 0
  expect minutes_for([(1, 180), (1, 180)]) == 1
  expect minutes_for([(1, 120)]) == 1
  expect minutes_for([(5, 2), (3, 4)]) == 195
}

test "a half that's made of sevenths goes up, and the least below it goes down" {
  expect minutes_for([(1, 840), (6, 840)]) == 1
  expect minutes_for([(1, 7), (13, 7), (1, 120)]) == 121

  // The first two terms make an hour, less or more some 10^-36 of one.
  big = 1_000_000_000_000_000_000
  expect minutes_for([(1, big + 1), (big - 1, big), (1, 120)]) == 60
  expect minutes_for([(1, big - 1), (big - 1, big), (1, 120)]) == 61
}

test "the largest terms fit" {
  most = Int.max_value()
  expect minutes_for([(most, 1), (most, 1), (most - 1, most)]) == i128(most) * 120 + 60
}

// These all divide 2520, so that totals often land on a half minute.
table Share | of: Int {
  seventh   | 7
  ninth     | 9
  half      | 120
  sixth     | 360
  least     | 2520
}

test "a total can be read after each term" (terms: List<(u8, Share)>) {
  var total = Total.new(), exact = 0
  for (count, share) in terms {
    total.add(Hours { numerator: count, denominator: share.of })
    exact += Int(count) * (2520 / share.of)
    expect total.nearest_minute() == (exact + 21) / 42
  }
}

test "every half minute in a long run of sevenths goes up" {
  var total = Total.new()
  for count in 1..=200 {
    total.add(Hours { numerator: 1, denominator: 840 })
    expect total.nearest_minute() == (count + 7) / 14
  }
}
