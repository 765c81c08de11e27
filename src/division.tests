type Twelfths = Int where 1 <= it <= 13

test "a third, a quarter and the rest" {
  division = divide([Fraction(1, 3), none, Fraction(1, 4)])
  expect division.whole == 12 and division.parts == [4, 5, 3]
  expect division.share(2) == Fraction(1, 4)
}

test "shares that nearly add up are refused" {
  expect divide([Fraction(33, 100), Fraction(2, 3)]) fails :left_over(Fraction {
    top: 1,
    bottom: 300,
  })

  expect divide([Fraction(34, 100), Fraction(2, 3)]) fails :too_much
  expect divide([]) fails :left_over(Fraction { top: 1, bottom: 1 })
  expect divide([none, none]) fails :two_rests
  expect divide([Fraction(1, 4_000_000_007), Fraction(1, 4_000_000_009), none]) fails :too_fine
}

test "accepts just the shares that add up" (shares: List<Twelfths>, has_rest: Bool) {
  var asked: List<Fraction?> = shares.map(count => some(Fraction(count, 12)))
  if has_rest { asked.push(none) }
  total = shares.sum(count => count)
  if total > 12 {
    expect divide(asked) fails :too_much
  } else if total == 12 and has_rest {
    expect divide(asked) fails :no_rest
  } else if total < 12 and not has_rest {
    expect divide(asked) fails :left_over(_)
  } else if has_rest {
    expect divide(asked).share(shares.size) == Fraction(12 - total, 12)
  } else {
    expect divide(asked).share(0) == Fraction(shares[0], 12)
  }
}
