test "--makes divides by the number in 'makes:', whatever its unit" {
  (makes, wanted, factor) = each(
    ("24 portions", 60, Fraction(5, 2)),
    ("24", 10, Fraction(5, 12)),
    ("24/2", 5, Fraction(5, 12)),
    ("1.5 l", 6, Fraction(4, 1)),
    ("2½ fl oz", 5, Fraction(2, 1)),
  )
  heading = Heading { title: "Test", makes, notes: [] }
  expect Request.makes(Fraction(wanted, 1)).factor(heading) == factor
}
