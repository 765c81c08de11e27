recipe: Eggs Benedict
makes: 4 plates

ingredients:
  eggs: 8
  yolks: 4
  butter: 250 g
  lemon juice: 2 tbsp
  vinegar: 3 tbsp
  shallot: 1, minced
  muffins: 4, split
  ham: 8 slices
  spinach: 200 g
  chives: as needed

steps:
  clarified butter = butter: melt, skim, and pour off the milk solids
  reduction = shallot + 2/3 of vinegar: reduce by half, and strain
  sabayon = reduction + yolks: whisk over water to a ribbon
  hollandaise = sabayon + 3/4 of clarified butter + lemon juice: stream in the butter, and keep at 55 °C
  toast = muffins + 1/8 of clarified butter: brush and toast
  greens = spinach + rest of clarified butter: wilt
  poached = eggs + rest of vinegar: poach 3 min
  to serve = toast + greens + ham + poached + hollandaise + chives: stack in this order
