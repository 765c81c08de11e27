recipe: Fudge brownies
makes: 24 squares
note: Heat the oven to 175 °C. Line a half-sheet pan.

ingredients:
  flour: 1 1/2 cups
  sugar: 2 1/4 cups
  eggs: 6
  butter: 340 g, cubed
  dark chocolate: 450 g, chopped
  cocoa: 1/2 cup
  vanilla: 1 tbsp
  salt: 1 tsp

steps:
  melt = butter + 2/3 of dark chocolate: melt over water, and cool to 45 °C
  foam = eggs + sugar + vanilla: whisk 6 min, to a thick ribbon
  dry = flour + cocoa + salt: sift
  base = melt + foam: fold together
  batter = base + dry + rest of dark chocolate: fold until no flour shows
  brownies = batter: bake 28 min, and cool in the pan
