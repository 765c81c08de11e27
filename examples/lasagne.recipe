recipe: Lasagne al forno
makes: 12 portions
note: Heat the oven to 190 °C. Allergens: gluten, milk, egg, celery.

ingredients:
  beef mince: 1.2 kg
  pancetta: 150 g, diced
  onions: 2, diced
  carrots: 2, diced
  celery: 3 stalks, diced
  red wine: 300 ml
  passata: 1.4 L
  milk: 1.5 L
  butter: 150 g
  flour: 120 g
  nutmeg: a pinch
  parmesan: 1 1/2 cups, grated
  pasta: 18 sheets
  salt: to taste

steps:
  soffritto = 30 g butter + onions + carrots + celery: sweat 10 min, no color
  meat = pancetta + beef mince: brown hard, in batches
  base = soffritto + meat + red wine: reduce until nearly dry
  ragù = base + passata + 1/5 of milk + salt: simmer 2 h, lid ajar
    hold back 1/8 for the pass
  roux = rest of butter + flour: cook 2 min
  béchamel = roux + rest of milk + nutmeg + salt: whisk in, and simmer until it coats a spoon
    hold back 1/4 for the top
  blanched = pasta: blanch 1 min
  layers = ragù + blanched + béchamel + 2/3 of parmesan: build 5 layers
  lasagne = layers + held béchamel + rest of parmesan: top, bake 40 min, and rest 20 min
