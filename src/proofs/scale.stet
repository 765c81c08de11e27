// Why scaled parts still add back. Each keeps its share of the scaled total, and the shares come
// to one.
part of scale

spec fn quantity_of(shown: Amount) -> Ratio {
  if shown is :measured(measure) { metric.quantity(measure) } else { Ratio { top: 0, bottom: 1 } }
}

// `rows` has what `amounts_of` gives for each portion of a measured ingredient. Their parts add
// back to the total that any of them shows, whichever units they're in.
pub proof fn parts_add_back(dish: Recipe, ingredient: Size, factor: Fraction, rows: [Amounts]) {
  require ingredient < dish.ingredients.size and dish.ingredients[ingredient].amount is :measured(_)
  require rows.size == taken_from(dish.steps, :ingredient(ingredient)).size
  require every at, input in taken_from(dish.steps, :ingredient(ingredient)) {
    if input is :portion(portion) {
      rows[at].are_scaled(dish.ingredients[ingredient].amount, portion, factor.value())
    }
  }

  claim every row in rows {
    ratio.total(rows.map(each => quantity_of(each.part))).equals(quantity_of(row.total))
  }

  taken = taken_from(dish.steps, :ingredient(ingredient))
  stated = dish.ingredients[ingredient].amount
  all = quantity_of(stated).times(factor.value())
  parts = rows.map(row => quantity_of(row.part))
  shares = taken.map(input => input.share())
  prove recipe.adds_back(taken, stated)
  prove every at in 0..rows.size {
    shares[at].bottom > 0 and parts[at].equals(all.times(shares[at]))
  } by {
    if taken[at] is :portion(portion) {
      keeps_its_share(stated, portion, factor.value(), rows[at].part)
    }
  }

  ratio.total_of_parts(parts, shares, all)
}

proof fn keeps_its_share(stated: Amount, portion: Portion, factor: Ratio, shown: Amount) {
  require stated is :measured(_) and portion.amount.is_multiple_of(stated, portion.share.value())
  require is_scaled(shown, portion.amount, factor)
  claim quantity_of(shown).equals(quantity_of(stated).times(factor).times(portion.share.value()))

  (all, share, part) = (quantity_of(stated), portion.share.value(), quantity_of(portion.amount))
  ratio.in_any_unit(all, share, part, factor)
}
