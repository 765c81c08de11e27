// Why a step gets the amount that it asked for, though ingredients are divided by shares.
part of portioning

// `asked` is the share of `all` that comes to `wanted`. `granted` is that share in any terms, and
// `number` is how many of the listed unit it makes.
proof fn a_share_gives_the_amount(
  all: Measure,
  wanted: Measure,
  asked: Ratio,
  granted: Ratio,
  number: Ratio,
) {
  require metric.quantity(wanted).equals(metric.quantity(all).times(asked))
  require granted.equals(asked), number.equals(all.number.value().times(granted))
  claim number.times(metric.size_of(all.unit)).equals(metric.quantity(wanted))

  size = metric.size_of(all.unit)
  ratio.same_share_of(
    metric.quantity(all),
    asked,
    metric.quantity(wanted),
    granted,
    number.times(size),
  )
}
