// Makes grids of every shape, for the tests of several modules.
import random
import ./grid { Grid }
import ./panels { Span }

// Merges runs of neighbors at random, in `step_count` steps, the last of which takes all.
pub fn random_grid(edit rng: random.Rng, row_count: Size, step_count: Size) -> Grid {
  var bounds = List.filled_by(row_count + 1, row => row), spans = List<Span>()
  for step in 1..step_count {
    first = rng.below(bounds.size - 1)
    last = min(first + 1 + rng.below(3), bounds.size - 1)
    spans.push(Span { step: step - 1, first_row: bounds[first], end_row: bounds[last] })
    bounds.remove_range(first + 1, last)
  }

  spans.push(Span { step: step_count - 1, first_row: 0, end_row: row_count })
  Grid(row_count, spans)
}
