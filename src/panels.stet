// Splits a recipe into panels, and orders each panel's rows so that what's combined is adjacent.
part proofs/panels

import ./recipe { Input, Step, is_in_order }

// A step's cell, which lies beside the rows `first_row..end_row`.
pub data Span { step: Size, first_row: Size, end_row: Size }

// The table that ends in `step`. A row is a portion of an ingredient, or a draw on another panel.
// Each span comes after those of the steps that go into it.
pub data Panel { step: Size, rows: List<Input>, spans: List<Span> }

// What a cell is about.
pub type Subject = row(Input) | step(Size)

// A panel has a cell for each row, and then one for each span.
pub spec fn Panel.subject(self, cell: Int) -> Subject? {
  if cell < @rows.size {
    :row(try @rows.get(cell))
  } else {
    :step((try @spans.get(cell - @rows.size)).step)
  }
}

// The number of places where a step's result is used.
pub spec fn places(steps: [Step], made: Int) -> Int {
  steps.sum(step => step.inputs.count(input => input is :draw(draw) and draw.step == made))
}

// All that has gone into a step by way of its first `count` inputs. A preparation that's used only
// here counts as its ingredients, and a shared one counts as itself.
pub spec fn gone_in(steps: [Step], step: Int, count: Int) -> [Input] {
  decreases (step, count)

  if not (0 <= step < steps.size and 0 < count <= steps[step].inputs.size) { return [] }
  input = steps[step].inputs[count - 1]
  before = gone_in(steps, step, count - 1)
  if input is :draw(draw) and draw.step < step and places(steps, draw.step) == 1 {
    before + gone_in(steps, draw.step, steps[draw.step].inputs.size)
  } else {
    before + [input]
  }
}

// An input has a row, unless it's a preparation that's used only there.
pub spec fn has_row(steps: [Step], input: Input) -> Bool {
  not (input is :draw(draw) and places(steps, draw.step) == 1)
}

// The number of cells that there should be for `subject`. Two steps may take equal portions.
pub spec fn cells_due(steps: [Step], subject: Subject) -> Int {
  match subject {
    :step(step) if step < steps.size => 1
    :row(row) if has_row(steps, row) =>
      steps.flat_map(step => step.inputs).count(input => input == row)
    else => 0
  }
}

pub spec fn cells_for(rows: [Input], spans: [Span], subject: Subject) -> Int {
  rows.count(row => subject == :row(row)) + spans.count(span => subject == :step(span.step))
}

pub spec fn is_exact(steps: [Step], rows: [Input], span: Span) -> Bool {
  span.step < steps.size
    and span.first_row <= span.end_row <= rows.size
    and rows[span.first_row..span.end_row]
      == gone_in(steps, span.step, steps[span.step].inputs.size)
}

spec fn ends_in(spans: [Span], step: Int, first_row: Int, end_row: Int) -> Bool {
  spans.last() is some(last)
    and last.step == step
    and last.first_row == first_row
    and last.end_row == end_row
}

// Says that each span has some rows, and that an earlier one is either inside it or clear of it.
pub spec fn are_nested(spans: [Span], row_count: Int) -> Bool {
  every at, span in spans {
    span.first_row < span.end_row <= row_count and every earlier in 0..at {
      spans[earlier].end_row <= span.first_row
        or span.end_row <= spans[earlier].first_row
        or (span.first_row <= spans[earlier].first_row and spans[earlier].end_row <= span.end_row)
    }
  }
}

spec fn are_added_below(spans: [Span], before: [Span], row: Int) -> Bool {
  before.is_prefix_of(spans) and every at in before.size..spans.size { spans[at].first_row >= row }
}

spec fn is_counted(steps: [Step], counts: [Int]) -> Bool {
  counts.size == steps.size and every made in 0..steps.size { counts[made] == places(steps, made) }
}

// Returns the panels in the order in which they're finished, so the dish itself is last.
pub fn arrange(steps: [Step]) -> List<Panel> {
  proved require is_in_order(steps)

  // A step's cell spans exactly what has gone into it.
  claim if succeeds {
    every panel in result {
      every span in panel.spans { is_exact(steps, panel.rows, span) }
    }
  }

  claim if succeeds {
    every panel in result { are_nested(panel.spans, panel.rows.size) }
  }

  // A preparation that's used in two places has its own panel, whose last cell makes it.
  claim if succeeds {
    every panel in result { ends_in(panel.spans, panel.step, 0, panel.rows.size) }
  }

  claim if succeeds {
    every made in 0..steps.size {
      if places(steps, made) >= 2 { result.any(panel => panel.step == made) }
    }
  }

  // Nobody is told to make or weigh something twice, and nothing is left off the card.
  claim if succeeds {
    every subject: Subject {
      result.sum(panel => cells_for(panel.rows, panel.spans, subject)) == cells_due(steps, subject)
    }
  }

  counts = count_places(steps)
  var panels = List<Panel>()
  for step in 0..steps.size {
    invariant every subject: Subject {
      panels.sum(panel => cells_for(panel.rows, panel.spans, subject))
        == times_in_panels(steps, step, subject)
    }

    if counts[step] == 1 { continue }
    var rows = List<Input>(), spans = List<Span>()
    place(steps, counts, step, edit rows, edit spans)
    panels.push(Panel { step, rows, spans })
  }

  prove every subject: Subject {
    times_in_panels(steps, steps.size, subject) == cells_due(steps, subject)
  } by {
    panels_have_everything(steps, subject)
  }

  panels
}

fn count_places(steps: [Step]) -> List<Int> {
  claim is_counted(steps, result)

  var counts = List.filled(steps.size, 0)
  for step in steps {
    for input in step.inputs {
      if input is :draw(draw) { counts[draw.step] += 1 }
    }
  }

  counts
}

// Adds the rows and cells of `step` and of the steps that merge into it, in the chef's order.
fn place(steps: [Step], counts: [Int], step: Size, edit rows: List<Input>, edit spans: List<Span>) {
  max_depth 4_096  // This only keeps the stack from overflowing.
  require step < steps.size
  proved require is_in_order(steps) and is_counted(steps, counts) and are_nested(spans, rows.size)
  proved require every span in spans { is_exact(steps, rows, span) }
  claim if succeeds {
    rows == old rows + gone_in(steps, step, steps[step].inputs.size)
  }

  claim if succeeds {
    every span in spans { is_exact(steps, rows, span) }
  }

  claim if succeeds { ends_in(spans, step, (old rows).size, rows.size) }
  claim if succeeds {
    every subject: Subject {
      cells_for(rows, spans, subject)
        == cells_for(old rows, old spans, subject) + times_under(steps, step, subject)
    }
  }

  claim if succeeds { are_nested(spans, rows.size) }
  claim if succeeds { are_added_below(spans, old spans, (old rows).size) }

  first_row = rows.size
  for at, input in steps[step].inputs {
    // Rows are only added at the end, so a step's own are adjacent, and earlier spans still hold.
    invariant rows == old rows + gone_in(steps, step, at)
    invariant rows.size >= first_row + at
    invariant every subject: Subject {
      cells_for(rows, spans, subject)
        == cells_for(old rows, old spans, subject) + times_before(steps, step, at, subject)
    }

    if input is :draw(draw) and draw.step < step and counts[draw.step] == 1 {
      place(steps, counts, draw.step, edit rows, edit spans)
    } else {
      rows.push(input)
    }
  }

  spans.push(Span { step, first_row, end_row: rows.size })
}
