// Why each step and each row is in the panels just once. Add up `times_under` for all of the steps.
// That counts a step which is used in one place twice, by itself and under its taker, so what's
// under the other steps is everything, once.
part of panels

// The number of cells for `subject` in the table that ends in `step`.
spec fn times_under(steps: [Step], step: Int, subject: Subject) -> Int {
  if not 0 <= step < steps.size { return 0 }
  Int(subject is :step(own) and own == step)
    + times_before(steps, step, steps[step].inputs.size, subject)
}

// The same, for the cells that go into `step` by way of its first `count` inputs.
spec fn times_before(steps: [Step], step: Int, count: Int, subject: Subject) -> Int {
  decreases (step, count)

  if not (0 <= step < steps.size and 0 < count <= steps[step].inputs.size) { return 0 }
  input = steps[step].inputs[count - 1]
  before = times_before(steps, step, count - 1, subject)
  if input is :draw(draw) and draw.step < step and places(steps, draw.step) == 1 {
    before
      + Int(subject == :step(draw.step))
      + times_before(steps, draw.step, steps[draw.step].inputs.size, subject)
  } else {
    before + Int(subject == :row(input))
  }
}

// What an input brings to its step's table, if only the steps before `end` are counted.
spec fn brought(steps: [Step], input: Input, end: Int, subject: Subject) -> Int {
  if input is :draw(draw) and places(steps, draw.step) == 1 {
    if draw.step < end { times_under(steps, draw.step, subject) } else { 0 }
  } else {
    Int(subject == :row(input))
  }
}

// The number of cells for `subject` in the panels that end before `end`.
spec fn times_in_panels(steps: [Step], end: Int, subject: Subject) -> Int {
  if end <= 0 { return 0 }
  times_in_panels(steps, end - 1, subject)
    + if places(steps, end - 1) == 1 { 0 } else { times_under(steps, end - 1, subject) }
}

spec fn times_under_all(steps: [Step], end: Int, subject: Subject) -> Int {
  if end <= 0 {
    0
  } else {
    times_under_all(steps, end - 1, subject) + times_under(steps, end - 1, subject)
  }
}

proof fn inputs_bring_the_cells(steps: [Step], step: Int, count: Int, subject: Subject) {
  require is_in_order(steps), 0 <= step < steps.size, 0 <= count <= steps[step].inputs.size
  claim times_before(steps, step, count, subject)
    == steps[step].inputs[..count].sum(input => brought(steps, input, steps.size, subject))

  if count > 0 { inputs_bring_the_cells(steps, step, count - 1, subject) }
}

proof fn add_up_by_taker(steps: [Step], end: Int, subject: Subject) {
  require is_in_order(steps), 0 <= end <= steps.size
  claim times_under_all(steps, end, subject)
    == Int(subject is :step(own) and own < end) + steps[..end]
      .flat_map(step => step.inputs)
      .sum(input => brought(steps, input, steps.size, subject))

  if end > 0 {
    add_up_by_taker(steps, end - 1, subject)
    inputs_bring_the_cells(steps, end - 1, steps[end - 1].inputs.size, subject)
  }
}

proof fn count_one_more_step(steps: [Step], inputs: [Input], made: Int, subject: Subject) {
  claim inputs.sum(input => brought(steps, input, made + 1, subject))
    == inputs.sum(input => brought(steps, input, made, subject))
      + if places(steps, made) == 1 {
        inputs.count(input => input is :draw(draw) and draw.step == made)
          * times_under(steps, made, subject)
      } else {
        0
      }

  if inputs.size > 0 {
    count_one_more_step(steps, inputs[..inputs.size - 1], made, subject)
  }
}

proof fn places_are_draws(steps: [Step], made: Int) {
  claim places(steps, made) == steps
    .flat_map(step => step.inputs)
    .count(input => input is :draw(draw) and draw.step == made)
}

proof fn add_up_by_source(steps: [Step], end: Int, subject: Subject) {
  require end >= 0
  claim steps.flat_map(step => step.inputs).sum(input => brought(steps, input, end, subject))
      + times_in_panels(steps, end, subject)
    == steps.flat_map(step => step.inputs).sum(input => brought(steps, input, 0, subject))
      + times_under_all(steps, end, subject)

  if end > 0 {
    add_up_by_source(steps, end - 1, subject)
    count_one_more_step(steps, steps.flat_map(step => step.inputs), end - 1, subject)
    places_are_draws(steps, end - 1)
  }
}

proof fn rows_bring_themselves(steps: [Step], inputs: [Input], subject: Subject) {
  claim inputs.sum(input => brought(steps, input, 0, subject))
    == if subject is :row(row) and has_row(steps, row) {
      inputs.count(input => input == row)
    } else {
      0
    }
}

proof fn panels_have_everything(steps: [Step], subject: Subject) {
  require is_in_order(steps)
  claim times_in_panels(steps, steps.size, subject) == cells_due(steps, subject)

  add_up_by_taker(steps, steps.size, subject)
  add_up_by_source(steps, steps.size, subject)
  rows_bring_themselves(steps, steps.flat_map(step => step.inputs), subject)
}
