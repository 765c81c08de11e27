// These tests read the rules back from the finished image, by where its boxes and its text are.
import random
import ./adjustment { Adjustment }
import ./card { Area, lay_out }
import ./fraction { Fraction }
import ./random_recipes { Factor, Model, Use, mixed_number, random_recipe, signs }
import ./read_back { Drawn, boxes_in, number }
import ./resolve
import ./samples { recipe_text }

type StepCount = Int where 1 <= it <= 9
type Small = Int where 1 <= it <= 12

fn image_of(model: Model, width: Int, factor: Factor = Factor {}, rounds: Bool = false) -> Text {
  dish = resolve.read_recipe(model.text)
  adjustment = Adjustment { factor: Fraction(factor.top, factor.bottom), rounds }
  draw(lay_out(dish, width, adjustment: adjustment))
}

fn step_box(boxes: [Drawn], step: Int) -> Drawn {
  [only] = boxes.filter(box => box.words[0] == "{step + 1}.")
    else panic("step {step} isn't there just once")
  only
}

// Returns the amount and the words of each row that lies beside `area`. A row begins as far left as
// the title does.
fn rows_beside(boxes: [Drawn], area: Area) -> List<(Text, Text)> {
  boxes
    .filter(box => box.area.x == boxes[0].area.x)
    .filter(box => box.area.y < area.y + area.height and area.y < box.area.y + box.area.height)
    .map(box => (box.amount, box.words.join(" ")))
    .sorted()
}

// Shared steps are lettered in the order in which they're finished.
fn label_of(model: Model, step: Int) -> Text {
  earlier = List.filled_by(step, at => at).count(at => model.is_shared(at))
  "[{"ABCDEFGH"[earlier..earlier + 1]}] s{step}"
}

fn draw_row(model: Model, use: Use) -> (Text, Text) {
  words = label_of(model, use.source) + if use.is_held { " held back" } else { "" }
  ("{mixed_number(use.weight, use.of)} batch", words)
}

test "the random recipes have every kind of amount, and every way to take one" {
  models = List.filled_by(100, seed => random_recipe(u32(seed), 6))
  phrase = each(
    "0 l\n",
    "0 l i",
    "000 g i",
    "000 of i",
    "cups i",
    "½",
    ": 2-3 cloves",
    ": to taste",
    ": \n",
    "rest of i",
    "rest of s",
    "held s",
    ", 200 g",
  )
  expect models.any(model => model.text.contains(phrase))

  mixed = List.filled_by(100, seed => random_recipe(u32(seed), 6, mixes_units: true))
  expect mixed.any(model => model.asked_in_other_units.size > 0)

  // Some part is set aside.
  expect models.any(model => model.held_back.size > model.draws.count(use => use.is_held))
}

fn expect_steps_beside_their_rows(model: Model, factor: Factor, rounds: Bool = false) {
  boxes = boxes_in(image_of(model, 800, factor, rounds))
  for step in 0..model.actions.size {
    portions = model.portions.filter(use => model.merges_into(use.step, step))
    draws =
      model.draws.filter(use => model.is_shared(use.source) and model.merges_into(use.step, step))
    expected = portions.map(use => model.portion_row(use, factor, rounds))
      + draws.map(use => draw_row(model, use))
    box = step_box(boxes, step)
    expect rows_beside(boxes, box.area) == expected.sorted()
    held = model.held_back.get(step)
      .map(share => " hold back {mixed_number(share.0, share.1)} for later")
    expect box.words[1..].join(" ") == model.actions[step] + (held else "")
  }
}

test "each step is drawn once, beside exactly what has gone into it" (seed: u32, steps: StepCount) {
  expect_steps_beside_their_rows(random_recipe(seed, steps), Factor {})
}

test "steps may take other metric units" (seed: u32, steps: StepCount) {
  expect_steps_beside_their_rows(random_recipe(seed, steps, mixes_units: true), Factor {})
}

test "every row is scaled by the one factor" (
  seed: u32,
  steps: StepCount,
  top: Small,
  bottom: Small,
) {
  expect_steps_beside_their_rows(random_recipe(seed, steps, mixes_units: true), Factor {
    top,
    bottom,
  })
}

test "every row is rounded as the model's is" (
  seed: u32,
  steps: StepCount,
  top: Small,
  bottom: Small,
) {
  model = random_recipe(seed, steps, mixes_units: true)
  expect_steps_beside_their_rows(model, Factor { top, bottom }, rounds: true)
}

test "a metric unit's dot and a comma's spaces don't change the card" (
  seed: u32,
  top: Small,
  rounds: Bool,
) {
  var model = random_recipe(seed, 5, mixes_units: true), rng = random.new(seed)
  units = ["g", "kg", "ml", "mL", "l", "L"]
  model.text = "makes: 25/2 {units[rng.below(units.size)]}\n{model.text}"
  lines = model.text.lines().map(line => {
    (before, note) = line.cut_text(", ")
    words = before.words().map(word => {
      has_dot = units.has(word) and not before.contains("1,5") and rng.chance(0.5)
      word + if has_dot { "." } else { "" }
    })

    is_ingredient = line.starts_with("i") and line != "ingredients:"
    ending = note else ""
    comma = if ending.starts_with("2") { " , " } else { [",", " ,", ", "][rng.below(3)] }
    words.join(" ") + if is_ingredient { comma + ending } else { "" }
  })

  untidy = Model { ..model, text: lines.join("\n") }
  for factor in [Factor {}, Factor { top, bottom: 7 }] {
    expect image_of(untidy, 800, factor, rounds) == image_of(model, 800, factor, rounds)
  }
}

// Gives each box's first word, and says which others are level with it.
fn outline_of(boxes: [Drawn]) -> List<(Text, List<Bool>)> {
  boxes.map(
    box => (
      Text(box.words[0]),
      boxes.map(
        other => other.area.y < box.area.y + box.area.height
          and box.area.y < other.area.y + other.area.height
      ),
    )
  )
}

test "scaling moves no row, span or panel" (
  seed: u32,
  steps: StepCount,
  top: Small,
  bottom: Small,
) {
  model = random_recipe(seed, steps, mixes_units: true)
  scaled = boxes_in(image_of(model, 800, Factor { top, bottom }))
  banners = if top == bottom { 1 } else { 2 }
  expect outline_of(scaled[banners..]) == outline_of(boxes_in(image_of(model, 800))[1..])
}

test "rounding moves no row, span or panel, and text stays in its box" (
  seed: u32,
  steps: StepCount,
  top: Small,
  bottom: Small,
) {
  model = random_recipe(seed, steps, mixes_units: true)
  factor = Factor { top, bottom }
  rounded = image_of(model, 800, factor, rounds: true)
  expect outline_of(boxes_in(rounded)) == outline_of(boxes_in(image_of(model, 800, factor)))
  expect_text_in_its_boxes(rounded)
}

// Every amount on a random card is a whole number of these parts. Its bottom is a stated one, which
// divides 21,000, times a sum of weights, which is at most 18.
const parts_in_one = 21_000 * 12_252_240

// Adds up the numbers that an amount begins with, as in "2 5/12 cups".
fn parts_in(amount: Str) -> Int {
  var spelled = Text(amount), parts = 0
  for (plain, sign) in signs { spelled = spelled.replace(sign, " {plain}") }
  for word in spelled.words() {
    (top, bottom) = word.cut('/')
    digits = top.replace(".", "").to_int() else break
    scale = 10.pow(top.cut('.').1?.size else 0) * (bottom?.to_int() else 1)
    expect parts_in_one % scale == 0
    parts += digits * (parts_in_one / scale)
  }

  parts
}

test "the amounts on the card add back to the chef's" (seed: u32, steps: StepCount) {
  model = random_recipe(seed, steps)
  boxes = boxes_in(image_of(model, 800))
  for at, stated in model.stated {
    amounts = boxes.filter(box => box.words[0].trim_suffix(",") == "i{at}").map(box => box.amount)
    match stated {
      :measured(all) =>
        expect amounts.sum(amount => parts_in(amount)) == all.top * parts_in_one / all.bottom
      :worded(words) if amounts.size > 1 => {
        expect amounts.all(amount => amount.ends_with(" of {words}"))
        expect amounts.sum(amount => parts_in(amount)) == parts_in_one
      }
      :worded(words) | :open(words) =>
        expect amounts.size > 0 and amounts.all(amount => amount == words)
      :unstated => expect amounts == [""]
    }
  }
}

test "the rounded parts on the card add back, each within a gram" (extra: u8, weights: [Small; 5]) {
  (total, all) = (500 + Int(extra), weights.sum())
  steps = List.filled_by(5, at => "s{at} = {weights[at]}/{all} of flour: sift").join("\n")
  dish = resolve.read_recipe(recipe_text("flour: {total} g", [
    steps,
    "dish = s0 + s1 + s2 + s3 + s4: stack",
  ]))
  image = draw(lay_out(dish, 800, adjustment: Adjustment { rounds: true }))
  rows = boxes_in(image).filter(box => box.words[0] == "flour")
  grams = rows.map(row => row.amount.trim_suffix(" g").to_int() else panic("it isn't whole"))
  expect grams.sum() == total
  for at, weight in weights { expect (grams[at] * all - total * weight).abs() < all }
}

test "a shared batch's rows and what's set aside add back to one" (seed: u32, steps: StepCount) {
  model = random_recipe(seed, steps)
  boxes = boxes_in(image_of(model, 800))
  for step in 0..steps {
    if not model.is_shared(step) { continue }
    rows = boxes.filter(box => box.amount.ends_with("batch") and box.words[1] == "s{step}")
    held = parts_in(step_box(boxes, step).words.join(" ").cut_text("hold back").1 else "")
    aside = if rows.any(row => row.words.has("held back")) { 0 } else { held }
    expect rows.sum(row => parts_in(row.amount)) + aside == parts_in_one
  }
}

test "a shared step ends a panel, whose letter its rows give" (seed: u32, steps: StepCount) {
  model = random_recipe(seed, steps)
  boxes = boxes_in(image_of(model, 800))
  for step in 0..steps - 1 {
    headings = boxes.filter(box => box.amount.is_empty() and box.words.get(1) == "s{step}")
    expect headings.size == if model.is_shared(step) { 1 } else { 0 }
    heading = headings.first() else continue
    last = step_box(boxes, step).area
    expect last.y == heading.area.y + heading.area.height
    expect last.x + last.width == heading.area.x + heading.area.width
    expect boxes.all(box => box.words.get(1) != "s{step}" or box.words[0] == heading.words[0])
    uses = model.draws
      .filter(use => use.source == step)
      .sorted_by(use => use.step)
      .map(use => "{mixed_number(use.weight, use.of)} for step {use.step + 1}")
    expect heading.words.join(" ") == "{label_of(model, step)} — make once: {uses.join(", ")}"
  }
}

fn is_inside(inner: Area, outer: Area) -> Bool {
  outer.x <= inner.x
    and inner.x + inner.width <= outer.x + outer.width
    and outer.y <= inner.y
    and inner.y + inner.height <= outer.y + outer.height
}

fn are_apart(areas: [Area]) -> Bool {
  for at, a in areas {
    for b in areas[..at] {
      if a.x < b.x + b.width
          and b.x < a.x + a.width
          and a.y < b.y + b.height
          and b.y < a.y + a.height {
        return false
      }
    }
  }

  true
}

fn expect_text_in_its_boxes(image: Str) {
  whole = Area { x: 0, y: 0, width: number(image, "width"), height: number(image, "height") }
  boxes = boxes_in(image)
  expect are_apart(boxes.map(box => box.area))
  for box in boxes {
    expect is_inside(box.area, whole) and are_apart(box.inks)
    expect box.inks.all(line => is_inside(line, box.area))
  }
}

test "text stays in its box, and nothing overlaps" (seed: u32, steps: StepCount, width: u8) {
  expect_text_in_its_boxes(image_of(random_recipe(seed, steps), 1 + 5 * Int(width)))
}

test "a scaled card's text stays in its box" (seed: u32, top: Small, bottom: Small, width: u8) {
  model = random_recipe(seed, 5, mixes_units: true)
  expect_text_in_its_boxes(image_of(model, 1 + 5 * Int(width), Factor { top, bottom }))
}

// Each word in capitals is a place where the chef writes something that has to be on the card.
const blanks = """
  recipe: TITLE
  makes: YIELD
  note: FIRST
  note: SECOND
  ingredients:
  STUFF: AMOUNT, REMARK
  steps:
  SHARED = STUFF: ACTION
  hold back 1/4 for PURPOSE
  base = SHARED: roll
  DISH = base + held SHARED: bake
  hold back 1/8 for LAST
  """

fn each_blank() -> Text {
  each(
    "TITLE",
    "YIELD",
    "FIRST",
    "SECOND",
    "STUFF",
    "AMOUNT",
    "REMARK",
    "SHARED",
    "ACTION",
    "PURPOSE",
    "DISH",
    "LAST",
  )
}

test "all that the chef wrote is on the card and in its box, however long it is" {
  blank = each_blank()
  written = each("W".repeat(70), "very ".repeat(80) + "long", "醤油".repeat(40))
  image = draw(lay_out(resolve.read_recipe(blanks.replace(blank, written)), each(1, 800)))
  expect_text_in_its_boxes(image)
  expect boxes_in(image).any(
    box => (box.amount + box.words.join("")).replace(" ", "").contains(written.replace(" ", ""))
  )
}

// At a width of 1, each cell's lines end wherever they can.
test "no line ends inside a mixed number, in any box" {
  blank = each_blank()
  for written in [
    "1 1/2",
    "(2 ½",
    "10 11/16,",
    "3 ⅕",
    "1 1\u{2044}2",
    "1 ¹\u{2044}₂",
    "1-1 1/2",
    "1 ¼–1 ¾",
    "9x1 1/2-inch",
    "g/1 1/2",
    "ca.1 1/2",
    "水1 1/2杯",
    "１ １\u{ff0f}２",
  ] {
    for space in [" ", "\u{a0}", "\t\u{2009}"] {
      text = blanks.replace(blank, "about {written.replace(" ", space)} or so")
      for (width, factor) in [(1, Fraction(29, 12)), (800, fraction.one)] {
        image = draw(lay_out(resolve.read_recipe(text), width, adjustment: Adjustment { factor }))
        boxes = image.cut_text("</title>").1 else panic("it has a title")

        // A comma that ends an ingredient's amount isn't shown with it.
        whole = boxes.count(written.trim_suffix(",").replace(" ", "\u{a0}"))
        expect (written, whole) == (written, boxes.count("about")) and whole > 0
        expect_text_in_its_boxes(image)
      }
    }
  }
}
