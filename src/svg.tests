// These tests read the rules back from the finished image, by where its boxes and its text are.
import ./card { Area, lay_out }
import ./fraction { Fraction }
import ./random_recipes { Model, random_recipe }
import ./resolve

type StepCount = Int where 1 <= it <= 9

// `words` has all of a box's text, and `inks` has the room that each line takes.
data Drawn { area: Area, words: List<Text>, inks: List<Area> }

fn attribute(tag: Str, name: Str) -> Text {
  (_, some(rest)) = tag.cut_text(" {name}=\"") else panic("no {name} in {tag}")
  rest.cut('"').0
}

fn number(tag: Str, name: Str) -> Int { attribute(tag, name).to_int() else panic("not a number") }

fn read_box(group: Str) -> Drawn {
  var words = List<Text>(), inks = List<Area>()
  for line in group.split_text("<text").list()[1..] {
    var thousandths = 0, size = 0
    for run in line.split_text("<tspan").list()[1..] {
      text = (run.cut('>').1 else panic("an open tag")).cut('<').0
      style = Style.all.first_where(
        each => each.size == number(run, "font-size")
          and each.is_bold == (number(run, "font-weight") == 700)
      ) else panic("an unknown style")
      thousandths += style.width(text)
      size = max(size, style.size)
      for word in text.words() { words.push(word.replace("\u{a0}", " ")) }
    }

    width = thousandths.ceil_div(1000)
    before = match attribute(line, "text-anchor") {
      "end" => width
      "middle" => width / 2
      else => 0
    }

    inks.push(Area {
      x: number(line, "x") - before,
      y: number(line, "y") - size * 3 / 4,
      width,
      height: size,
    })
  }

  area = Area {
    x: number(group, "x"),
    y: number(group, "y"),
    width: number(group, "width"),
    height: number(group, "height"),
  }

  Drawn { area, words, inks }
}

fn image_of(model: Model, width: Int) -> Text {
  draw(lay_out(resolve.read_recipe(model.text), width))
}

fn boxes_in(image: Str) -> List<Drawn> {
  image.split_text("<g>").list()[1..].map(group => read_box(group))
}

fn step_box(boxes: [Drawn], step: Int) -> Drawn {
  [only] = boxes.filter(box => box.words[0] == "{step + 1}.")
    else panic("step {step} isn't there just once")
  only
}

// Returns the name and the amount in each row that lies beside `area`.
fn rows_beside(boxes: [Drawn], area: Area) -> List<(Text, Int, Int)> {
  boxes
    .filter(box => box.area.y < area.y + area.height and area.y < box.area.y + box.area.height)
    .filter_map(box => {
      name = match try box.words.get(1) {
        "g" => box.words[2]
        "batch" => box.words[3]
        else => return none
      }

      amount = fraction.parse(box.words[0]) else panic("not an amount")
      row(name, amount.top, amount.bottom)
    })
    .sorted()
}

fn row(name: Str, top: Int, bottom: Int) -> (Text, Int, Int) {
  (name, top / top.gcd(bottom), bottom / top.gcd(bottom))
}

test "each step is drawn once, beside exactly what has gone into it" (seed: u32, steps: StepCount) {
  model = random_recipe(seed, steps)
  boxes = boxes_in(image_of(model, 800))
  for step in 0..steps {
    portions = model.portions.filter(use => model.merges_into(use.step, step))
    draws =
      model.draws.filter(use => model.is_shared(use.source) and model.merges_into(use.step, step))
    expected = portions.map(
      use => row("i{use.source}", model.grams[use.source] * use.weight, use.of)
    ) + draws.map(use => row("s{use.source}", use.weight, use.of))
    box = step_box(boxes, step)
    expect rows_beside(boxes, box.area) == expected.sorted()
    expect box.words[1..].join(" ").starts_with(model.actions[step])
  }
}

test "the amounts on the card add back to the chef's" (seed: u32, steps: StepCount) {
  model = random_recipe(seed, steps)
  rows =
    rows_beside(boxes_in(image_of(model, 800)), Area { x: 0, y: 0, width: 1, height: 1_000_000 })
  denominator = 360_360  // Every number up to 15 divides this, and no weights add up to more.
  for at, grams in model.grams {
    parts = rows.filter(((name, _, _)) => name == "i{at}")
    expect parts.sum(((_, top, bottom)) => top * (denominator / bottom)) == grams * denominator
  }
}

test "a shared step ends a panel, whose letter its rows give" (seed: u32, steps: StepCount) {
  model = random_recipe(seed, steps)
  boxes = boxes_in(image_of(model, 800))
  for step in 0..steps - 1 {
    headings = boxes.filter(box => box.words[0].starts_with("[") and box.words[1] == "s{step}")
    expect headings.size == if model.is_shared(step) { 1 } else { 0 }
    heading = headings.first() else continue
    last = step_box(boxes, step).area
    expect last.y == heading.area.y + heading.area.height
    expect last.x + last.width == heading.area.x + heading.area.width
    expect boxes.all(box => box.words.get(3) != "s{step}" or box.words[2] == heading.words[0])
  }
}

fn is_inside(inner: Area, outer: Area) -> Bool {
  outer.x <= inner.x
    and inner.x + inner.width <= outer.x + outer.width
    and outer.y <= inner.y
    and inner.y + inner.height <= outer.y + outer.height
}

fn are_apart(areas: [Area]) -> Bool {
  for at, a in areas {
    for b in areas[..at] {
      if a.x < b.x + b.width
          and b.x < a.x + a.width
          and a.y < b.y + b.height
          and b.y < a.y + a.height {
        return false
      }
    }
  }

  true
}

test "text stays in its box, and nothing overlaps" (seed: u32, steps: StepCount, width: u8) {
  image = image_of(random_recipe(seed, steps), 1 + 5 * Int(width))
  whole = Area { x: 0, y: 0, width: number(image, "width"), height: number(image, "height") }
  boxes = boxes_in(image)
  expect are_apart(boxes.map(box => box.area))
  for box in boxes {
    expect is_inside(box.area, whole) and are_apart(box.inks)
    expect box.inks.all(line => is_inside(line, box.area))
  }
}
