// Reads a finished image back as boxes, for the tests of several modules.
import ./card { Area }
import ./font { Style }

// `words` has all of a box's text but its amount, and `inks` has the room that each line takes.
pub data Drawn { area: Area, amount: Text, words: List<Text>, inks: List<Area> }

pub fn Drawn.text(self) -> Text { "{@amount} {@words.join(" ")}".words().list().join(" ") }

fn attribute(tag: Str, name: Str) -> Text {
  (_, some(rest)) = tag.cut_text(" {name}=\"") else panic("no {name} in {tag}")
  rest.cut('"').0
}

pub fn number(tag: Str, name: Str) -> Int {
  attribute(tag, name).to_int() else panic("not a number")
}

fn read_box(group: Str) -> Drawn {
  var amount = List<Text>(), words = List<Text>(), inks = List<Area>()
  for line in group.split_text("<text").list()[1..] {
    anchor = attribute(line, "text-anchor")
    edit found = if anchor == "end" { amount } else { words }
    var thousandths = 0, size = 0
    for run in line.split_text("<tspan").list()[1..] {
      text = (run.cut('>').1 else panic("an open tag")).cut('<').0
      style = Style.all.first_where(
        each => each.size == number(run, "font-size")
          and each.is_bold == (number(run, "font-weight") == 700)
      ) else panic("an unknown style")
      thousandths += style.width(text)
      size = max(size, style.size)
      for word in text.words() { found.push(word.replace("\u{a0}", " ")) }
    }

    width = thousandths.ceil_div(1000)
    before = match anchor {
      "end" => width
      "middle" => width / 2
      else => 0
    }

    inks.push(Area {
      x: number(line, "x") - before,
      y: number(line, "y") - size * 3 / 4,
      width,
      height: size,
    })
  }

  area = Area {
    x: number(group, "x"),
    y: number(group, "y"),
    width: number(group, "width"),
    height: number(group, "height"),
  }

  Drawn { area, amount: amount.join(" "), words, inks }
}

pub fn boxes_in(image: Str) -> List<Drawn> {
  image.split_text("<g>").list()[1..].map(group => read_box(group))
}
