table Sample | text: Str {
  short      | "a"
  medium     | "whisk"
  long       | "Worcestershire"
  wide       | "醤油と"
}

fn wrapped(passage: Passage, width: Int) -> List<Text> {
  passage.wrap(width).map(line => line.map(word => word.text).join("_"))
}

test "wraps at spaces, and never inside a word" {
  passage = Passage.of(:plain, "fold in gently")
  expect wrapped(passage, 200) == ["fold_in_gently"]
  expect wrapped(passage, 50) == ["fold_in", "gently"]
  expect wrapped(passage, 1) == ["fold", "in", "gently"]
  expect wrapped(Passage {}, 50) == []
}

test "a mixed number is one word" (whole: u16, top: u8, bottom: u8) {
  expect wrapped(Passage.of(:plain, "add {whole} {top}/{bottom} cups"), 1)
    == ["add", "{whole}\u{a0}{top}/{bottom}", "cups"]
}

test "a line may still end between other numbers" {
  pair = each(
    "1 2",
    "1 0.5",
    "1, 1/2",
    "1. ½",
    "1.5 1/2",
    ".5 ½",
    "1/2 1/2",
    "½ ½",
    "2 1½",
    "1 (1/2",
    "1 2/lb",
    "1 /2",
    "a ½",
  )
  expect wrapped(Passage.of(:plain, pair), 1).join(" ") == pair
}

test "wraps Japanese between letters, but not before a comma" {
  expect wrapped(Passage.of(:plain, "混ぜ、焼く"), 1) == ["混", "ぜ、", "焼", "く"]
}

test "a new line is always begun" {
  var passage = Passage.of(:plain, "mix")
  passage.add(:alert, "hold back", :new_line)
  expect wrapped(passage, 999) == ["mix", "hold_back"]
}

test "wrapping keeps every word, and the fits give its lines" (samples: List<Sample>, extra: u8) {
  passage = Passage.of(:plain, samples.map(sample => sample.text).join(" "))
  width = passage.least_width() + extra
  lines = passage.wrap(width)
  expect lines.flat_map(line => line) == passage.words
  expect lines.all(line => line.sum(word => word.gap + word.width) - line[0].gap <= width * 1000)
  fits = passage.fits(each(width, width + 100, 1_000_000))
  expect fits.last_where(fit => fit.width <= width)?.line_count == lines.size
}
