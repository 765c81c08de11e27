// Styled text that can be wrapped to any width.
import unicode
import ./font { Style }
import ./no_break

pub type Joint = space | touching | new_line

// `joint` is what comes before the word. Both widths are in thousandths of a pixel, and `gap` only
// counts if the word doesn't begin a line.
pub data Word { text: Text, style: Style, joint: Joint, gap: Int, width: Int }

pub data Passage { words: List<Word> = [] }

// The least width, in pixels, at which a passage takes this many lines.
pub data Fit { width: Int, line_count: Int }

pub fn Passage.of(style: Style, text: Str) -> Passage {
  var passage = Passage {}
  passage.add(style, text)
  passage
}

pub fn Passage.add(edit self, style: Style, text: Str, first_joint: Joint = :space) {
  var joint = first_joint
  joined = no_break.join_mixed_numbers(text)
  for word in joined.words() {
    for piece in pieces(word) {
      gap = if joint is :space { style.width(" ") } else { 0 }
      @words.push(Word { text: piece, style, joint, gap, width: style.width(piece) })
      joint = :touching
    }

    joint = :space
  }
}

// Chinese and Japanese have no spaces, so a line may also end between two wide letters.
fn pieces(word: Str) -> List<Str> {
  var found = List<Str>(), start = 0, follows_wide = false
  for (at, c) in unicode.char_indices(word) {
    is_wide = unicode.char_width(c) == 2
    if follows_wide and is_wide and unicode.is_letter(c) {
      found.push(word[start..at])
      start = at
    }

    follows_wide = is_wide
  }

  found.push(word[start..])
  found
}

// Fills each line in turn. A word that's wider than `width` gets a line of its own.
pub fn Passage.wrap(self, width: Int) -> List<List<Word>> {
  // No word is lost, repeated or moved.
  claim result.flat_map(line => line) == @words

  var lines = List<List<Word>>(), start = 0
  while start < @words.size {
    (end, _) = @fill_line(start, width)
    lines.push(copy @words[start..end])
    start = end
  }

  lines
}

// Returns where the line that begins at `start` ends, and its width in pixels.
fn Passage.fill_line(self, start: Int, width: Int) -> (Int, Int) {
  var end = start + 1, used = @words[start].width
  while @words.get(end) is some(next) and next.joint is not :new_line {
    if used + next.gap + next.width > width * 1000 { break }
    used += next.gap + next.width
    end += 1
  }

  (end, used.ceil_div(1000))
}

// Returns the size of what `wrap` would make.
pub fn Passage.measure(self, width: Int) -> Fit {
  claim result.width >= 0

  var fit = Fit { width: 0, line_count: 0 }, start = 0
  while start < @words.size {
    (end, used) = @fill_line(start, width)
    fit = Fit { width: max(fit.width, used), line_count: fit.line_count + 1 }
    start = end
  }

  fit
}

pub fn Passage.least_width(self) -> Int { @measure(0).width }

// Lists the ways to set the passage, from the narrowest to the one with the fewest lines in `room`.
// That may take a pass over its words for each pixel of `room`.
pub fn Passage.fits(self, room: Int) -> List<Fit> {
  least = @least_width()
  var found: List<Fit> = [@measure(max(room, least))]
  while found.last() is some(last) and last.width > least {
    narrower = @measure(last.width - 1)
    if narrower.line_count == last.line_count { _ = found.pop() }
    found.push(narrower)
  }

  found.reversed()
}
