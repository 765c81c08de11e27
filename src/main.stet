// prepcard [RECIPE] [-o CARD.svg] [--width PIXELS] [--times N | --makes N] [--round]
import cli
import io
import system
import unicode
import ./adjustment { Adjustment }
import ./card { Card }
import ./draft { Mistake }
import ./fraction { Fraction }
import ./overwrite
import ./request { Request }
import ./resolve
import ./svg

// The bound keeps the layout's sums far inside an Int.
type Width = Int where 1 <= it <= 1_000_000

// Draws a recipe as an SVG card, on which rows of ingredients merge into steps.
data Options {
  recipe: cli.FileOrDash?,  // the recipe to read, or else standard input
  out: cli.File?,           // save the card here instead of printing it
  width: Width = 800,       // how wide the card is
  times: Text?,             // scale the recipe by N
  makes: Text?,             // scale the recipe so that it makes N
  round: Bool,              // show whole grams and milliliters, from 10 g or 10 ml up
}

Options is cli.Cli {
  recipe as "RECIPE",
  out as "-o --out FILE",
  width as "-w --width PIXELS",
  times as "--times N",
  makes as "--makes N"
}

data Failure { exit_code: u8, message: Text }

fn read_request(options: Options) -> Request {
  match (options.times, options.makes) {
    (none, none) => :times(fraction.one)
    (some(times), none) => :times(read_number("--times", times))
    (none, some(makes)) => :makes(read_number("--makes", makes))
    else => fail Failure { exit_code: 2, message: "give --times or --makes, but not both" }
  }
}

// Any kind of space counts as one, as it does in a recipe.
fn read_number(option: Str, text: Str) -> Fraction {
  fraction.parse(unicode.words(text).join(" ")) else fail Failure {
    exit_code: 2,
    message: "{option} needs a number above zero, such as 3, 0.5, 3/4 or 1½",
  }
}

fn read_input(options: Options) -> Text {
  io.reader_or_stdin(options.recipe?.path()).read_all().into_text()
    else fail Failure { exit_code: 1, message: "the recipe isn't UTF-8 text" }
}

fn write_card(options: Options, text: Str, image: Str) {
  if options.out?.path() is some(out)
      and overwrite.obstacle_at(out, options.recipe?.path(), text) is some(obstacle) {
    fail Failure { exit_code: 2, message: "the card would overwrite {obstacle.description}" }
  }

  io.save_or_print(options.out?.path(), add => add(image))
}

fn make_card(text: Str, width: Width, request: Request, rounds: Bool) -> Card {
  recipe = resolve.read_recipe(text)
  adjustment = Adjustment { factor: request.factor(recipe.heading), rounds }
  card.lay_out(recipe, width, adjustment: adjustment) catch TooDeep {} {
    fail Mistake { line: none, message: "too many steps follow one another to draw them" }
  }
}

fn run(options: Options) {
  request = read_request(options)
  text = read_input(options) catch io.Error(e) { fail Failure { exit_code: 2, message: "{e}" } }
  page = make_card(text, options.width, request, options.round) catch Mistake { line, message } {
    place = if line is some(number) { "line {number}: " } else { "" }
    fail Failure { exit_code: 1, message: place + message }
  }

  write_card(options, text, svg.draw(page)) catch io.Error(e) {
    fail Failure { exit_code: 3, message: "couldn't write the card: {e}" }
  }

  if page.width > options.width {
    io.print_error(
      "prepcard: the card is {page.width} pixels wide, as its words don't fit in {options.width}"
    )
  }

  if page.may_be_too_tall {
    io.print_error(
      "prepcard: the card may not be the shortest, as there are too many widths to try"
    )
  }
}

fn main() -> u8 {
  options = cli.read<Options>("prepcard") catch e { return cli.report(e) }
  run(options) catch failure {
    return io.report(failure.exit_code, "prepcard: {system.unquoted_line(failure.message)}")
  }

  0
}
