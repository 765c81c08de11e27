// Tests the command's options, files and exit codes, and its examples.
import server/scenarios { CommandResult, read_file, run_command, write_file }
import ./command { refusal, with_tool }
import ./samples { recipe_text, tea, tea_for }

test "prints or saves the same card, from a file or from standard input" with scenarios {
  with_tool(() => {
    printed = run_command("tea")
    expect printed.exit_code == 0 and printed.stderr == ""
    expect printed.stdout.starts_with(`<svg xmlns="http://www.w3.org/2000/svg" width="800"`)
    expect run_command("", input: tea) == printed and run_command("-", input: tea) == printed
    expect run_command("tea -o card.svg") == CommandResult {}
    expect read_file("card.svg") == printed.stdout
  })
}

test "the chef's text can't break the image" with scenarios {
  with_tool(() => {
    image = run_command("tea").stdout
    expect image.contains("<title>Tea &amp; &lt;toast&gt;</title>")
    expect image.contains("steep &lt;/text&gt; 3 min\u{fffd}")
  })
}

test "warns if the card can't be as narrow as was asked" with scenarios {
  with_tool(() => {
    expect run_command("tea -w 500").stdout.contains(`viewBox="0 0 500 `)
    expect run_command("tea -w 50 -o card.svg")
      == refusal(0, "the card is 170 pixels wide, as its words don't fit in 50")
  })
}

test "a card that's too wide is still printed, and is as narrow as its words allow" with scenarios {
  with_tool(() => {
    printed = run_command("--width 50", input: recipe_text("leaves: 5 g", ["tea = leaves: steep"]))
    expect CommandResult { ..printed, stdout: "" }
      == refusal(0, "the card is 161 pixels wide, as its words don't fit in 50")
    expect printed.stdout.contains(`viewBox="0 0 161 130"`)
  })
}

test "a mistake leaves the old card alone" with scenarios {
  with_tool(() => {
    write_file("card.svg", "old")
    expect run_command("-o card.svg", input: tea.replace("= leaves", "= 4 g leaves"))
      == refusal(1, "line 3: no step uses the last 1 g of 'leaves'")
    expect read_file("card.svg") == "old"
  })
}

test "each other failure has its message and its exit code" with scenarios {
  with_tool(() => {
    write_file("latin1", [0xe9, 0x20])
    expect run_command("latin1") == refusal(1, "the recipe isn't UTF-8 text")
    expect run_command("", input: "") == refusal(1, "there's no title; begin with 'recipe: NAME'")
    expect run_command("missing") == refusal(2, "\"missing\": no such file or folder")
    expect run_command("tea -o ./tea") == refusal(2, "the card would overwrite the recipe")
    expect run_command("tea -w 0").exit_code == 2
    expect run_command("tea -o no/card.svg")
      == refusal(3, "couldn't write the card: \"no/card.svg\": no such file or folder")
  })
}

test "a card whose name can't be looked up is one that can't be written" with scenarios {
  with_tool(() => {
    expect run_command("tea -o {"x".repeat(300)}").exit_code == 3
  })
}

test "--times takes any number that a recipe does, and its form doesn't matter" with scenarios {
  with_tool(() => {
    scaled = run_command("tea --times 2½")
    expect scaled.exit_code == 0 and scaled.stdout.contains(">12.5 g<")
    expect scaled.stdout.contains(">Scaled × 2½. Numbers in notes and steps are not scaled.<")
    for number in ["2.5", "2.50", "5/2", "'2 1/2'", "'2 ½'", "'2\u{a0}1/2'"] {
      expect run_command("tea --times {number}") == scaled
    }
  })
}

test "--makes scales by its number over the recipe's" with scenarios {
  with_tool(() => {
    scaled = run_command("--makes 60", input: tea_for("24 portions"))
    expect scaled.stdout.contains("makes 60 portions<")
    expect scaled == run_command("--times 2½", input: tea_for("24 portions"))
  })
}

test "--makes suggests --times if there's no number to divide by" with scenarios {
  with_tool(() => {
    expect run_command("tea --makes 6")
      == refusal(1, "--makes needs a line 'makes:'; use --times instead")
    for makes in ["2 large bowls", "4-6", "a pot", "as needed"] {
      expect run_command("--makes 2", input: tea_for(makes)) == refusal(
        1,
        "--makes can't scale '{makes}', as that isn't one number and a unit; use --times instead",
      )
    }
  })
}

test "anything but a number above zero is a wrong option" with scenarios {
  with_tool(() => {
    for number in ["", "0", "0.0", "0/2", "1/0", "-2", "+2", "two", "2x", "1,5", "1e3", "2 kg"] {
      for option in ["--times", "--makes"] {
        expect run_command("tea '{option}={number}'")
          == refusal(2, "{option} needs a number above zero, such as 3, 0.5, 3/4 or 1½")
      }
    }

    expect run_command("tea --times").exit_code == 2
    expect run_command("tea --times 1 --makes 1")
      == refusal(2, "give --times or --makes, but not both")
  })
}

test "--round is in the help, and takes no value" with scenarios {
  with_tool(() => {
    expect run_command("--help").stdout.contains("show whole grams and milliliters")
    expect run_command("--round tea") == run_command("tea")
    expect run_command("tea --round=5").exit_code == 2
  })
}

const examples = embed "../examples/"

test "every example fits the usual width" with scenarios {
  with_tool(() => {
    for (name, contents) in examples {
      if not name.ends_with(".recipe") { continue }
      write_file("example", contents)
      expect run_command("example -o card.svg") == CommandResult {}
    }
  })
}

const lasagne: [u8] = embed "../examples/lasagne.recipe"
const lasagne_card: [u8] = embed "../examples/lasagne.svg"

test "the card in README.md is the one that the program draws" {
  expect svg.draw(card.lay_out(resolve.read_recipe(lasagne.utf8_lossy()), 800))
    == lasagne_card.utf8_lossy()
}

// Changes one byte, or cuts the recipe short there. Only a panic or a hang fails this test.
test "a damaged recipe is drawn or refused" (position: u16, new_byte: u8?) {
  var input = copy lasagne
  index = Int(position) % input.size
  if new_byte is some(byte) { input[index] = byte } else { input.truncate(index) }
  recipe = resolve.read_recipe(input.utf8_lossy()) catch _ { return }
  expect svg.draw(card.lay_out(recipe, 800)).ends_with("</svg>\n")
}
