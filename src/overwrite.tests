// test/overwrite.sh has the cases that need real links, pipes and devices.
import server/scenarios { CommandResult, read_file, read_file_bytes, run_command, write_file }
import ./command { refusal, with_tool }
import ./samples { tea }

test "a recipe that's read from standard input isn't overwritten by its card" with scenarios {
  with_tool(() => {
    expect run_command("-o tea", input: tea) == refusal(2, "the card would overwrite the recipe")
    expect read_file("tea") == tea
  })
}

test "a recipe isn't overwritten by the card of a changed one, or of another" with scenarios {
  with_tool(() => {
    refused = refusal(2, "the card would overwrite a file that isn't a card")
    expect run_command("-o tea", input: tea.replace("5", "6")) == refused
    write_file("coffee", tea.replace("leaves", "beans"))
    expect run_command("coffee -o tea") == refused
    expect read_file("tea") == tea
  })
}

test "a file is only replaced if it's empty or begins as a card" (rest: List<u8>) with scenarios {
  with_tool(() => {
    image = run_command("tea").stdout
    for start in ["", "<", "<sv", "<svg", "<SVG", " <svg", "\u{feff}<svg", "# <svg\n{tea}"] {
      for contents in [concat([start]), concat([start, rest])] {
        write_file("card.svg", contents)
        saved = run_command("tea -o card.svg")
        if contents.is_empty() or contents.starts_with("<svg") {
          expect saved == CommandResult {} and read_file("card.svg") == image
        } else {
          expect read_file_bytes("card.svg") == contents
          kept = if contents == tea.bytes { "the recipe" } else { "a file that isn't a card" }
          expect saved == refusal(2, "the card would overwrite {kept}")
        }
      }
    }
  })
}

test "a card that the program saved may be replaced" with scenarios {
  with_tool(() => {
    expect run_command("tea -o card.svg") == CommandResult {}
    expect run_command("tea --times 2 -o card.svg") == CommandResult {}
    expect read_file("card.svg") == run_command("tea --times 2").stdout
  })
}
