import server/scenarios { run_command }
import ./command { refusal, with_tool }
import ./samples { tea, tea_for }

test "a factor of one gives the same card as no option" with scenarios {
  with_tool(() => {
    recipe = tea_for("3/2 l").replace("5 g", "1500 g, 3 cups")
    plain = run_command("", input: recipe)
    expect plain.exit_code == 0
    for number in ["1", "1.0", "3/3"] {
      expect run_command("--times {number}", input: recipe) == plain
    }

    expect run_command("--makes 1.5", input: recipe) == plain
  })
}

test "a recipe that doesn't add up gets the same message when it's scaled" with scenarios {
  with_tool(() => {
    recipe = tea.replace("5 g", "1500 g").replace("= leaves", "= 1200 g leaves")
    for option in ["--times 2", "--times 1/3", "--times 9223372036854775807", "--makes 2"] {
      expect run_command(option, input: recipe)
        == refusal(1, "line 3: no step uses the last 300 g of 'leaves'")
    }
  })
}

test "a scaled amount with too many digits is refused" with scenarios {
  with_tool(() => {
    expect run_command("tea --times 9223372036854775807")
      == refusal(1, "an amount of 'leaves' has too many digits to work out exactly")
    expect run_command("--makes 9223372036854775807", input: tea_for("1/2"))
      == refusal(1, "an amount of 'makes:' has too many digits to work out exactly")
  })
}
