import server/scenarios { run_command }
import ./command { with_tool }

test "a time or a temperature stays on one line" {
  expect join_units("bake 40 min, at 190 °C in 2 tins")
    == "bake 40\u{a0}min, at 190\u{a0}°C in 2 tins"
}

const rice = """
  recipe: Rice
  note: Use the small pot (2 ½ quarts).
  ingredients:
  rice: 2 cups
  steps:
  rinsed = rice: rinse until the water runs clear
  covered = rinsed: add 1 1/2 cups water, and cover
  cooked = covered: simmer for 1 1/2 h
  """

test "a line doesn't end inside the chef's 1 1/2" with scenarios {
  with_tool(() => {
    image = run_command("--width 400", input: rice).stdout
    expect image.contains(">1\u{a0}1/2 cups<")
    expect image.contains(">for 1\u{a0}1/2\u{a0}h<")
    expect image.contains(">Use the small pot (2\u{a0}½ quarts).<")
  })
}
