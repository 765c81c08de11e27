// Runs the real main on a simulated machine, for the tests of several modules.
import server/scenarios { CommandResult, run_command }
import ./main
import ./read_back { boxes_in }
import ./samples { tea }

// The machine begins with one file, a recipe named "tea".
pub fn with_tool(scene: fn()) {
  scenarios.run(main.main, autostart: false, files: [("tea", tea)], scene)
}

pub fn refusal(exit_code: u8, message: Str) -> CommandResult {
  CommandResult { exit_code, stderr: "prepcard: {message}\n" }
}

// Runs the tool, and gives the text in each box of its card.
pub fn card_texts(options: Str, recipe: Str) -> List<Text> {
  printed = run_command(options, input: recipe)
  expect printed.exit_code == 0 and printed.stderr == ""
  boxes_in(printed.stdout).map(box => box.text())
}
