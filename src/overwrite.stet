// Decides whether a card may be saved to a path, so that saving never destroys a recipe.
import file_details
import io
import ./svg

pub table Obstacle | description: Str {
  own_recipe       | "the recipe"
  other_file       | "a file that isn't a card"
}

// Returns what a card mustn't overwrite at `out`, or none if it may be saved there. The card was
// made from the recipe `text`, which was read from `source` or else from standard input.
pub fn obstacle_at(out: Path, source: Path?, text: Str) -> Obstacle? {
  // This is the only test that can refuse a pipe or a device, since those can't be read back.
  if source is some(from) and io.is_same_file(from, out) { return :own_recipe }

  stat = io.stat(out) else return none
  if stat.kind is not :file or stat.size == 0 { return none }

  // Standard input doesn't say which file it came from, so this goes by what `out` holds. It mostly
  // just picks the message, but nothing below would refuse `-o /dev/stdout < tea >> tea`.
  if stat.size == text.size and io.read(out) == text.bytes { return :own_recipe }

  // This keeps every recipe from being replaced, since none can begin as a card does.
  if is_stream_link(out) or begins_as_card(out) { none } else { :other_file }
}

// Says whether `out` is a link, such as /dev/stdout, to the file that standard output or standard
// error has been sent to. A save writes to that stream, and never replaces the file. `save_target`
// answers `:same` for such a link, while for an ordinary one it names the file to be replaced.
fn is_stream_link(out: Path) -> Bool {
  file_details.metadata(out, follow: false)?.kind == :link and Disk.save_target(out) is :same
}

fn begins_as_card(file: Path) -> Bool {
  io.open(file).read_exact(0, svg.card_start.size) is some(start) and start == svg.card_start.bytes
}
