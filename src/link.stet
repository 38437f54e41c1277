// Reads the link `current`, and works out which release it makes live.
import error
import file_details
import io
import system
import ./history { History, Number }
import ./layout { link_name, release_folder, release_path }

pub type Link =
  | missing
  | in_place(Number)  // It names a release that has its folder.
  | moved(Number)     // It names a proven release, which has a link to a folder in its place.
  | broken            // It names a release that has gone.

pub fn Link.live(self) -> Number? {
  match self {
    :in_place(number) | :moved(number) => number
    :missing | :broken => none
  }
}

// Returns the target as it's written, or none if there's no link.
pub fn read_target(top: io.Folder) -> Text? {
  found = try file_details.metadata_in(top, link_name)
  if found.kind != :link {
    fail error.other("current isn't a link, so move it away first")
  }

  system.decode_file_name(file_details.link_target_in(top, link_name))
}

// Fails if the target is anything but a release in the history.
pub fn interpret(site_path: Path, target: Text?, history: History, on_disk: Set<Int>) -> Link {
  written = target else return :missing
  number = named_release(site_path, written) else fail foreign_link(written)
  state = history.state_of(number) else fail foreign_link(written)
  if on_disk.has(number) { return :in_place(number) }
  if state == :proven and has_folder_elsewhere(site_path, number) { return :moved(number) }
  :broken
}

// A link that was made by hand may spell its target in another way, such as by an absolute path.
fn named_release(site_path: Path, target: Str) -> Number? {
  (_, some(name)) = target.trim_suffix("/").cut_last('/') else return none
  number = try Number.of(try name.to_int())
  if target == release_folder(number) { return number }

  if is_spelling_of(site_path, target, number) { number } else { none }
}

fn is_spelling_of(site_path: Path, target: Str, number: Number) -> Bool {
  release = release_path(site_path, number)
  spelled = system.any_path(if target.starts_with("/") { target } else { "{site_path}/{target}" })
  if io.stat(release)?.kind == :folder { return io.is_same_file(spelled, release) }

  // The folder is lost, so only the names can be compared.
  io.is_within(spelled, release) and io.is_within(release, spelled)
}

// Whether a link in the release's place leads to a folder. A loop of links leads nowhere. After any
// other failure, the release may still be there.
fn has_folder_elsewhere(site_path: Path, number: Number) -> Bool {
  release = system.any_path("{site_path}/{release_folder(number)}")
  (io.stat(release) catch io.Error { reason: :invalid, .. } { none })?.kind == :folder
}

fn foreign_link(target: Str) -> error.Error {
  error.other("current points to {target}, which isn't a release in the history")
}
