// The folder that a team deploys to:
//
//     current -> releases/7
//     releases/7/         a complete release
//     .flip/history.json
import error
import file_details
import io
import json
import system
import ./history { History, Number }
import ./snapshot { Snapshot }

const link_name = "current"
const history_file = ".flip/history.json"

fn release_folder(number: Number) -> Text { "releases/{number}" }

// The link is read before the history, since a release is in the history before the link names it.
// So this also works beside a run that's changing the site.
pub fn read_snapshot(path: Path) -> Snapshot {
  top = io.Folder.open_to_read(path)
  link = read_link(top)
  history = read_history(top)
  folders = release_folder_names(top)
  var on_disk = Set<Int>()
  for release in history.releases {
    if folders.has("{release.number}") { on_disk.add(release.number) }
  }

  target = link else return Snapshot { history, on_disk, live: none }

  number = linked_number(path, target) else fail foreign_link(target)
  if history.state_of(number) is none { fail foreign_link(target) }
  live: Number? = if on_disk.has(number) { number } else { none }
  Snapshot { history, on_disk, live }
}

fn read_link(top: io.Folder) -> Text? {
  found = try file_details.metadata_in(top, link_name)
  if found.kind != :link {
    fail error.other("current isn't a link, so move it away first")
  }

  system.decode_file_name(file_details.link_target_in(top, link_name))
}

fn read_history(top: io.Folder) -> History {
  saved = top.read(history_file) catch io.Error { reason: :missing, .. } { return History.new() }
  json.decode_saved<History>(saved) catch e {
    fail error.other("{top.name_of(history_file)} is damaged: {e}")
  }
}

fn release_folder_names(top: io.Folder) -> Set<Text> {
  entries = top.list("releases") catch io.Error { reason: :missing, .. } { return Set() }
  Set.of(entries.filter(entry => entry.stat.kind == :folder).map(entry => entry.name))
}

// A link that was made by hand may spell its target in another way, such as by an absolute path.
fn linked_number(path: Path, target: Str) -> Number? {
  (_, some(name)) = target.trim_suffix("/").cut_last('/') else return none
  number = try Number.of(try name.to_int())
  if target == release_folder(number) { return number }

  if io.is_same_file("{path}/current", "{path}/releases/{number}") { number } else { none }
}

fn foreign_link(target: Str) -> error.Error {
  error.other("current points to {target}, which isn't a release in the history")
}
