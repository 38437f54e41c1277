// Follows a path one name at a time, as the kernel does, to see what's on the way. A real path
// wouldn't do, since it hides a folder that only holds a link in the chain.
//
// One loop serves two questions, whose answers have to err in opposite directions:
// - Pruning asks what a path depends on, by `resolve`. A folder that's missed may be removed.
// - A trial asks whether two paths meet, by `waypoints`. Missing a point can't make them meet.
import file_details
import io
import system

// Linux follows no more links than this in one path, so a longer chain reaches nothing.
const max_links = 40

// A folder is known by these, so it doesn't matter how a path to it is spelled.
pub data Identity { device: Int, inode: Int }

// A point on the way to a file: a folder, and the names that are still to be looked up from there.
pub data Waypoint { folder: Identity, names: List<Text> }

pub type End =
  | folder(Text)
  | in_proc
  | no_folder  // It leads to a file or to nothing, or can't be followed any further.

// Returns where an absolute path ends, and reports each folder that it enters.
// - An error is a failure, since there may be a release beyond it.
// - `..` drops the last name. That's exact, since each name so far was seen to be a real folder.
//   It also keeps the result a real path, which callers compare as text.
// - It stops at /proc. What's there differs for each process, and much of it is closed, so one link
//   to /dev/stdout would otherwise hold up all pruning.
pub fn resolve(path: Str, on_folder: fn(Identity)) -> End {
  follow("", path, (folder, name, _) => {
    if name == ".." { return :go_up }
    if folder.is_empty() and name == "proc" { return :stop(:in_proc) }
    next = system.any_path("{folder}/{name}")
    found = io.stat_no_follow(next) else return :stop(:no_folder)
    match found.kind {
      :folder => {
        on_folder(Identity { device: found.device, inode: found.inode })
        :enter
      }
      :link => :follow_link(file_details.link_target(next))
      else => :stop(:no_folder)
    }
  })
}

// Returns the points that a path in the site passes, for as far as it can be followed.
// - An error only ends the route, since it may already have met the other one.
// - `..` is left to the kernel, since the site's own path may go through links. So is a link that
//   can't be read.
// - /proc needs no rule of its own, since what's closed there is just such an error.
pub fn waypoints(site_path: Path, path: Str) -> Set<Waypoint> {
  var passed = Set<Waypoint>()
  _ = follow("{site_path}", path, (folder, name, later_names) => {
    found = (io.stat(system.any_path("{folder}/")) catch _ { none }) else return :stop(:no_folder)
    identity = Identity { device: found.device, inode: found.inode }
    passed.add(Waypoint { folder: identity, names: later_names + [name] })
    target = file_details.link_target(system.any_path("{folder}/{name}")) catch _ { return :enter }
    :follow_link(target)
  })

  passed
}

// What to do about the next name in a path.
type Move = enter | go_up | follow_link(target: List<u8>) | stop(End)

// `look` is given the folder so far, which is "" for the root, the next name, and the names after
// that one, last first.
fn follow<E>(start: Str, path: Str, look: fn(Str, Str, [Text]) -> Move fails E) -> End {
  var folder = Text(start), names = names_last_first(path), link_count = 0
  while names.pop() is some(name) {
    match look(folder, name, names) {
      :enter => folder.add("/{name}")
      :go_up => folder = folder.cut_last('/').0
      :follow_link(link) => {
        link_count += 1
        if link_count > max_links { return :no_folder }
        target = system.decode_file_name(link)
        if target.starts_with("/") { folder.clear() }
        names.append(names_last_first(target))
      }
      :stop(end) => return end
    }
  }

  :folder(if folder.is_empty() { "/" } else { folder })
}

fn names_last_first(path: Str) -> List<Text> {
  path.split('/').filter(name => name is not "" | ".").map(name => Text(name)).reversed()
}
