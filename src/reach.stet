// Finds the folders that a site's shared paths, and its releases in use, depend on.
//
// A link anywhere in those may lead into an old release, directly or by way of other links and
// folders.
import file_trees
import io
import system
import ./history { Number }
import ./layout { link_name, release_folder, releases_folder }
import ./route { End, Identity }

pub type Reach {
  passed: Set<Identity> = Set(),  // Every folder that a link goes through or into.
  searched: Set<Identity> = Set(),
  has_whole_site: Bool = false,
}

// Fails if any part can't be read, since there may be a link in that part.
pub fn Reach.find(site_path: Path) -> Reach {
  top = io.real_path(site_path)
  var reach = Reach {}, waiting = List<Text>()
  if reach.follow("{top}/shared") is :folder(shared) { waiting.push(shared) }

  while waiting.pop() is some(folder) {
    // This saves searching the whole machine after a link to /.
    if io.is_within(site_path, system.any_path(folder)) { return Reach { has_whole_site: true } }
    for link in reach.search(folder) {
      if reach.follow(link) is :folder(linked) { waiting.push(linked) }
    }
  }

  reach
}

// Adds what `current` and these releases lead to. A build may link to any part of the machine, so
// only folders in releases are searched, and a link is followed only as far as this user can go.
pub fn Reach.add_releases(edit self, site_path: Path, numbers: [Number]) {
  top = io.real_path(site_path)
  _ = @follow("{top}/{link_name}")

  var waiting = numbers.map(number => "{top}/{release_folder(number)}")
  while waiting.pop() is some(folder) {
    for link in @search(folder) {
      end = @follow(link) catch io.Error { reason: :denied | :invalid, .. } { :no_folder }
      if end is :folder(linked) and linked.starts_with("{top}/{releases_folder}/") {
        waiting.push(linked)
      }
    }
  }
}

// Whether anything depends on this folder, or on one below it. Fails if a part can't be listed,
// since a shared folder may be mounted from there.
pub fn Reach.touches(self, folder: Path) -> Bool {
  var is_touched = @has_whole_site
  file_trees.walk(folder, entry => {
    if entry.event is :failed(reason) { fail file_trees.error_at(entry, reason) }
    if identity_of_folder(entry) is some(identity) and @passed.has(identity) { is_touched = true }
    if is_touched { :stop } else { :enter }
  })

  is_touched
}

// Notes the folders in a tree that hasn't been searched yet, and returns the paths of its links.
fn Reach.search(edit self, folder: Str) -> List<Text> {
  var links = List<Text>()
  file_trees.walk(system.any_path(folder), entry => {
    if entry.event is :failed(reason) { fail file_trees.error_at(entry, reason) }
    if entry.event is :found(:link) {
      links.push("{folder}/{system.decode_file_name(entry.relative_path)}")
    }

    if identity_of_folder(entry) is some(identity) {
      if @searched.has(identity) { return :skip }
      @searched.add(identity)
      @passed.add(identity)
    }

    :enter
  })

  links
}

// Notes each folder on the way along an absolute path.
fn Reach.follow(edit self, path: Str) -> End { route.resolve(path, folder => @passed.add(folder)) }

fn identity_of_folder(entry: file_trees.WalkEntry) -> Identity? {
  if entry.event is not :found(:folder) { return none }
  found = try file_trees.metadata_of(entry)
  Identity { device: found.device, inode: found.inode }
}
