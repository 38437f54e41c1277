// A site that this run has locked, and each change that can be made to it. Locking and the trash
// are parts of this module, so that nothing outside it can get at the locked folder.
part lock, trash

import error
import file_details
import file_trees
import io
import json
import ./checks { Phase, Verdict }
import ./config { Config, SharedPath }
import ./copying
import ./history { History, Number, Replaced }
import ./layout {
  history_file, incoming_folder, link_name, old_trash_folder, release_folder, release_path,
  releases_folder, trash_prefix,
}
import ./output { say }
import ./reach { Reach }
import ./reading { read_first_snapshot, read_history, read_snapshot }
import ./shared_paths
import ./snapshot { Snapshot }

// A site that this run alone may change.
pub type Site { pub readonly config: Config, path: Path, top: io.Folder, lock: io.Lock }

pub fn Site.open(take locked: LockedSite) -> Site {
  claim never uses files except [files.read, io.Folder.make_folders, io.Folder.sync]

  // The link, the history and the releases that this run sees are synced.
  claim if succeeds {
    every folder in ["", ".flip", "releases"] { io.Folder.sync(path: folder) returned _ }
  }

  LockedSite { config, path, top, lock, .. } = take locked

  // A run that was killed may have renamed something without syncing it. This run is about to rely
  // on what it sees, so that has to survive a power cut.
  for folder in [".flip", releases_folder] {
    top.make_folders(folder)
    top.sync(folder)
  }

  top.sync()
  Site { config, path, top, lock }
}

pub fn Site.snapshot(self) -> Snapshot { read_snapshot(@top, @path) }

// Every change to the history goes through here, and is durable when this returns.
pub fn Site.record(self, change: fn(edit History) fails Replaced) {
  claim if succeeds { io.Folder.save(path: history_file, durable: true) returned _ }

  var history = read_history(@top)
  change(edit history)
  @top.save(history_file, json.pretty(json.encode(history)) + "\n")
}

// Copies the build to where `install` takes it from, and connects its shared paths.
pub fn Site.stage(self, build: Path, number: Number) {
  if file_details.metadata_in(@top, release_folder(number)) is not none {
    fail error.other("releases/{number} isn't in the history, so move it away first")
  }

  shared_paths.require_all(@path, @config.shared)
  original = io.Folder.open_to_read(build)
  if io.is_within("{@path}/.flip/incoming", build) {
    fail error.other("the site is inside the built folder")
  }

  @top.remove_tree(incoming_folder)
  @top.make_folders(incoming_folder)
  {
    incoming = @top.subfolder(incoming_folder)
    copying.copy_build(original, incoming)
    for path in @config.shared { shared_paths.connect(incoming, path) }
    @top.sync_tree(incoming_folder)
  } catch e {
    @top.remove_tree(incoming_folder)  // It may be what filled the disk.
    fail e
  }
}

// One rename makes the release appear, so no folder in releases/ is ever partly copied.
pub fn Site.install(self, number: Number) {
  @top.rename_new(incoming_folder, release_folder(number))
}

pub fn Site.run_checks(self, phase: Phase, number: Number) -> Verdict {
  claim if succeeds and result is :passed {
    checks.run(site_path: @path, config: @config, phase: phase, number: number) returned :passed
  }

  checks.run(@path, @config, phase, number, () => require_in_place(@top, @path))
}

// A path that can't be followed, such as a loop of links, isn't connected either.
pub fn Site.find_unconnected(self, number: Number) -> List<SharedPath> {
  claim if succeeds and result.is_empty() {
    every path in @config.shared {
      shared_paths.is_connected(site_path: @path, number: number, path: path) returned true
    }
  }

  var found = List<SharedPath>()
  for path in @config.shared {
    is_connected = shared_paths.is_connected(@path, number, path) catch _ { false }
    if not is_connected { found.push(path) }
  }

  require_in_place(@top, @path)
  found
}

// Connects each shared path where this release has nothing, or an empty folder. A path that can't
// be connected isn't a failure, since the site still has to go back.
pub fn Site.reconnect(self, number: Number) {
  // None of these can remove or overwrite a file.
  claim never uses files except [
    files.read,
    io.Folder.make_folders,
    io.Folder.remove_folder_if_empty,
    FileControl.any_link_in,
    io.Folder.sync,
  ]

  for path in @config.shared {
    {
      is_connected = shared_paths.is_connected(@path, number, path)
      require_in_place(@top, @path)
      release = @top.subfolder(release_folder(number))
      if not is_connected { shared_paths.connect_if_vacant(release, path) }
      shared_paths.sync_link(release, path)  // A run that was killed may have made it.
    } catch io.Error(e) {
      say("can't connect {path} in release {number}: {e}")
    }
  }
}

// Makes what the checks wrote in a release durable, since it may not run without that.
pub fn Site.sync_release(self, number: Number) {
  claim if succeeds { io.Folder.sync_tree(path: "releases/{number}") returned _ }

  @top.sync_tree(release_folder(number))
}

// One rename replaces the link, so there's no moment without one.
pub fn Site.flip(self, number: Number) {
  // The new link names this release, whose folder has just been found.
  claim before io.Folder.rename(_, _, _, _, _) {
    io.Folder.subfolder(path: "releases/{number}") returned _
      and last copying.make_link(_, _, target) returned _
      and target == "releases/{number}".bytes
  }

  claim if succeeds { io.Folder.rename(to: "current", durable: true) returned _ }

  _ = @top.subfolder(release_folder(number))  // This fails if the folder has gone.
  @top.remove(".flip/next", durable: false)
  copying.make_link(@top.subfolder(".flip"), "next", release_folder(number))
  @top.rename(".flip/next", link_name)
}

pub fn Site.find_reach(self, in_use: [Number]) -> Reach {
  var reach = Reach.find(@path)
  reach.add_releases(@path, in_use)
  require_in_place(@top, @path)
  reach
}

pub fn Site.is_reached(self, reach: Reach, number: Number) -> Bool {
  is_reached = reach.touches(release_path(@path, number))
  require_in_place(@top, @path)
  is_reached
}

// Returns a shared path whose files are in this release, and not in shared/.
pub fn Site.find_unshared(self, number: Number) -> SharedPath? {
  release = release_path(@path, number)
  found = @config.shared.first_where(path => shared_paths.is_kept_in(release, path))
  require_in_place(@top, @path)
  found
}
