import exec { FakeExec, FakeStreams, Script, Scripts }
import file_details
import io
import system { FakeDisk }
import ./helpers { visible }
import ./output { Output }

with Fs, Disk, FileInfo, FileControl = five_proven_releases()
with Exec, Scripts = FakeExec.new(), Net = FakeStreams.new()

// Pruning leaves the last three, and whatever they or shared/ need.
fn five_proven_releases() -> FakeDisk {
  var disk = FakeDisk.new()
  disk.write_file("site/flip.json", `{"keep": 3}`)
  for place in Place.all { disk.write_file("site/{place.path}/cat.png", "cat") }
  disk
}

// The folders that a generated link can be in, and the names that its target can end with.
table Place | path: Str {
  shared    | "shared"
  one       | "releases/1"
  two       | "releases/2/media"
  three     | "releases/3"
  four      | "releases/4/media"
  five      | "releases/5"
}

table Ending | path: Str {
  folder     | ""
  file       | "/cat.png"
  first      | "/first"
  second     | "/second"
}

data Link { place: Place, is_first: Bool, leads_to: Place, ending: Ending, is_absolute: Bool }
type Links = List<Link> where it.size <= 10
type Release = Int where 1 <= it <= 5

fn link(at: Str, target: Str) {
  io.remove(system.any_path(at))
  file_details.make_symlink(system.any_path(target), system.any_path(at))
}

fn open_site() -> Site {
  site = Site.open(site.LockedSite.open("site"))
  site.record((edit history) => {
    for number in 1..=5 {
      history.add_prepared(number, "build", Moment.epoch())
      history.mark_tried(number)
      history.mark_proven(number)
    }
  })

  site
}

fn prune_with_output(site: Site) {
  Exec.register("/bin/sh", Script {})
  output.with_pipes(pipes => with Output = pipes {
    prune(site) catch e { panic("{e}") }
  })
}

test "pruning changes nothing that the site shows, or would after a rollback" (
  links: Links,
  live: Release,
  by_way_of: Release?,
) {
  site = open_site()
  link("site/current", "releases/{by_way_of.map(number => "{number}/../") else ""}{live}")
  for made in links {
    at = "site/{made.place.path}/{if made.is_first { "first" } else { "second" }}"
    top = if made.is_absolute {
      "/here/site/"
    } else {
      "../".repeat(made.place.path.count("/") + 1)
    }

    link(at, "{top}{made.leads_to.path}{made.ending.path}")
  }

  in_use = ["shared", "current", "releases/3", "releases/4", "releases/5"]
  before = in_use.map(path => visible("site/{path}", 4))
  prune_with_output(site)
  expect in_use.map(path => visible("site/{path}", 4)) == before
}

test "pruning makes room on a full disk" {
  site = open_site()
  link("site/current", "releases/5")
  Fs.free_bytes = 0

  // A new folder needs a block on a real disk, though not on the fake.
  Fs.mkdir_above.answer_next(:failed(:full))
  prune_with_output(site)
  expect io.make_folders("new") fails io.Error { reason: :full, .. }
  expect io.list_names("site/releases") == ["3", "4", "5"] and io.list_names("site/.flip").size == 1
}
