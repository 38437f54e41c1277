// Calls prune.stet directly on a fake disk, which is quick enough for generated links. Tests of
// whole commands belong in pruning.tests.
import exec { FakeExec, FakeStreams, Script, Scripts }
import io
import system { FakeDisk }
import ./generated_links { Link, lay_out, link }
import ./helpers { visible }
import ./output { Output }

with Fs, Disk, FileInfo, FileControl = five_proven_releases()
with Exec, Scripts = FakeExec.new(), Net = FakeStreams.new()

const places: [Str; 6] = [
  "shared", "releases/1", "releases/2/media", "releases/3", "releases/4/media", "releases/5",
]

// Pruning leaves the last three, and whatever they or shared/ need.
fn five_proven_releases() -> FakeDisk {
  var disk = FakeDisk.new()
  disk.write_file("site/flip.json", `{"keep": 3}`)
  for place in places { disk.write_file("site/{place}/cat.png", "cat") }
  disk
}

// With `..`, a release could link by way of releases/ itself, which README.md lists as a limit.
type DownwardLink = Link where not it.ending.goes_up
type Links = List<DownwardLink> where it.size <= 10
type Release = Int where 1 <= it <= 5

fn open_site() -> Site {
  site = Site.open(site.LockedSite.open("site"))
  site.record((edit history) => {
    for number in 1..=5 {
      history.add_prepared(number, "build", Moment.epoch())
      history.mark_tried(number)
      history.mark_proven(number)
    }
  })

  site
}

fn prune_with_output(site: Site) {
  Exec.register("/bin/sh", Script {})
  output.with_pipes(pipes => with Output = pipes {
    prune(site) catch e { panic("{e}") }
  })
}

test "pruning changes nothing that the site shows, or would after a rollback" (
  links: Links,
  live: Release,
  by_way_of: Release?,
) {
  site = open_site()
  link("site/current", "releases/{by_way_of.map(number => "{number}/../") else ""}{live}")
  lay_out(links, "/here/site", places)

  in_use = ["shared", "current", "releases/3", "releases/4", "releases/5"]
  before = in_use.map(path => visible("site/{path}", 4))
  prune_with_output(site)
  expect in_use.map(path => visible("site/{path}", 4)) == before
}

test "pruning makes room on a full disk" {
  site = open_site()
  link("site/current", "releases/5")
  Fs.free_bytes = 0

  // A new folder needs a block on a real disk, though not on the fake.
  Fs.mkdir_above.answer_next(:failed(:full))
  prune_with_output(site)
  expect io.make_folders("new") fails io.Error { reason: :full, .. }
  expect io.list_names("site/releases") == ["3", "4", "5"] and io.list_names("site/.flip").size == 1
}
