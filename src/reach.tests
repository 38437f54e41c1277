import file_details
import system { FakeDisk }
import ./generated_links { Link, lay_out, link }
import ./helpers { visible }

with Fs, Disk, FileInfo, FileControl = three_releases()

fn three_releases() -> FakeDisk {
  var disk = FakeDisk.new()
  for number in 1..=3 { disk.files["site/releases/{number}/media/cat.png"] = [] }
  for folder in ["site/shared/uploads/deep", "disk"] { disk.files["{folder}/dog.png"] = [] }
  disk
}

fn reached() -> List<Int> {
  reach = Reach.find("site")
  [1, 2, 3].filter(number => reach.touches("site/releases/{number}"))
}

test "plain shared files reach no release" { expect reached() == [] }

test "a link deep in a shared folder reaches a release, however it's spelled" {
  link(
    "site/shared/uploads/deep/old",
    each(
      "../../../releases/2",
      "../../../releases/2/media/cat.png",
      "/here/site/releases/2/media/",
      "/../here/disk/..//site/releases/2/media",
    ),
  )
  expect reached() == [2]
}

test "a release that only holds a link in the chain is reached" {
  link("site/shared/media", "../releases/1/more")
  link("site/releases/1/more", "/here/disk")
  expect reached() == [1]
}

test "links are followed out of the site and back, and from release to release" {
  link("site/shared/media", "/here/disk")
  link("disk/old", "../site/releases/1/media")
  link("site/releases/1/media/older", "../../3/media/cat.png")
  link("site/releases/1/unreached", "../2")
  expect reached() == [1, 3]
}

test "after a link, .. is the parent of where it led" {
  link("site/shared/jump", "/here/disk")
  link("site/shared/media", "jump/../site/releases/3")
  expect reached() == [3]
}

test "shared/ may itself be a link" {
  io.remove_tree("site/shared")
  link("site/shared", "releases/1/media")
  expect reached() == [1]
}

test "loops and dangling links end the search" {
  link("site/shared/self", "self")
  link("site/shared/uploads/up", "..")
  link("site/shared/nowhere", "missing/file")
  link("site/shared/too_far", "uploads/deep/dog.png/more")
  expect reached() == []
}

test "a link is followed as far as /proc, and no further" {
  io.make_folders("/proc/7")
  link("/proc/7/cwd", "/here/site/releases/2")
  link("site/shared/media", "../releases/1/more")
  link("site/releases/1/more", each("/proc", "/proc/7/cwd/media", "/here/../proc/7"))
  expect reached() == [1]
}

test "a folder that's only named like /proc is searched" {
  folder = each("/process", "/here/proc", "/here/site/shared/proc")
  io.make_folders(system.any_path(folder))
  link("site/shared/media", folder)
  link("{folder}/old", "/here/site/releases/2")
  expect reached() == [2]
}

test "a link to a folder above the releases reaches them all" {
  link("site/shared/all", each("../releases", "..", "/"))
  expect reached() == [1, 2, 3]
}

test "a shared folder that can't be read isn't taken to be harmless" {
  file_details.chmod("site/shared/uploads/deep", 0)
  expect Reach.find("site") fails io.Error { reason: :denied, .. }
}

test "a chain of links reaches a release for as long as Linux would follow it" {
  (length, expected) = each((40, List<Int>.filled(1, 2)), (41, List<Int>()))
  link("site/shared/media", "/here/disk/2")
  for step in 2..length { link("disk/{step}", "{step + 1}") }
  link("disk/{length}", "../site/releases/2/media/cat.png")
  expect reached() == expected
  is_readable = (io.stat("site/shared/media") catch _ { none }) is not none
  expect is_readable == (length == 40)
}

test "a read that fails never hides a release" {
  link("site/shared/media", "/here/disk")
  link("disk/old", "../site/releases/1/more")
  link("site/releases/1/more", "../3")
  passing_count = each(0..=200)
  Fs.failing_calls = [passing_count]
  found = reached() catch io.Error(_) {
    expect passing_count < 200  // So no call was left out.
    return
  }

  expect found == [1, 3] and passing_count > 0
}

type Links = List<Link> where it.size <= 10

test "removing the releases that aren't reached changes nothing that shared/ shows" (links: Links) {
  lay_out(links, "/here", [
    "site/shared",
    "site/shared/uploads",
    "disk",
    "site/releases/1",
    "site/releases/2/media",
    "site/releases/3",
  ])

  before = visible("site/shared", 4)
  kept = reached()
  for number in 1..=3 {
    if not kept.has(number) { io.remove_tree("site/releases/{number}") }
  }

  expect visible("site/shared", 4) == before
}

// Tests can't make a bind mount. A folder that's moved after the search looks the same, since it
// has one inode at both paths.
fn reach_with_uploads_mounted_in_two() -> Reach {
  reach = Reach.find("site")
  io.rename("site/shared/uploads", "site/releases/2/media/uploads")
  reach
}

test "a release is reached if a shared folder is mounted from inside it" {
  reach = reach_with_uploads_mounted_in_two()
  expect reach.touches("site/releases/2") and not reach.touches("site/releases/1")
}

test "a folder in a release that can't be listed may hide a shared one" {
  reach = reach_with_uploads_mounted_in_two()
  file_details.chmod("site/releases/2/media", 0o300)
  expect reach.touches("site/releases/2") fails io.Error { reason: :denied, .. }
}
