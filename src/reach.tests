import system { FakeDisk }

with Fs, Disk, FileInfo, FileControl = three_releases()

fn three_releases() -> FakeDisk {
  var disk = FakeDisk.new()
  for number in 1..=3 { disk.files["site/releases/{number}/media/cat.png"] = [] }
  for folder in ["site/shared/uploads/deep", "disk"] { disk.files["{folder}/dog.png"] = [] }
  disk
}

fn link(at: Str, target: Str) {
  file_details.make_symlink(system.any_path(target), system.any_path(at))
}

fn reached() -> List<Int> {
  reach = Reach.find("site")
  [1, 2, 3].filter(number => reach.touches("site/releases/{number}"))
}

test "plain shared files reach no release" { expect reached() == [] }

test "a link deep in a shared folder reaches a release, however it's spelled" {
  link(
    "site/shared/uploads/deep/old",
    each(
      "../../../releases/2",
      "../../../releases/2/media/cat.png",
      "/here/site/releases/2/media/",
      "/../here/disk/..//site/releases/2/media",
    ),
  )
  expect reached() == [2]
}

test "a release that only holds a link in the chain is reached" {
  link("site/shared/media", "../releases/1/more")
  link("site/releases/1/more", "/here/disk")
  expect reached() == [1]
}

test "links are followed out of the site and back, and from release to release" {
  link("site/shared/media", "/here/disk")
  link("disk/old", "../site/releases/1/media")
  link("site/releases/1/media/older", "../../3/media/cat.png")
  link("site/releases/1/unreached", "../2")
  expect reached() == [1, 3]
}

test "after a link, .. is the parent of where it led" {
  link("site/shared/jump", "/here/disk")
  link("site/shared/media", "jump/../site/releases/3")
  expect reached() == [3]
}

test "shared/ may itself be a link" {
  io.remove_tree("site/shared")
  link("site/shared", "releases/1/media")
  expect reached() == [1]
}

test "loops and dangling links end the search" {
  link("site/shared/self", "self")
  link("site/shared/uploads/up", "..")
  link("site/shared/nowhere", "missing/file")
  link("site/shared/too_far", "uploads/deep/dog.png/more")
  expect reached() == []
}

test "a link to a folder above the releases reaches them all" {
  link("site/shared/all", each("../releases", "..", "/"))
  expect reached() == [1, 2, 3]
}

test "a shared folder that can't be read isn't taken to be harmless" {
  file_details.chmod("site/shared/uploads/deep", 0)
  expect Reach.find("site") fails io.Error { reason: :denied, .. }
}
