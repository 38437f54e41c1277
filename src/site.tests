import system { FakeDisk }

with Fs, Disk, FileInfo, FileControl = one_release()

fn one_release() -> FakeDisk {
  var disk = FakeDisk.new()
  disk.files["site/flip.json"] = copy "\{}".bytes
  disk.files["site/releases/1/app"] = []
  disk
}

test "the link isn't flipped to a release that has no folder" {
  site = Site.open(LockedSite.open("site"))
  site.flip(1)
  io.save("site/releases/3", "a file")
  expect site.flip(each(2, 3)) fails io.Error { .. }
  expect file_details.link_target("site/current") == "releases/1".bytes
}
