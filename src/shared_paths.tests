// Calls shared_paths.stet directly. Tests of whole commands belong in connecting.tests.
import system { FakeDisk }

test "a shared file is found after one look at it is denied, but not if every look is" {
  var disk = FakeDisk.new()
  disk.write_file("site/shared/.env", "")
  with Fs, Disk, FileInfo, FileControl = edit disk {
    FileInfo.stat.answer_next(:failed(:denied))
    require_all("site", [".env"])

    Fs.denied = ["site/shared/.env"]
    expect require_all("site", [".env"]) fails io.Error { reason: :denied, .. }
  }
}
