// Runs whole commands that prune. Tests of `max_age_days` belong in expiry.tests, and those that
// call prune.stet directly in prune.tests.
import file_details
import server/scenarios { main_host, run_command, set_disk_fault, start_command, wait, write_file }
import ./helpers {
  add_releases, build, deploy, fail_next, live_version, make_link, names_in, read_through,
  remove_tree, roll_back, set_keep, version_in, with_releases, with_site,
}

with scenarios

test "a deploy leaves the newest five proven releases, and the uploads" {
  with_releases(7, () => {
    expect names_in("site/releases") == ["3", "4", "5", "6", "7"]
    expect read_through("site/current/public/uploads/cat.png") == "cat"
    expect run_command("site status").stdout.count("[removed]") == 2
  })
}

test "a run of failed deploys doesn't push out the live release or its rollback target" {
  with_site(() => {
    set_keep(1)
    add_releases(3)
    for _ in 0..3 {
      fail_next("smoke")
      expect deploy("bad") == 1
    }

    expect run_command("site prune").exit_code == 0
    expect names_in("site/releases") == ["2", "3", "6"]
    expect roll_back() == 0 and live_version() == "2"
  })
}

test "a release stays while a shared path reaches it" {
  with_site(() => {
    set_keep(1)
    add_releases(1)
    make_link("../../../releases/1/app", "site/shared/public/uploads/first")
    add_releases(3)
    expect names_in("site/releases") == ["1", "3", "4"]
    expect read_through("site/current/public/uploads/first") == "1"

    make_link("cat.png", "site/shared/public/uploads/first")
    expect run_command("site prune").exit_code == 0 and names_in("site/releases") == ["3", "4"]
  })
}

test "nothing is pruned if part of shared/ can't be searched, but a deploy still succeeds" {
  with_site(() => {
    set_keep(1)
    write_file("site/shared/private/key", "")
    main_host().run_function(() => file_details.chmod("site/shared/private", 0))
    add_releases(3)
    expect run_command("site prune").exit_code == 2 and names_in("site/releases").size == 3
  })
}

test "a read-only release is pruned, and a folder that isn't a release is left" {
  with_site(() => {
    set_keep(1)
    add_releases(1)
    write_file("site/releases/backup/app", "")
    main_host().run_function(() => {
      file_details.chmod("site/releases/1/lib", 0o555)
      file_details.chmod("site/releases/1", 0o555)
    })

    add_releases(2)
    expect names_in("site/releases") == ["2", "3", "backup"]
    expect names_in("site/.flip") == ["history.json"]
  })
}

test "a release that can't be pruned doesn't hold up the others" {
  with_releases(4, () => {
    set_keep(1)
    write_file("site/.flip/trash-1/in_the_way", "")
    expect run_command("site prune").exit_code == 2 and names_in("site/releases") == ["1", "3", "4"]
  })
}

test "a release that's made live by hand during the search of shared/ isn't pruned" {
  with_releases(4, () => {
    set_keep(1)
    set_disk_fault(:stalled("site/shared/public"))
    process = start_command("site prune")
    wait(10s)
    make_link("releases/1", "site/current")
    set_disk_fault(:ok)
    expect process.wait_for_exit(1m) == 0 and live_version() == "1"
    expect names_in("site/releases") == ["1", "3", "4"]
  })
}

test "a read that fails is never taken for a lost link or a missing release" {
  with_releases(3, () => {
    make_link("releases/1", "site/current")
    set_keep(1)
    passing_count = each(0..=400)
    main_host().edit_disk(disk => disk.failing_calls = [passing_count])
    exit_code = run_command("site prune").exit_code
    main_host().edit_disk(disk => disk.failing_calls = [])
    expect live_version() == "1" and version_in("site/releases/3") == "3"

    // The first few reads only ask where the output goes.
    if passing_count <= 6 {
      expect exit_code == if passing_count < 6 { 0 } else { 2 }
    }

    if passing_count == 400 {
      expect exit_code == 0 and names_in("site/releases") == ["1", "3"]
    }
  })
}

test "a release stays while a folder in it can't be listed" {
  with_releases(4, () => {
    set_keep(1)
    main_host().run_function(() => file_details.chmod("site/releases/1/lib", 0o300))
    expect run_command("site prune").exit_code == 2 and names_in("site/releases") == ["1", "3", "4"]
  })
}

test "a release that's brought back keeps the folder that its links lead into" {
  with_releases(2, () => {
    make_link("/here/site/releases/2/lib", "site/releases/2/static")  // As a check might.
    expect roll_back() == 0
    expect run_command("site deploy site/releases/2").exit_code == 0
    expect read_through("site/current/static/code") == "2"
  })
}

test "a release stays while the link is spelled through it" {
  with_releases(4, () => {
    set_keep(1)
    make_link("releases/1/../4", "site/current")
    expect run_command("site prune").exit_code == 0 and live_version() == "4"
    expect names_in("site/releases") == ["1", "3", "4"]
  })
}

test "a release's link to the site, or to what can't be read, doesn't stop pruning" {
  with_site(() => {
    set_keep(1)
    write_file("private/key", "")
    main_host().run_function(() => file_details.chmod("private", 0))
    build("one")
    too_long = "x".repeat(300)
    make_link(each("/", "../..", "..", "/here/private", "/here/private/key", too_long), "build/out")
    add_releases(3)
    expect names_in("site/releases") == ["2", "3"]
  })
}

test "uploads aren't pruned with a release that was live before their path was shared" {
  with_site(() => {
    write_file("site/flip.json", "\{}")
    add_releases(1)
    set_keep(1)
    write_file("site/releases/1/public/uploads/dog.png", "dog")
    expect deploy("2") == 0 and roll_back() == 3
    expect read_through("site/current/public/uploads/dog.png") == "dog"
    add_releases(2)
    expect read_through("site/releases/1/public/uploads/dog.png") == "dog"
  })
}

test "a release stays until the files at its shared path have been moved out" {
  with_releases(3, () => {
    set_keep(1)
    remove_tree("site/releases/1/public/uploads")
    own = "site/releases/1/public/{each("uploads", "uploads/dog.png")}"
    write_file(own, "dog")
    result = run_command("site prune")
    expect result.exit_code == 0 and result.stderr.contains("keeping release 1")
    expect read_through(own) == "dog"

    remove_tree(own)
    expect run_command("site prune").exit_code == 0 and names_in("site/releases") == ["2", "3"]
  })
}

test "leftovers that can't be removed don't hold up the rest" {
  with_releases(1, () => {
    for name in ["incoming", "trash/7", "trash-8", "trash-9"] {
      write_file("site/.flip/{name}/app", "")
    }

    main_host().run_function(() => file_details.chmod("site/.flip/trash-8", 0o555))
    expect run_command("site prune").exit_code == 2
    expect names_in("site/.flip") == ["history.json", "trash-8"]
  })
}

test "emptying the trash removes only the program's own leftovers" {
  with_releases(1, () => {
    others = [
      "incoming2", "trash-", "trash-+1", "trash--1", "trash-1.bak", "trash-old", "trash7",
      "trashcan",
    ]
    for name in others { write_file("site/.flip/{name}/notes", "mine") }
    for name in ["incoming", "trash", "trash-7", "trash-10"] {
      write_file("site/.flip/{name}/app", "")
    }

    expect run_command("site prune").exit_code == 0
    for name in others { expect read_through("site/.flip/{name}/notes") == "mine" }
    expect names_in("site/.flip").join(" ") == "history.json {others.join(" ")}"
  })
}
