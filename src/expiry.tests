import server/scenarios { CommandResult, day, move_clock, read_file, run_command, write_file }
import ./helpers {
  add_releases, deploy, fail_next, live_version, make_link, names_in, read_through, remove_tree,
  roll_back, set_keep, with_releases,
}

with scenarios

// Each release is proven and has expired, though `keep` would leave them all. The last is live.
fn with_expired(count: Int, scene: fn()) {
  with_releases(count, () => {
    set_keep(10, max_age_days: 30)
    move_clock(31 * day)
    scene()
  })
}

fn folders() -> Text { names_in("site/releases").join(" ") }

// Returns the releases that are left.
fn prune() -> Text {
  expect run_command("site prune").exit_code == 0
  folders()
}

test "prune removes expired releases, even the latest, and leaves the history as it is" {
  with_expired(3, () => {
    fail_next("unit")
    expect deploy("4") == 1
    move_clock(31 * day)
    history = read_file("site/.flip/history.json")
    expect run_command("site prune") == CommandResult {
      stderr: """
        flip: pruned release 1, which had expired
        flip: pruned release 4, which had expired

        """,
    }

    expect folders() == "2 3" and read_file("site/.flip/history.json") == history
    expect run_command("site status").stdout.count("[removed]") == 2
    expect roll_back() == 0 and live_version() == "2"
  })
}

test "a successful deploy prunes expired releases, and no other command does" {
  with_expired(5, () => {
    for command in ["status", "recover", "rollback", "reject 4", "rollback --to 2"] {
      expect run_command("site {command}").exit_code == 0
    }

    fail_next("smoke")
    expect deploy("6") == 1 and folders() == "1 2 3 4 5 6"
    expect deploy("7") == 0 and folders() == "2 7"
  })
}

test "without the setting, no release expires" {
  with_releases(4, () => {
    move_clock(10_000 * day)
    expect prune() == "1 2 3 4"
  })
}

test "an expired release counts toward keep, and being young doesn't save one from it" {
  with_releases(1, () => {
    move_clock(-40 * day)
    expect deploy("2") == 0
    move_clock(40 * day)
    expect deploy("3") == 0 and deploy("4") == 0
    set_keep(each(1, 3), max_age_days: 30)
    expect run_command("site prune") == CommandResult {
      stderr: "flip: pruned release 1\nflip: pruned release 2, which had expired\n",
    }
  })
}

test "a release with a time in the future hasn't expired" {
  with_expired(4, () => {
    move_clock(-1000 * day)
    expect prune() == "1 2 3 4"
  })
}

test "an expired release stays while shared/ or a release in use links to it" {
  with_releases(1, () => {
    move_clock(31 * day)
    add_releases(3)
    set_keep(5, max_age_days: 30)
    link = "site/{each("shared", "releases/2", "releases/3", "releases/4")}/old"
    make_link("/here/site/releases/1/app", link)
    expect prune() == "1 2 3 4" and read_through(link) == "1"
    remove_tree(link)
    expect prune() == "2 3 4"
  })
}

test "an expired release stays while the live one or its target links to it, though those expired" {
  with_expired(4, () => {
    link = "site/releases/{each(3, 4)}/old"
    make_link("../1/app", link)
    expect prune() == "1 3 4" and read_through(link) == "1"
  })
}

test "expired releases don't keep each other by their links" {
  with_expired(4, () => {
    make_link("../2/app", "site/releases/1/other")
    make_link("../1/app", "site/releases/2/other")
    expect prune() == "3 4"
  })
}

test "an expired release stays while it has files of its own at a shared path" {
  with_expired(4, () => {
    remove_tree("site/releases/1/public/uploads")
    write_file("site/releases/1/public/uploads/dog.png", "dog")
    expect prune() == "1 3 4"
  })
}
