import exec { Script }
import server/scenarios { main_host, run_command, write_file }
import ./helpers {
  build, checks_run, deploy, fail_next, kill_during, live_version, make_link, move_and_link,
  names_in, next_check, rejections, remove_tree, roll_back, set_keep, start_until_check, states,
  with_releases, with_site,
}
import ./history { State }

with scenarios

fn recover() -> Int { run_command("site recover").exit_code }

test "a trial that was killed is finished" {
  with_releases(1, () => {
    kill_during("smoke", "site deploy build")
    expect live_version() == "2" and states() == [:proven, :tried]
    expect recover() == 0 and live_version() == "2" and states() == [:proven, :proven]
    expect checks_run().last_items(2) == ["smoke 2", "smoke 2"]
  })
}

test "a trial that was killed goes back if its checks now fail" {
  with_releases(1, () => {
    kill_during("smoke", "site deploy build")
    fail_next("smoke")
    expect recover() == 1 and live_version() == "1" and states() == [:proven, :rejected]
  })
}

test "a deploy that was killed before the flip is rejected" {
  with_releases(1, () => {
    kill_during("unit", "site deploy build")
    expect recover() == 0 and live_version() == "1" and states() == [:proven, :rejected]
  })
}

test "a deploy first finishes the last one's trial" {
  with_releases(1, () => {
    kill_during("smoke", "site deploy build")
    expect deploy("3") == 0 and states() == [:proven, :proven, :proven]
  })
}

test "a rollback ends a trial that was killed, without proving it" {
  with_releases(1, () => {
    kill_during("smoke", "site deploy build")
    expect roll_back() == 0 and live_version() == "1" and states() == [:proven, :rejected]
    expect checks_run().last_items(2) == ["smoke 2", "smoke 1"]
  })
}

test "repeating a rollback that was killed doesn't go back twice" {
  with_releases(3, () => {
    kill_during("smoke", "site rollback")
    expect roll_back() == 0 and live_version() == "2"
    expect checks_run().last_items(2) == ["smoke 2", "smoke 2"]
  })
}

test "a link that's gone, or has lost its folder, is put on the newest proven release" {
  with_releases(2, () => {
    (removed, version) = each(("site/current", "2"), ("site/releases/2", "1"))
    remove_tree(removed)
    expect recover() == 0 and live_version() == version
  })
}

test "a kill after a lost link is restored doesn't skip the checks, which may be the restart" {
  with_releases(2, () => {
    remove_tree("site/current")
    kill_during("smoke", "site recover")
    count = checks_run().size
    expect run_command("site {each("recover", "rollback")}").exit_code == 0
    expect checks_run()[count..] == ["smoke 2"]
    expect live_version() == "2" and states() == [:proven, :proven]
  })
}

test "prune first finishes a trial that was killed" {
  with_releases(1, () => {
    kill_during("smoke", "site deploy build")
    (code, state, version) = each((0, State.proven, "2"), (1, State.rejected, "1"))
    next_check("smoke", Script { code })
    expect run_command("site prune").exit_code == code
    expect live_version() == version and states() == [:proven, state]
  })
}

test "a rollback after a deploy that was killed before the flip goes back one release" {
  with_releases(2, () => {
    kill_during("unit", "site deploy build")
    expect roll_back() == 0 and live_version() == "1"
    expect states() == [:proven, :rejected, :rejected]
  })
}

test "a failed trial whose rejection couldn't be saved is rejected by the next run" {
  with_releases(2, () => {
    build("bad")
    process = start_until_check("smoke", "site deploy build", exit_code: 1)
    main_host().edit_disk(disk => disk.free_bytes = 0)
    expect process.wait_for_exit(1m) == 2 and states() == [:proven, :proven, :tried]

    main_host().edit_disk(disk => disk.free_bytes = 1_000_000)
    expect run_command("site {each("recover", "rollback")}").exit_code == 0
    expect live_version() == "2" and states() == [:proven, :proven, :rejected]
  })
}

test "a link that was made by hand, and has lost its folder, is put on the newest proven release" {
  with_releases(2, () => {
    make_link("/here/site/releases/2", "site/current")
    remove_tree("site/releases/2")
    expect recover() == 0 and live_version() == "1"
  })
}

test "recover says so if a first release that failed is still live" {
  with_site(() => {
    fail_next("smoke")
    expect deploy("one") == 3
    result = run_command("site recover")
    expect result.exit_code == 3 and result.stderr == "flip: the live release, 1, is rejected\n"
    expect live_version() == "one" and checks_run() == ["lint 1", "unit 1", "smoke 1"]
  })
}

test "prune still prunes if the link was moved to a release that's rejected or unchecked" {
  with_releases(3, () => {
    build("bad")
    if each(true, false) {
      kill_during("unit", "site deploy build")
    } else {
      fail_next("unit")
      expect deploy("bad") == 1
    }

    make_link("releases/4", "site/current")
    set_keep(1)
    is_stuck = each(false, true)
    if is_stuck { write_file("site/.flip/trash-1/in_the_way", "") }
    result = run_command("site prune")
    expect result.exit_code == if is_stuck { 2 } else { 3 }
    expect result.stderr.contains("the live release, 4, is rejected") and live_version() == "bad"
    expect names_in("site/releases").join(" ") == if is_stuck { "1 3 4" } else { "3 4" }
  })
}

test "prune doesn't leave a live release that was moved, with a link in its place" {
  with_releases(3, () => {
    move_and_link(3)
    result = run_command("site prune")
    expect live_version() == "3"
    expect result.exit_code == 2 and result.stderr.contains("releases/3")
  })
}

test "recover and prune say so if the only proven release has lost its folder" {
  with_releases(1, () => {
    remove_tree("site/releases/1")
    result = run_command("site {each("recover", "prune")}")
    expect result.exit_code == 3 and result.stderr == "flip: no release is live\n"
    expect deploy("2") == 0 and live_version() == "2"
  })
}

test "a killed trial whose link or folder is then removed goes back once" {
  with_releases(1, () => {
    kill_during("smoke", "site deploy build")
    remove_tree(each("site/current", "site/releases/2"))
    count = checks_run().size
    result = run_command("site recover")
    expect checks_run()[count..] == ["smoke 1"] and result.stderr.count("went back") == 1
    expect result.exit_code == 0 and live_version() == "1"
    expect rejections() == ["2 its deploy was interrupted"]
  })
}
