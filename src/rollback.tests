import exec { Script }
import server/scenarios { main_host, run_command, start_command, wait, write_file }
import ./helpers {
  deploy, fail_next, kill_during, live_version, make_link, next_check, rejections, remove_tree,
  roll_back, start_until_check, states, with_releases,
}

with scenarios

test "rollbacks step back through the proven releases, and then refuse" {
  with_releases(2, () => {
    fail_next(each("unit", "smoke"))
    expect deploy("bad") == 1 and deploy("4") == 0

    expect roll_back() == 0 and live_version() == "2"
    expect roll_back() == 0 and live_version() == "1"
    expect roll_back() == 2 and live_version() == "1"
    expect states() == [:proven, :rejected, :rejected, :rejected]
  })
}

test "a release that was rolled back never returns" {
  with_releases(2, () => {
    expect roll_back() == 0
    expect deploy("3") == 0 and roll_back() == 0 and live_version() == "1"
  })
}

test "rollback skips a release that someone deleted" {
  with_releases(3, () => {
    remove_tree("site/releases/2")
    expect roll_back() == 0 and live_version() == "1"
  })
}

test "a rollback says so if its target fails the checks" {
  with_releases(2, () => {
    fail_next("smoke")
    expect roll_back() == 3 and live_version() == "1" and states() == [:proven, :rejected]
  })
}

test "a rollback is refused while a deploy is running" {
  with_releases(1, () => {
    process = start_until_check("smoke", "site deploy build")
    expect run_command("site rollback").stderr == "flip: another run is changing this site\n"
    expect process.wait_for_exit(1m) == 0 and states() == [:proven, :proven]
  })
}

test "a rollback that can't save its rejection doesn't move the link" {
  with_releases(2, () => {
    main_host().edit_disk(disk => disk.free_bytes = 0)
    expect roll_back() == 2 and live_version() == "2" and states() == [:proven, :proven]
  })
}

test "rollback skips a release whose folder was replaced by a file or a link" {
  with_releases(3, () => {
    remove_tree("site/releases/2")
    if each(true, false) {
      write_file("site/releases/2", "")
    } else {
      make_link("3", "site/releases/2")
    }

    expect roll_back() == 0 and live_version() == "1"
  })
}

test "a rollback waits for a run that ends within a second" {
  with_releases(1, () => {
    next_check("smoke", Script { steps: [:sleep(800ms)] })
    process = start_command("site deploy build")
    wait(500ms)
    expect process.exit_code() is none
    expect roll_back() == 0 and live_version() == "1" and process.exit_code() == 0
  })
}

test "a rollback's reason is reported, and status shows it on one line" {
  (option, said, shown) = each(
    ("", "rolled back", "rolled back"),
    ("--reason 'it overcharges'", "it overcharges", "it overcharges"),
    ("--reason 'two\nlines'", `two\x0alines`, "two\u{fffd}lines"),
  )
  with_releases(2, () => {
    result = run_command("site rollback {option}")
    expect result.exit_code == 0
    expect result.stderr == "flip: rejecting release 2: {said}\nflip: went back to release 1\n"
    expect run_command("site status").stdout.contains("  ({shown})\n")
  })
}

test "a blank reason is refused" {
  with_releases(2, () => {
    command = each("rollback", "rollback --to 1", "reject 2")
    result = run_command("site {command} --reason '{each("", " ", "\t\n", "\u{a0}")}'")
    expect result.exit_code == 2 and result.stderr.contains("blank") and rejections() == []
  })
}

test "what a rollback's recovery rejects gets recovery's reason" {
  with_releases(2, () => {
    kill_during("unit", "site deploy build")
    expect run_command("site rollback --reason slow").exit_code == 0
    expect rejections() == ["2 slow", "3 its deploy was interrupted"]
  })
}

test "after a kill just before the flip, a rollback rejects only that release, with no target" {
  count = each(1, 2)
  with_releases(count, () => {
    kill_during("smoke", "site deploy build")
    make_link("releases/{count}", "site/current")  // This undoes the flip.
    expect roll_back() == 0 and live_version() == "{count}"
    expect rejections() == ["{count + 1} its deploy was interrupted"]
  })
}
