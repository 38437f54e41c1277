import exec { Script }
import server/scenarios { CommandResult, main_host, run_command, start_command, write_file }
import ./helpers {
  build, checks_run, deploy, fail_next, live_version, make_link, next_check, read_through,
  remove_tree, start_until_check, started_checks, states, with_releases, with_site,
}

with scenarios

test "a release that passes every check is proven" {
  with_site(() => {
    expect deploy("one") == 0 and states() == [:proven]
    expect checks_run() == ["lint 1", "unit 1", "smoke 1"]
  })
}

test "a release that fails a check before the flip never goes live" {
  with_releases(1, () => {
    next_check(
      "lint",
      each(Script { code: 1 }, Script { runnable: false }, Script { steps: [:sleep(1h)] }),
    )
    expect deploy("2") == 1 and live_version() == "1" and states() == [:proven, :rejected]
    expect not checks_run().has("unit 2") and not checks_run().has("smoke 2")
  })
}

test "a release that fails a check after the flip is replaced by the last proven one" {
  with_releases(1, () => {
    fail_next("smoke")
    expect run_command("site deploy build") == CommandResult {
      exit_code: 1,
      stderr: """
        flip: prepared release 2
        flip: flipped to release 2
        flip: rejecting release 2: the check `smoke` exited with 1 after the flip
        flip: went back to release 1

        """,
    }

    expect live_version() == "1" and states() == [:proven, :rejected]
    expect checks_run().last_items(2) == ["smoke 2", "smoke 1"]
  })
}

test "an outage doesn't get proven releases rejected" {
  with_releases(2, () => {
    for _ in 0..3 { fail_next("smoke") }
    expect deploy("3") == 3
    expect live_version() == "2" and states() == [:proven, :proven, :rejected]
  })
}

test "a first release that fails after the flip stays live, until another replaces it" {
  with_site(() => {
    fail_next("smoke")
    expect deploy("one") == 3 and live_version() == "one" and states() == [:rejected]
    expect deploy("two") == 0 and live_version() == "two"
  })
}

test "a release isn't proven by checks that ran while another was live" {
  with_releases(1, () => {
    process = start_until_check("smoke", "site deploy build")
    make_link("releases/1", "site/current")
    expect process.wait_for_exit(1m) == 1 and states() == [:proven, :rejected]
  })
}

test "a bad release doesn't stay live because the disk is full" {
  with_releases(1, () => {
    process = start_until_check("smoke", "site deploy build", exit_code: 1)
    expect live_version() == "2"
    main_host().edit_disk(disk => disk.free_bytes = 0)
    expect process.wait_for_exit(1m) == 2 and live_version() == "1"
  })
}

test "a history that's replaced during a deploy stops it before the flip" {
  with_releases(1, () => {
    backup = read_through("site/.flip/history.json") else panic("it was saved")
    build("2")
    process = start_until_check("unit", "site deploy build", exit_code: each(0, 1))
    write_file("site/.flip/history.json", each(backup, `{"releases":[],"is_going_back":false}`))
    expect process.wait_for_exit(1m) == 2 and live_version() == "1"
    expect process.stderr().contains("something else changed the history of release 2")
  })
}

test "each check runs in the folder of the release that it's about, even after going back" {
  with_releases(1, () => {
    fail_next("smoke")
    expect deploy("2") == 1
    expect checks_run().last_items(4) == ["lint 2", "unit 2", "smoke 2", "smoke 1"]
    folders = started_checks().filter_map(((_, start)) => start.folder?.display())
    expect folders == [1, 1, 1, 2, 2, 2, 1].map(number => "site/releases/{number}")
  })
}

test "a release isn't proven if its link or its folder goes during its checks" {
  with_releases(1, () => {
    process = start_until_check("smoke", "site deploy build")
    remove_tree(each("site/current", "site/releases/2"))
    expect process.wait_for_exit(1m) == 1 and states() == [:proven, :rejected]
    expect live_version() == "1"
  })
}

test "a check has no time limit unless one is set" {
  with_site(() => {
    write_file("site/flip.json", `{"checks_after": ["smoke"]}`)
    next_check("smoke", Script { steps: [:sleep(2h)] })
    build("one")
    expect start_command("site deploy build").wait_for_exit(3h) == 0 and states() == [:proven]
  })
}

test "damaged settings aren't taken for a site without checks" {
  with_releases(1, () => {
    write_file("site/flip.json", each("", `{"checks_after": ["smoke"]`, `{"check_after": []}`))
    expect deploy("2") == 2 and live_version() == "1" and states() == [:proven]
  })
}
