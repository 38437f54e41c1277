import server/scenarios { CommandResult, main_host, run_command, write_file }
import ./helpers {
  checks_run, deploy, describe_site, fail_next, kill_during, live_version, make_link, names_in,
  read_through, rejections, remove_tree, set_keep, start_until_check, states, with_releases,
}

with scenarios

// Returns the exit code, and the checks that the command ran.
fn run(command: Str) -> (Int, Text) {
  count = checks_run().size
  exit_code = run_command("site {command}").exit_code
  (exit_code, checks_run()[count..].join(", "))
}

// Its dry run is refused in the same way.
fn expect_refused(command: Str, why: Str) {
  was = describe_site()
  refusal = CommandResult { exit_code: 2, stderr: "flip: {why}\n" }
  for option in ["--dry-run", ""] { expect run_command("site {command} {option}") == refusal }
  expect describe_site() == was
}

test "rejecting the live release and others goes back with one flip" {
  with_releases(4, () => {
    expect run_command("site reject {each("3 4", "4 3", "3 4 3")}") == CommandResult {
      stderr: """
        flip: rejecting release 4: rejected by hand
        flip: rejecting release 3: rejected by hand
        flip: went back to release 2

        """,
    }

    expect live_version() == "2" and checks_run().last_items(2) == ["smoke 4", "smoke 2"]
  })
}

test "rejecting other releases, with or without a folder, runs no check and prunes nothing" {
  with_releases(4, () => {
    remove_tree("site/releases/2")
    set_keep(1)
    expect run("reject 2") == (0, "") and run("reject 2 3 --reason slow") == (0, "")
    expect rejections() == ["2 rejected by hand", "3 slow"]
    expect live_version() == "4" and names_in("site/releases") == ["1", "3", "4"]
  })
}

test "a request says when no rollback target is left, and repeating it needs no room" {
  with_releases(2, () => {
    command = "site {each("reject 1", "reject 2", "rollback --to 1")}"
    warning = "flip: the site has no rollback target\n"
    result = run_command(command)
    expect result.exit_code == 0 and result.stderr.ends_with(warning)
    main_host().edit_disk(disk => disk.free_bytes = 0)
    expect run_command(command) == CommandResult { stderr: warning }
  })
}

test "a refused reject names the releases at fault, and doesn't even recover" {
  with_releases(3, () => {
    remove_tree("site/releases/1")
    kill_during(each("unit", "smoke"), "site deploy build")
    expect_refused("reject 99 2 5 0 -1 99", "the history has no release -1, 0, 5, 99")
    expect_refused("reject 3 2", "rejecting 2, 3 would leave no proven release with a folder")
    remove_tree("site/releases")
    expect_refused("reject 1", "there's no proven release with a folder")
    expect run("reject") == (2, "")
  })
}

test "a refusal makes no folder in a new site" {
  command = each("reject 1", "rollback --to 1")
  with_releases(0, () => expect_refused(command, "the history has no release 1"))
}

test "reject connects and checks the release that it goes back to, as any rollback does" {
  with_releases(3, () => {
    remove_tree("site/releases/1/public")
    fail_next("smoke")
    expect run("reject 2 3") == (3, "smoke 1") and states() == [:proven, :rejected, :rejected]
    expect live_version() == "1" and read_through("site/current/public/uploads/cat.png") == "cat"
  })
}

test "rejecting a release whose trial was killed doesn't run its checks" {
  with_releases(2, () => {
    kill_during("smoke", "site deploy build")
    expect run("reject 3") == (0, "smoke 2") and rejections() == ["3 rejected by hand"]
  })
}

test "a trial that fails in recovery doesn't go back to a release that was named" {
  with_releases(2, () => {
    kill_during("smoke", "site deploy build")
    fail_next("smoke")
    expect run("reject 2 --reason slow") == (1, "smoke 3, smoke 1")
    expect rejections() == ["2 slow", "3 the check `smoke` exited with 1 after the flip"]
  })
}

test "a lost link isn't restored to a release that was named" {
  with_releases(3, () => {
    remove_tree("site/current")
    expect run("reject 3") == (0, "smoke 2") and live_version() == "2"
  })
}

test "going back also ends a killed deploy that isn't live, with no second flip" {
  with_releases(3, () => {
    kill_during(each("unit", "smoke"), "site deploy build")
    make_link("releases/3", "site/current")
    is_killed = each(false, true)
    if is_killed { kill_during("smoke", "site reject 3") }
    expect run(if is_killed { "recover" } else { "reject 3" }) == (0, "smoke 2")
    expect rejections() == ["3 rejected by hand", "4 its deploy was interrupted"]
  })
}

test "rejecting a deploy that was killed before it was tried leaves nothing to recover" {
  with_releases(2, () => {
    kill_during("unit", "site deploy build")
    expect run("reject 3") == (0, "") and rejections() == ["3 rejected by hand"]
  })
}

// Releases 1 and 2 are proven and 3 is tried, but the link is back on 2.
fn with_abandoned_trial(scene: fn()) {
  with_releases(2, () => {
    kill_during("smoke", "site deploy build")
    make_link("releases/2", "site/current")
    scene()
  })
}

test "rejecting a tried release that isn't live checks the live one, and exits as recover does" {
  (command, reason) = each(
    ("recover", "its deploy was interrupted"),
    ("reject 3", "rejected by hand"),
    ("rollback --to 2", "rolled back"),
  )
  with_abandoned_trial(() => {
    remove_tree("site/releases/2/public")
    exit_code = each(0, 3)
    if exit_code == 3 { fail_next("smoke") }
    expect run(command) == (exit_code, "smoke 2") and run(command) == (0, "")
    expect live_version() == "2" and rejections() == ["3 {reason}"]
    expect read_through("site/current/public/uploads/cat.png") == "cat"
  })
}

test "rejecting a tried release goes back once, if the live one is named too or has gone" {
  with_abandoned_trial(() => {
    if each(false, true) { remove_tree("site/current") }
    expect run(each("reject 2 3", "rollback --to 1")) == (0, "smoke 1") and live_version() == "1"
  })
}

test "rejecting a tried release takes the link off a rejected one, as recover does" {
  with_releases(2, () => {
    expect run("rollback").0 == 0
    kill_during("smoke", "site deploy build")
    make_link("releases/2", "site/current")
    expect run(each("recover", "reject 3")) == (0, "smoke 1") and live_version() == "1"
  })
}

test "the next run finishes a killed request that rejected a tried release" {
  with_abandoned_trial(() => {
    command = each("reject 3", "rollback --to 2")
    kill_during("smoke", "site {command}")
    expect run(each(command, "recover", "rollback", "prune")) == (0, "smoke 2")
    expect live_version() == "2" and states() == [:proven, :proven, :rejected]
  })
}

test "a rejected release that's live is reported, and is only left if it's named" {
  with_releases(2, () => {
    fail_next("unit")
    expect deploy("3") == 1
    make_link("releases/3", "site/current")
    expect run("reject 1") == (3, "") and live_version() == "3"
    expect run("reject 3") == (0, "smoke 2") and live_version() == "2"
  })
}

test "rollback --to rejects every newer release, whatever its state, and checks only its target" {
  with_releases(5, () => {
    expect run("reject 4 --reason slow") == (0, "")
    remove_tree("site/releases/3")
    kill_during(each("unit", "smoke"), "site deploy build")
    if each(false, true) { remove_tree("site/current") }
    (option, reason) = each(("", "rolled back"), ("--reason bug", "bug"))
    expect run("rollback --to 2 {option}") == (0, "smoke 2") and run("rollback --to 2") == (0, "")
    expect rejections() == ["3 {reason}", "4 slow", "5 {reason}", "6 {reason}"]
    expect live_version() == "2"
  })
}

test "rollback --to rejects an older release that's live, but never its target" {
  with_releases(4, () => {
    (live, checks, rejected) = each((1, "smoke 3", "1 rolled back, "), (3, "", ""))
    make_link("releases/{live}", "site/current")
    expect run("rollback --to 3") == (0, checks) and live_version() == "3"
    expect rejections().join(", ") == "{rejected}4 rolled back"
  })
}

test "rollback --to finishes a killed rollback, or goes on past it" {
  with_releases(3, () => {
    kill_during("smoke", "site rollback")
    target = each(1, 2)
    expect run("rollback --to {target}") == (0, "smoke {target}") and run("recover") == (0, "")
    expect live_version() == "{target}"
  })
}

test "rollback --to is refused unless its target is proven and has a folder, before any recovery" {
  with_releases(3, () => {
    expect run("reject 2") == (0, "")
    remove_tree("site/releases/1")
    (check, state) = each(("unit", "prepared"), ("smoke", "tried"))
    kill_during(check, "site deploy build")
    expect_refused("rollback --to 1", "release 1 has no folder")
    expect_refused("rollback --to 2", "release 2 is rejected, and not proven")
    expect_refused("rollback --to 4", "release 4 is {state}, and not proven")
    for number in [Int.min_value(), 0, 5, Int.max_value()] {
      expect_refused("rollback --to {number}", "the history has no release {number}")
    }
  })
}

test "a dry run changes nothing, and says what the request then does" {
  (command, rejected, link) = each(
    ("rollback", "reject: 5\n", "live: 4\nrollback target: 3\n"),
    ("rollback --to 3", "reject: 5\nreject: 4\n", "live: 3\nrollback target: 1\n"),
    ("rollback --to 5 --reason bug", "", "live: 5\nrollback target: 4\n"),
    ("reject 1 2 4 3", "reject: 4\nreject: 3\nreject: 1\n", "live: 5\nrollback target: none\n"),
  )
  with_releases(5, () => {
    expect run("reject 2") == (0, "")
    was = describe_site()
    expect run_command("site {command} --dry-run") == CommandResult { stdout: rejected + link }
    expect describe_site() == was
    expect run(command).0 == 0 and run_command("site status").stdout.starts_with(link)
  })
}

test "a dry run doesn't list a live release that's already rejected, and still exits with 0" {
  (command, link) = each(
    ("rollback", "live: 2\nrollback target: 1\n"),
    ("reject 1", "reject: 1\nlive: 3\nrollback target: 2\n"),
  )
  with_releases(3, () => {
    expect run("rollback").0 == 0
    make_link("releases/3", "site/current")
    expect run_command("site {command} --dry-run") == CommandResult { stdout: link }
  })
}

test "a plain rollback's dry run is refused as the rollback is" {
  with_releases(1, () => {
    expect_refused("rollback", "there's no proven release to roll back to")
    remove_tree("site/releases/1")
    expect_refused("rollback", "no release is live")
  })
}

fn each_request() -> Str { each("rollback", "rollback --to 1", "reject 2") }

test "a dry run is refused while another run has the site, or the settings are wrong" {
  with_releases(3, () => {
    command = each_request()
    process = start_until_check("smoke", "site deploy build")
    expect_refused(command, "another run is changing this site")
    expect process.wait_for_exit(1m) == 0

    write_file("site/flip.json", `{"kept": 1}`)
    result = run_command("site {command} --dry-run")
    expect result.exit_code == 2 and result == run_command("site {command}")
  })
}

test "a dry run is refused while the site needs recovery" {
  with_releases(3, () => {
    match each("deploy", "rollback", "link") {
      "deploy" => kill_during(each("unit", "smoke"), "site deploy build")
      "rollback" => kill_during("smoke", "site rollback")
      else => remove_tree("site/current")
    }

    was = describe_site()
    result = run_command("site {each_request()} --dry-run")
    expect result.exit_code == 2 and result.stdout == "" and result.stderr.contains("recovery")
    expect describe_site() == was
  })
}
