// These tests try a kill, a power cut and a failing disk at each of a command's file operations.
import exec { Script }
import io
import sim
import server/scenarios { check_concurrent, day, main_host, move_clock, power_loss, run_command }
import ./helpers {
  add_releases, build, checks_run, deploy, kill_during, live_version, make_folder, make_link,
  names_in, read_through, rejections, remove_tree, set_keep, start_until_check, states, version_in,
  with_releases, with_site,
}

with scenarios

// Returns the command's exit code, once the site has been checked and has recovered.
fn run_with_faults(command: Str) -> Int {
  exit_code = simulate(() => run_command(command)).exit_code
  expect_whole()
  expect run_command("site recover").exit_code is 0 | 1
  recovered = (live_version(), states())
  expect recovered.1.all(state => state is :proven | :rejected)

  power_loss()
  expect_whole()
  expect (live_version(), states()) == recovered
  exit_code
}

fn expect_whole() {
  _ = live_version()
  for name in names_in("site/releases") { _ = version_in("site/releases/{name}") }
  expect read_through("site/current/public/uploads/cat.png") == "cat"
}

test "whatever fails in a deploy, the site ends on a whole, proven release" {
  with_releases(1, () => {
    exit_code = run_with_faults("site deploy build")
    expect live_version() == if states() == [:proven, :proven] { "2" } else { "1" }
    if exit_code == 0 { expect live_version() == "2" }
    expect deploy("3") == 0 and live_version() == "3"
  })
}

test "whatever fails in the deploy of a bad release, the site ends on the good one" {
  with_releases(1, () => {
    build("bad")
    Exec.register("/bin/sh", Script { code: 1 }, ["smoke"])
    expect simulate(() => run_command("site deploy build")).exit_code != 0
    expect_whole()
    expect run_command("site recover").exit_code is 0 | 3
    expect live_version() == "1" and states().count(state => state != :rejected) == 1
  })
}

test "whatever fails in a rollback, the site goes back one release or none" {
  with_releases(3, () => {
    exit_code = run_with_faults("site rollback")
    if exit_code != 0 and live_version() == "3" {
      expect states() == [:proven, :proven, :proven]
    } else {
      expect live_version() == "2" and states() == [:proven, :proven, :rejected]
    }
  })
}

// Runs a request with faults, and then repeats it. Its own rejections have the reason "bug".
fn check_request(command: Str, final_live: Str, final_rejections: [Text]) {
  (was_live, count) = (read_through("site/current/app"), checks_run().size)
  exit_code = simulate(() => run_command("site {command} --reason bug")).exit_code
  live = read_through("site/current/app")
  expect live == was_live or live == final_live
  if live is not none { expect_whole() }
  made = rejections().filter(line => line.ends_with("bug"))
  expect made == final_rejections.filter(line => line.ends_with("bug"))
    or (made.is_empty() and exit_code != 0 and live == was_live)

  expect run_command("site {command} --reason bug").exit_code == 0
  power_loss()
  expect live_version() == final_live and rejections() == final_rejections
  expect checks_run()[count..].all(check => check == "smoke {final_live}")
  expect not run_command("site status").stdout.contains("needs recovery")
}

test "whatever fails in a request, it rejects all or none, and repeating it finishes it" {
  set_time_limit(120s)
  with_releases(3, () => {
    check_request(each("rollback --to 1", "reject 2 3"), "1", ["2 bug", "3 bug"])
  })
}

test "whatever fails in a request after a killed deploy, repeating it finishes both" {
  set_time_limit(120s)
  with_releases(3, () => {
    kill_during("smoke", "site deploy build")
    if each(true, false) {
      make_link("releases/3", "site/current")
    } else {
      remove_tree("site/current")
    }

    check_request("reject 2 3", "1", ["2 bug", "3 bug", "4 its deploy was interrupted"])
  })
}

test "whatever fails in rejecting releases that aren't live, the link stays" {
  with_releases(4, () => check_request("reject 2 3", "4", ["2 bug", "3 bug"]))
}

test "whatever fails in rejecting a tried release that isn't live, the live one is checked" {
  set_time_limit(120s)
  with_releases(1, () => {
    kill_during("smoke", "site deploy build")
    make_link("releases/1", "site/current")
    count = checks_run().size
    first = simulate(() => run_command("site reject 2"))
    expect run_command("site recover").exit_code == 0
    expect checks_run()[count..].has("smoke 1")
      or (first.exit_code == 3 and first.stderr.contains("`smoke` couldn't be run"))
    expect live_version() == "1" and states() == [:proven, :rejected]
  })
}

test "whatever fails in connecting on the way back, the link lasts or a run has named the path" {
  with_releases(2, () => {
    remove_tree("site/releases/1/public")
    if each(false, true) { make_folder("site/releases/1/public/uploads") }
    said = simulate(() => run_command("site rollback")).stderr + run_command("site recover").stderr
    power_loss()
    expect live_version() == if states() == [:proven, :rejected] { "1" } else { "2" }
    expect read_through("site/current/public/uploads/cat.png") == "cat"
      or said.contains("can't connect")
  })
}

test "whatever fails in recovering from a killed trial, the trial is finished" {
  with_releases(1, () => {
    kill_during("smoke", "site deploy build")
    exit_code = run_with_faults("site recover")
    expect live_version() == if states() == [:proven, :proven] { "2" } else { "1" }
    if exit_code == 0 { expect live_version() == "2" }
  })
}

test "whatever fails in finishing a killed rollback, the site goes back no further" {
  with_releases(3, () => {
    kill_during("smoke", "site rollback")
    _ = run_with_faults("site {each("recover", "rollback")}")
    expect live_version() == "2" and states() == [:proven, :proven, :rejected]
  })
}

test "whatever fails in restoring a lost link, the checks run once it's back" {
  with_releases(2, () => {
    remove_tree("site/current")
    count = checks_run().size
    first = simulate(() => run_command("site recover"))
    expect run_command("site recover").exit_code == 0

    // A check that can't be started has failed, and isn't tried again.
    expect checks_run()[count..].has("smoke 2")
      or (first.exit_code == 3 and first.stderr.contains("`smoke` couldn't be run"))
    expect live_version() == "2" and states() == [:proven, :proven]
  })
}

test "whatever fails in pruning, every release is whole or gone" {
  set_time_limit(120s)
  with_releases(5, () => {
    make_link("../releases/2/lib", "site/shared/old")
    set_keep(1)
    _ = run_with_faults("site prune")
    expect run_command("site prune").exit_code == 0
    expect names_in("site/releases") == ["2", "4", "5"]
      and names_in("site/.flip") == ["history.json"]
  })
}

test "whatever fails in pruning an expired release, it stays proven, and a young one is kept" {
  set_time_limit(120s)
  with_releases(1, () => {
    move_clock(31 * day)
    add_releases(3)
    set_keep(5, max_age_days: 30)
    _ = run_with_faults("site prune")
    expect run_command("site prune").exit_code == 0 and names_in("site/releases") == ["2", "3", "4"]
    expect states() == [:proven, :proven, :proven, :proven]
  })
}

table Command | line: Str {
  deploy      | "site deploy build"
  rollback    | "site rollback"
  prune       | "site prune"
}

test "two commands at once act as if one ran after the other" {
  with_releases(3, () => {
    set_keep(1)
    check_concurrent(each(Command.all).line, each(Command.all).line, reads: ["site status"], busy: [
      "another run",
    ])
  })
}

test "two requests at once act as if one ran after the other, so a proven release is left" {
  set_time_limit(120s)
  with_releases(3, () => {
    other = each("reject 1", "reject 1 --dry-run", "deploy build")
    (first, second) = each(("rollback --to 1", other), (other, "rollback --to 1"))
    check_concurrent("site {first}", "site {second}", reads: ["site status"], busy: ["another run"])
  })
}

test "what the checks wrote in a release survives a power cut" {
  with_site(() => {
    build("one")
    process = start_until_check("unit", "site deploy build")
    main_host().run_function(() => {
      io.save("site/releases/1/lib/compiled", "by a check", durable: false)
    })

    expect process.wait_for_exit(1m) == 0
    main_host().edit_disk(disk => disk.restart(each(0..10)))
    expect read_through("site/current/lib/compiled") == "by a check"
  })
}

test "whatever fails in the first deploy, there's no link or a whole release" {
  with_site(() => {
    build("one")
    exit_code = simulate(() => run_command("site deploy build")).exit_code
    has_link = names_in("site").has("current")
    if has_link { expect_whole() } else { expect exit_code != 0 }
    expect run_command("site recover").exit_code is 0 | 3
    expect deploy("two") == 0 and live_version() == "two"
  })
}

test "two first deploys at once act as if one ran after the other" {
  with_site(() => {
    build("one")
    check_concurrent("site deploy build", "site deploy build", reads: ["site status"], busy: [
      "another run",
    ])
  })
}

test "a run that's refused doesn't take a running trial for a killed one" {
  with_releases(1, () => {
    process = start_until_check(each("unit", "smoke"), "site deploy build")
    was = (live_version(), states(), checks_run())
    expect run_command("site {each("deploy build", "recover", "prune")}").exit_code == 2
    expect (live_version(), states(), checks_run()) == was
    expect process.wait_for_exit(1m) == 0 and states() == [:proven, :proven]
  })
}

test "status works whenever a deploy overtakes it" {
  with_releases(1, () => {
    operation = each(1..=30)
    (status, deployed) =
      sim.pause_at_file_operation(operation, 1m, () => run_command("site status"), _ => deploy("2"))
    if operation == 30 { expect deployed is none }  // So no operation was left out.
    expect status.exit_code == 0
  })
}
