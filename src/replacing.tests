// Another site takes the place of the one that a run has locked, as when a backup is restored.
import io
import sim
import server/scenarios { main_host, run_command, write_file }
import ./helpers {
  build, checks_run, deploy, describe_folder, fail_next, make_link, roll_back, set_keep,
  start_until_check, states, version_in, with_site,
}
import ./history { State }

with scenarios

fn move(from: Path, to: Path) { main_host().run_function(() => io.rename(from, to)) }

// In site/, release 1 is live and 2 is rejected. In other/, 1 to 4 are proven and 2 is live.
fn with_two_sites(scene: fn()) {
  with_site(() => {
    for number in 1..=4 { expect deploy("other {number}") == 0 }
    make_link("releases/2", "site/current")
    set_keep(1)
    move("site", "other")

    write_file("site/shared/public/uploads/cat.png", "cat")
    set_keep(1)
    expect deploy("one") == 0 and deploy("two") == 0 and roll_back() == 0
    build("three")
    scene()
  })
}

fn replace_site() {
  move("site", "moved")
  move("other", "site")
}

test "a failed trial doesn't go back by another site's history" {
  with_two_sites(() => {
    process = start_until_check("smoke", "site deploy build", exit_code: 1)
    replace_site()
    _ = process.wait_for_exit(1m)
    fail_next("smoke")
    _ = run_command("moved recover")
    expect version_in("moved/current") == "one"
  })
}

test "whenever a site is replaced, a run changes one site, and by that site's own history" {
  set_time_limit(120s)
  with_two_sites(() => {
    (command, limit) = each(("deploy build", 550), ("rollback", 200), ("prune", 350))
    if command != "deploy build" { expect deploy("three") == 0 }
    if command == "prune" { make_link("releases/1", "site/current") }
    was = (describe_folder("site"), describe_folder("other"))
    operation = each(1..=limit)
    (_, replaced) = sim.pause_at_file_operation(
      operation,
      1m,
      () => run_command("site {command}"),
      _ => replace_site(),
    )
    if replaced is none { return }
    expect operation < limit  // So no operation was left out.

    expect describe_folder("moved") == was.0 or describe_folder("site") == was.1
    expect version_in("moved/current") != "two" and version_in("moved/releases/1") == "one"
  })
}

test "a run stops when its site is replaced, and takes no verdict from that check" {
  with_two_sites(() => {
    (check, state) = each(("lint", State.prepared), ("smoke", State.tried))
    process = start_until_check(check, "site deploy build", exit_code: each(0, 1))
    replace_site()
    expect process.wait_for_exit(1m) == 2 and process.stderr().contains("moved or replaced")
    expect checks_run().last() == "{check} 3"

    move("site", "other")
    move("moved", "site")
    expect states() == [:proven, :rejected, state]
  })
}
