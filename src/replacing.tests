// Another site takes the place of the one that a run has locked, as when a backup is restored.
import io
import server/scenarios { main_host, run_command, write_file }
import ./helpers {
  build, deploy, fail_next, make_link, roll_back, set_keep, start_until_check, version_in,
  with_site,
}

with scenarios

fn move(from: Path, to: Path) { main_host().run_function(() => io.rename(from, to)) }

// In site/, release 1 is live and 2 is rejected. In other/, 1 to 4 are proven and 2 is live.
fn with_two_sites(scene: fn()) {
  with_site(() => {
    for number in 1..=4 { expect deploy("other {number}") == 0 }
    make_link("releases/2", "site/current")
    set_keep(1)
    move("site", "other")

    write_file("site/shared/public/uploads/cat.png", "cat")
    set_keep(1)
    expect deploy("one") == 0 and deploy("two") == 0 and roll_back() == 0
    build("three")
    scene()
  })
}

fn replace_site() {
  move("site", "moved")
  move("other", "site")
}

test "a failed trial doesn't go back by another site's history" {
  with_two_sites(() => {
    process = start_until_check("smoke", "site deploy build", exit_code: 1)
    replace_site()
    _ = process.wait_for_exit(1m)
    fail_next("smoke")
    _ = run_command("moved recover")
    expect version_in("moved/current") == "one"
  })
}
