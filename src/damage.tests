// Lays out each site that kills and hand edits can leave with two releases, and judges commands by
// what a web server would see.
import exec { Script }
import file_details
import io
import server/scenarios { main_host, run_command, write_file }
import ./helpers {
  build, checks_run, describe_site, live_version, make_link, move_and_link, names_in, read_through,
  remove_tree, start_until_check, states, with_releases, with_site,
}
import ./history { State }

with scenarios

type Folder = in_place | removed | moved | dangling

data Layout { releases: List<(State, Folder)>, link: Int?, is_going_back: Bool }

fn each_layout() -> Layout {
  first = each(
    (State.proven, Folder.in_place),
    (State.proven, Folder.removed),
    (State.proven, Folder.moved),
    (State.rejected, Folder.in_place),
  )
  Layout {
    releases: [first, (each(State.all), each(Folder.all))],
    link: each(none, 1, 2),
    is_going_back: each(false, true),
  }
}

fn with_layout(layout: Layout, scene: fn()) {
  with_site(() => {
    write_file("site/flip.json", `{"checks_after": ["smoke"], "keep": 1}`)
    var entries = List<Text>()
    for index, (state, folder) in layout.releases {
      number = index + 1
      entries.push(
        "\{\"number\": {number}, \"state\": \"{state}\", \"source\": \"build\", "
          + `"prepared_at": "2027-01-05T10:00:00Z"}`
      )

      for name in ["app", "lib/code"] { write_file("site/releases/{number}/{name}", "{number}") }
      match folder {
        :in_place => {}
        :removed => remove_tree("site/releases/{number}")
        :moved => move_and_link(number)
        :dangling => make_link("nowhere", "site/releases/{number}")
      }
    }

    write_file(
      "site/.flip/history.json",
      "\{\"releases\": [{entries.join(",")}], \"is_going_back\": {layout.is_going_back}}",
    )
    if layout.link is some(number) { make_link("releases/{number}", "site/current") }
    build("3")
    scene()
  })
}

fn link_target() -> Text? {
  if not names_in("site").has("current") { return none }
  main_host().run_function(() => file_details.link_target("site/current").utf8_lossy())
}

fn Layout.linked(self) -> (State, Folder)? { @link.map(number => @releases[number - 1]) }

fn Layout.is_refused(self) -> Bool { @linked() is some((:proven, :moved)) }

test "neither recover nor prune leaves a proven release that the link still leads to" {
  layout = each_layout()
  command = each("recover", "prune")
  with_layout(layout, () => {
    served = read_through("site/current/app")
    result = run_command("site {command}")
    if layout.linked() is some((:proven, _)) and served is not none {
      expect live_version() == served
    }

    expect (result.exit_code == 2) == layout.is_refused()
  })
}

test "recover and prune say that no release is live exactly if the site is down, and isn't new" {
  layout = each_layout()
  command = each("recover", "prune")
  if layout.is_refused() { return }
  with_layout(layout, () => {
    result = run_command("site {command}")

    // A link in place of a release that isn't proven doesn't make it live.
    is_served = read_through("site/current/app") is some(number)
      and layout.releases[(number.to_int() else 0) - 1].1 == :in_place
    is_down = not is_served and (layout.link is not none or states().has(:proven))
    expect result.stderr.contains("no release is live") == is_down
    if not is_down { return }

    expect result.exit_code == 3 and link_target() == layout.link.map(number => "releases/{number}")
    if command == "prune" and layout.releases[0].1 == :in_place {
      expect not names_in("site/releases").has("1")
    }

    expect run_command("site deploy build").exit_code == 0 and live_version() == "3"
  })
}

test "recovery goes back at most once, whichever command does it" {
  layout = each_layout()
  command = each("recover", "rollback", "prune", "deploy build", "reject 1", "reject 2")
  with_layout(layout, () => {
    if each(false, true) { Exec.register("/bin/sh", Script { code: 1 }, ["smoke"]) }
    result = run_command("site {command}")

    // A deploy may go back again for its own release.
    (recovery, _) = result.stderr.cut_text("prepared release 3")
    expect recovery.count("went back") <= 1
    checks = checks_run()
    trial = checks.find("smoke 3") else checks.size
    expect checks[..trial].all(check => checks[..trial].count(other => other == check) == 1)
    if result.exit_code != 2 {
      expect not run_command("site status").stdout.contains("needs recovery")
    }
  })
}

test "every command is refused, and changes nothing, while the live release has been moved" {
  layout = each_layout()
  with_layout(layout, () => {
    if not layout.is_refused() {
      expect run_command("site status").exit_code == 0
      return
    }

    was = describe_site()
    for command in [
      "status",
      "recover",
      "prune",
      "deploy build",
      "rollback",
      "rollback --dry-run",
      "rollback --to 1",
      "rollback --to 2 --dry-run",
      "reject 1",
      "reject 2",
      "reject 2 --dry-run",
    ] {
      result = run_command("site {command}")
      expect result.exit_code == 2 and result.stdout == ""
      expect result.stderr.contains("releases/{layout.link else 0}") and describe_site() == was
    }
  })
}

test "a moved release is refused however the link spells it, until it's moved back" {
  with_releases(2, () => {
    move_and_link(2)
    make_link(each("releases/2/", "../site/releases/2", "/here/site/releases/2"), "site/current")
    result = run_command("site prune")
    expect result.exit_code == 2 and result.stderr.contains("releases/2")

    remove_tree("site/releases/2")
    main_host().run_function(() => io.rename("moved-2", "site/releases/2"))
    expect run_command("site prune").exit_code == 0 and live_version() == "2"
  })
}

test "the live release has gone if a link in its place leads to no folder" {
  with_releases(2, () => {
    make_link(each("nowhere", "2", "1/app", "1/app/below", "x".repeat(300)), "site/releases/2")
    expect run_command("site recover").exit_code == 0 and live_version() == "1"
  })
}

test "the live release hasn't gone just because a link in its place can't be followed" {
  with_releases(2, () => {
    write_file("private/2/app", "2")
    make_link("/here/private/2", "site/releases/2")
    main_host().run_function(() => file_details.chmod("private", 0))
    result = run_command("site recover")
    expect result.exit_code == 2 and result.stderr.contains("releases/2")
    main_host().run_function(() => file_details.chmod("private", 0o755))
    expect read_through("site/current/app") == "2"
  })
}

test "a release that's moved while the site goes back to it stays live" {
  with_releases(3, () => {
    write_file("site/flip.json", `{"checks_after": ["smoke"]}`)  // A move would cut a shared path.
    remove_tree("site/current")
    command = each("recover", "prune", "rollback", "reject 1")
    process = start_until_check("smoke", "site {command}")
    move_and_link(3)
    expect process.wait_for_exit(1m) == 0 and live_version() == "3"
  })
}
