// These tests run the real main on a simulated machine.
import exec { Script }
import file_details
import server/scenarios { CommandResult, main_host, run_command, write_file }
import ./helpers { make_link, read_through, remove_tree }

with scenarios

const two_releases = """
  \{"releases": [
    \{"number": 1, "state": "proven", "source": "a", "prepared_at": "2027-01-05T10:00:00.250Z"},
    \{"number": 2, "state": "proven", "source": "b", "prepared_at": "2027-01-06T10:00:00Z"}
  ]}
  """

fn with_two_releases(scene: fn()) {
  scenarios.run(main, autostart: false, () => {
    write_file("site/.flip/history.json", two_releases)
    for number in 1..=2 { write_file("site/releases/{number}/app", "") }
    scene()
  })
}

test "status shows the live release, however the link spells it" {
  with_two_releases(() => {
    make_link(each("releases/2", "../site/releases/2", "/here/site/releases/2/"), "site/current")
    expect run_command("site status") == CommandResult {
      stdout: """
        live: 2
        rollback target: 1

        2  proven    2027-01-06T10:00:00Z  b
        1  proven    2027-01-05T10:00:00Z  a

        """,
    }
  })
}

test "a link to anything but a release in the history is refused" {
  with_two_releases(() => {
    for folder in ["releases/3", "other/2"] { write_file("site/{folder}/app", "") }
    if each(false, true) { remove_tree("site/releases/2") }
    make_link(each("releases/3", "other/2", "releases", "lost/2", "releases/2/2"), "site/current")
    result = run_command("site status")
    expect result.exit_code == 2 and result.stderr.contains("isn't a release in the history")
  })
}

test "a damaged history isn't taken for an empty one" {
  with_two_releases(() => {
    write_file("site/.flip/history.json", two_releases.first_bytes(40))
    result = run_command("site status")
    expect result.exit_code == 2 and result.stderr.contains(`history.json" is damaged`)
  })
}

test "a history that can't be read isn't taken for an empty one" {
  with_two_releases(() => {
    main_host().run_function(() => file_details.chmod("site/.flip/history.json", 0))
    result = run_command("site status")
    expect result.exit_code == 2 and result.stderr.contains("history.json")
  })
}

test "a folder called current is refused, and not replaced" {
  with_two_releases(() => {
    write_file("site/flip.json", "\{}")
    write_file("site/current/app", "by hand")
    Exec.register("/bin/sh", Script {})
    result = run_command("site {each("status", "recover", "rollback", "prune")}")
    expect result.exit_code == 2 and result.stderr.contains("current isn't a link")
    expect read_through("site/current/app") == "by hand"
  })
}

test "how the link is spelled makes no difference to a command, whatever has been lost" {
  start = each("", "./", "../site/", "/here/site/", "/here/alias/")
  target = "{start}releases{each("/", "//")}2{each("", "/")}"
  lost = each("nothing", "releases/1", "releases/2", "releases")
  with_two_releases(() => {
    make_link("site", "alias")
    remove_tree("site/{lost}")
    make_link("releases/2", "site/current")
    expected = run_command("site status")
    make_link(target, "site/current")
    expect run_command("site status") == expected
  })
}

test "the help gives each form of a request" {
  with_two_releases(() => {
    help = run_command("--help").stdout
    expect help.contains(each("rollback --to N", "reject N...", "--reason TEXT", "--dry-run"))
  })
}
