// A simulated machine with a site in site/ and a built folder in build/.
import exec { Script }
import file_details
import io
import json
import system
import server/scenarios {
  HostProcess, kill, main_host, read_file, run_command, start_command, wait, write_file,
}
import ./history
import ./main

with scenarios

const config = `
  {
    "shared": ["public/uploads"],
    "checks_before": ["lint", "unit"],
    "checks_after": ["smoke"],
    "check_timeout_seconds": 60
  }
  `

pub fn with_site(scene: fn()) {
  scenarios.run(main.main, autostart: false, () => {
    write_file("site/flip.json", config)
    write_file("site/shared/public/uploads/cat.png", "cat")
    Exec.register("/bin/sh", Script {})
    scene()
  })
}

// Each release is proven, and its version is its number. The last is live.
pub fn with_releases(count: Int, scene: fn()) {
  with_site(() => {
    add_releases(count)
    build("{count + 1}")
    scene()
  })
}

// Deploys this many more good releases, each with its number as its version.
pub fn add_releases(count: Int) {
  first = states().size + 1
  for number in first..first + count { expect deploy("{number}") == 0 }
}

// Both files have the version, so that a test can tell a whole release from a part or a mixture.
pub fn build(version: Str) {
  for name in ["app", "lib/code"] { write_file("build/{name}", version) }
}

// Returns the exit code.
pub fn deploy(version: Str) -> Int {
  build(version)
  run_command("site deploy build").exit_code
}

pub fn roll_back() -> Int { run_command("site rollback").exit_code }

// Reads a file as a web server would, through any links.
pub fn read_through(path: Str) -> Text? {
  main_host().run_function(() => {
    io.read_text(system.any_path(path)) catch io.Error { reason: :missing, .. } { none }
  })
}

// Returns the version in a release's folder, and fails the test unless the release is whole.
pub fn version_in(folder: Str) -> Text {
  version = read_through("{folder}/app") else panic("{folder} has no release")
  expect read_through("{folder}/lib/code") == version
  version
}

pub fn live_version() -> Text { version_in("site/current") }

pub fn names_in(folder: Str) -> List<Text> {
  main_host().run_function(() => io.list_names(system.any_path(folder)))
}

// Replaces whatever is at `at`.
pub fn make_link(target: Str, at: Str) {
  main_host().run_function(() => {
    io.remove_tree(system.any_path(at))
    file_details.make_symlink(system.any_path(target), system.any_path(at))
    io.sync_parent(system.any_path(at))
  })
}

// Moves a release's folder out of the site, and leaves a link to it.
pub fn move_and_link(number: Int) {
  main_host().run_function(() => io.rename("site/releases/{number}", "moved-{number}"))
  make_link("../../moved-{number}", "site/releases/{number}")
}

// Checks pass, unless a test says otherwise.
pub fn next_check(line: Str, script: Script) { Exec.register_once("/bin/sh", script, [line]) }

pub fn fail_next(line: Str) { next_check(line, Script { code: 1 }) }

// Returns while the command is in the middle of this check, which later exits with this code.
pub fn start_until_check(line: Str, command: Str, exit_code: Int = 0) -> HostProcess {
  next_check(line, Script { code: exit_code, steps: [:sleep(30s)] })
  process = start_command(command)
  wait(10s)
  process
}

// Kills the command in the middle of this check, which leaves the site in need of recovery.
pub fn kill_during(check: Str, command: Str) {
  expect start_until_check(check, command).exit_code() is none
  expect run_command("site status").stdout.contains("another run is changing this site")
  kill()
  expect run_command("site status").stdout.contains("needs recovery")
}

// Returns each check's line and how it was started, and leaves out the shells that pass on output.
pub fn started_checks() -> List<(Text, exec.Start)> {
  var found = List<(Text, exec.Start)>()
  for index, words in Exec.calls {
    if not words.has("flip-output") { found.push((words[3], Exec.start_settings[index])) }
  }

  found
}

// Returns each check that has run, with the release that it ran for, as in "smoke 2".
pub fn checks_run() -> List<Text> {
  started_checks().map(((line, start)) => "{line} {start.env[1].value}")
}

fn saved_releases() -> List<history.Release> {
  saved = read_file("site/.flip/history.json") else return []
  json.decode<history.History>(saved).releases
}

pub fn states() -> List<history.State> { saved_releases().map(release => release.state) }

// Returns each rejected release with its reason, as in "2 rolled back".
pub fn rejections() -> List<Text> {
  saved_releases().filter_map(release => "{release.number} {try release.rejection}")
}

pub fn remove_tree(path: Str) {
  main_host().run_function(() => io.remove_tree(system.any_path(path)))
}

pub fn make_folder(path: Str) {
  main_host().run_function(() => io.make_folders(system.any_path(path)))
}

pub fn set_keep(count: Int, max_age_days: Int? = none) {
  age = max_age_days.map(days => "\"max_age_days\": {days},") else ""
  write_file("site/flip.json", config.replace("\{", "\{\"keep\": {count},{age}"))
}

// Describes what the disk itself finds at a path and a few levels below it, through any links.
pub fn visible(path: Str, depth: Int) -> List<Text> {
  found = (io.stat(system.any_path(path)) catch _ { none }) else return []
  var lines: List<Text> = ["{path} {found.inode}"]
  if found.kind == :folder and depth > 0 {
    for name in io.list_names(system.any_path(path)) {
      lines += visible("{path}/{name}", depth - 1)
    }
  }

  lines
}

// Leaves out the folder's own path, so that it can be compared with another.
pub fn describe_folder(path: Str) -> List<Text> {
  main_host().run_function(() => visible(path, 3).map(line => Text(line.trim_prefix(path))))
}

// Returns all that a command which changes nothing has to leave as it is.
pub fn describe_site() -> (List<Text>, Text?, List<Text>) {
  files = main_host().run_function(() => visible("site", 5))
  (files, read_file("site/.flip/history.json"), checks_run())
}
