// Takes a release from a built folder to being live.
import io
import ./history { Number }
import ./site { Site }

pub fn deploy(site: Site, build: Path) {
  number = prepare(site, build)
  site.record((edit history) => history.mark_tried(number))
  site.flip(number)
  say("release {number} is live")
}

// The history gets the release before its folder appears, so a kill can't leave a folder in
// releases/ that nothing knows about.
fn prepare(site: Site, build: Path) -> Number {
  number = site.snapshot().history.next_number()
  site.stage(build, number)
  source = io.real_path(build)
  now = Clock.now()
  site.record((edit history) => history.add_prepared(source, now))
  site.install(number)
  say("prepared release {number}")
  number
}

fn say(line: LogLine) { Log.line("flip: {line}") }
