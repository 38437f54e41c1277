// The steps that the commands in deploy.stet are made of.
import io
import system
import ./checks { Phase, Verdict }
import ./history { Number }
import ./outcome { Outcome }
import ./output { say }
import ./site { Site }

pub const interrupted = "its deploy was interrupted"

// The history gets the release before its folder appears, so a kill can't leave a folder in
// releases/ that nothing knows about.
pub fn prepare(site: Site, build: Path) -> Number {
  number = site.snapshot().history.next_number()
  site.stage(build, number)
  source = io.real_path(build)
  now = Clock.now()
  site.record((edit history) => history.add_prepared(number, source, now))
  site.install(number)
  say("prepared release {number}")
  number
}

// Proves the live release, or else rejects it and goes back.
pub fn finish_trial(site: Site, number: Number) -> Outcome {
  :failed(reason) = judge(site, :after, number) else {
    site.record((edit history) => history.mark_proven(number))
    say("release {number} is proven")
    return :done
  }

  start_going_back(site, [number], reason) catch e {
    // The bad release may be what filled the disk, and it mustn't stay live for that. The next run
    // will see that it was tried and isn't live, and reject it then.
    _ = flip_back_and_check(site)
    fail e
  }

  if finish_going_back(site) == :done { :rejected } else { :unhealthy }
}

// Gives the verdict on one half of a trial.
pub fn judge(site: Site, phase: Phase, number: Number) -> Verdict {
  if site.run_checks(phase, number) is :failed(reason) { return :failed(reason) }
  unconnected = site.find_unconnected(number)
  if phase == :after and site.snapshot().live != number {
    return :failed("it stopped being live during its checks")
  }

  if unconnected.is_empty() { return :passed }
  reasons = unconnected.map(path => "the shared path {path} wasn't connected {phase} the flip")
  :failed(reasons.join(", and "))
}

pub fn reject(site: Site, numbers: [Number], reason: Str) {
  say_rejected(numbers, reason)
  site.record((edit history) => history.reject_all(numbers, reason))
}

// Whatever the cause, going back starts with this one save. The rejections are in it, before the
// link moves, so a kill can't leave one of those releases as a rollback target.
//
// `abandons_deploy` also rejects the release of any unfinished deploy, or recovery would go back a
// second time for it. That's only right if there's a release to go back to, since otherwise the
// unfinished one may yet pass its trial.
pub fn start_going_back(site: Site, numbers: [Number], reason: Str, abandons_deploy: Bool = false) {
  say_rejected(numbers, reason)
  abandoned = if abandons_deploy {
    site.snapshot().history.undecided().filter(number => not numbers.has(number))
  } else {
    List<Number>()
  }

  say_rejected(abandoned, interrupted)
  site.record((edit history) => {
    history.reject_all(numbers, reason)
    history.reject_all(abandoned, interrupted)
    history.start_going_back()
  })
}

pub fn finish_going_back(site: Site) -> Outcome {
  outcome = flip_back_and_check(site)
  site.record((edit history) => history.finish_going_back())
  outcome
}

// The checks run after this flip too, since one of them may be what restarts the application. If
// they fail, the cause is probably outside the release, so it stays proven and live. Otherwise a
// database that's down would get every release rejected in turn.
fn flip_back_and_check(site: Site) -> Outcome {
  target = site.snapshot().way_back() else {
    say("there's no proven release to go back to, so the link stays as it is")
    return :unhealthy
  }

  site.reconnect(target)
  site.flip(target)
  say("went back to release {target}")
  verdict = site.run_checks(:after, target)
  if verdict is :failed(reason) {
    say("release {target} stays live, but {system.unquoted_line(reason)}")
  }

  unconnected = site.find_unconnected(target)
  for path in unconnected {
    say("release {target} stays live, but the shared path {path} isn't connected")
  }

  if verdict is :passed and unconnected.is_empty() { :done } else { :unhealthy }
}

fn say_rejected(numbers: [Number], reason: Str) {
  for number in numbers {
    say("rejecting release {number}: {system.unquoted_line(reason)}")
  }
}
