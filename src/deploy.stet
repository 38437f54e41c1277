// Moves a site from one release to another.
import io
import json
import system
import ./checks { Phase, Verdict }
import ./history { History, Number }
import ./output { say }
import ./plan { Plan, release_to_leave }
import ./site { Site }

const interrupted = "its deploy was interrupted"

pub table Outcome | exit_code: u8 {
  done            | 0
  rejected        | 1  // The new release was rejected, and isn't live.
  unhealthy       | 3  // The live release has to be looked at.
}

pub fn deploy(site: Site, build: Path) -> Outcome {
  _ = recover(site)  // Even an unhealthy site gets the new release, which may be the cure.
  number = prepare(site, build)
  if judge(site, :before, number) is :failed(reason) {
    reject(site, number, reason)
    return :rejected
  }

  site.sync_release(number)
  site.record((edit history) => history.mark_tried(number))
  site.flip(number)
  say("flipped to release {number}")
  finish_trial(site, number)
}

pub fn roll_back(site: Site, reason: Str) -> Outcome {
  // Besides finishing an earlier run, it only rejects the live release, and only if there's a
  // release to go back to.
  claim before History.reject(_, number, _) {
    was_seen_undecided(number)
      or (last Site.snapshot returned seen
        and seen.live == number
        and seen.rollback_target() is not none)
  }

  // If the site was already going back, finishing that is the whole rollback.
  claim before History.reject(_, number, _) {
    was_seen_undecided(number)
      or (Site.snapshot.calls.first() is some(first)
        and first.result is some(seen)
        and not seen.history.is_going_back)
  }

  match site.snapshot().next_repair() {
    // The operator has already judged an unfinished trial, so its checks aren't run.
    none | some(:finish_trial(_)) => {}
    some(:reject(_)) => _ = recover(site)
    // This repair is the rollback. Another on top of it would reject a good release.
    some(:go_back | :abandon_trial(_)) => return recover(site)
  }

  start_going_back(site, release_to_leave(site.snapshot()), reason)
  finish_going_back(site)
}

// One save has all of the rejections, and comes before any flip or check. So a kill can't split
// them, and recovery can't go back to one.
pub fn back_out(site: Site, plan: Plan, reason: Str) -> Outcome {
  // The first history that's saved has them all.
  claim before json.encode<History>(saved) {
    Site.record returned _
      or every number in plan.rejections { saved.state_of(number) == :rejected }
  }

  // It also says that the site has to go back, so that the next run does so after a kill.
  claim before json.encode<History>(saved) {
    if plan.goes_back { Site.record returned _ or saved.is_going_back }
  }

  claim before Site.flip(_, _) { are_rejections_saved(plan) }
  claim before Site.run_checks(_, _, _) { are_rejections_saved(plan) }
  claim if succeeds { are_rejections_saved(plan) }

  // No proven release is lost unless it was asked for.
  claim before History.reject(_, number, _) {
    plan.rejections.has(number) or was_seen_undecided(number)
  }

  // The application isn't restarted on any release along the way.
  claim if plan.goes_back {
    Site.flip.calls.size <= 1 and Site.run_checks.calls.size <= 1
  }

  for number in plan.rejections { say_rejected(number, reason) }
  if not plan.goes_back {
    if not plan.rejections.is_empty() {
      site.record((edit history) => history.reject_all(plan.rejections, reason))
    }

    return recover(site)
  }

  // If an unfinished deploy were left to recovery, the site would go back a second time for it.
  abandoned = site.snapshot().history.undecided().filter(number => not plan.rejections.has(number))
  for number in abandoned { say_rejected(number, interrupted) }
  site.record((edit history) => {
    history.reject_all(plan.rejections, reason)
    history.reject_all(abandoned, interrupted)
    history.start_going_back()
  })

  finish_going_back(site)
}

// Finishes or undoes whatever an earlier run left half done.
pub fn recover(site: Site) -> Outcome {
  claim if succeeds {
    last Site.snapshot returned seen and seen.next_repair() is none
  }

  // A release that was proven before the kill isn't rejected, which would go back a second time.
  claim before History.reject(_, number, _) { was_seen_undecided(number) }

  // The link isn't moved off a proven release.
  claim before Site.flip(_, number) {
    last Site.snapshot returned seen
      and if seen.live is some(live) and seen.history.state_of(live) == :proven { number == live }
  }

  var outcome = Outcome.done
  while site.snapshot().next_repair() is some(repair) {
    say("recovering: {repair}")
    match repair {
      :finish_trial(number) => outcome = finish_trial(site, number)
      :abandon_trial(number) => start_going_back(site, number, interrupted)
      :reject(number) => reject(site, number, interrupted)
      :go_back => outcome = go_back(site)
    }
  }

  outcome
}

// An unfinished deploy ends here too, or the site would go back a second time for it. If there's
// nowhere to go, it's left alone, since its release may yet pass its trial.
fn go_back(site: Site) -> Outcome {
  snapshot = site.snapshot()
  abandoned = if snapshot.way_back() is none {
    List<Number>()
  } else {
    snapshot.history.undecided()
  }

  for number in abandoned { say_rejected(number, interrupted) }
  site.record((edit history) => {
    history.reject_all(abandoned, interrupted)
    history.start_going_back()  // If the link was lost, the history doesn't say this yet.
  })

  finish_going_back(site)
}

// The history gets the release before its folder appears, so a kill can't leave a folder in
// releases/ that nothing knows about.
fn prepare(site: Site, build: Path) -> Number {
  number = site.snapshot().history.next_number()
  site.stage(build, number)
  source = io.real_path(build)
  now = Clock.now()
  site.record((edit history) => history.add_prepared(number, source, now))
  site.install(number)
  say("prepared release {number}")
  number
}

// Proves the live release, or else rejects it and goes back.
fn finish_trial(site: Site, number: Number) -> Outcome {
  :failed(reason) = judge(site, :after, number) else {
    site.record((edit history) => history.mark_proven(number))
    say("release {number} is proven")
    return :done
  }

  start_going_back(site, number, reason) catch e {
    // The bad release may be what filled the disk, and it mustn't stay live for that. The next run
    // will see that it was tried and isn't live, and reject it then.
    _ = return_to_proven(site)
    fail e
  }

  if finish_going_back(site) == :done { :rejected } else { :unhealthy }
}

// Gives the verdict on one half of a trial.
fn judge(site: Site, phase: Phase, number: Number) -> Verdict {
  if site.run_checks(phase, number) is :failed(reason) { return :failed(reason) }
  unconnected = site.find_unconnected(number)
  if phase == :after and site.snapshot().live != number {
    return :failed("it stopped being live during its checks")
  }

  if unconnected.is_empty() { return :passed }
  reasons = unconnected.map(path => "the shared path {path} wasn't connected {phase} the flip")
  :failed(reasons.join(", and "))
}

fn reject(site: Site, number: Number, reason: Str) {
  say_rejected(number, reason)
  site.record((edit history) => history.reject(number, reason))
}

// The rejection is saved before the link moves, so a kill can't leave the release as a rollback
// target.
fn start_going_back(site: Site, from: Number, reason: Str) {
  say_rejected(from, reason)
  site.record((edit history) => {
    history.reject(from, reason)
    history.start_going_back()
  })
}

fn finish_going_back(site: Site) -> Outcome {
  outcome = return_to_proven(site)
  site.record((edit history) => history.finish_going_back())
  outcome
}

// The checks run after this flip too, since one of them may be what restarts the application. If
// they fail, the cause is probably outside the release, so it stays proven and live. Otherwise a
// database that's down would get every release rejected in turn.
fn return_to_proven(site: Site) -> Outcome {
  target = site.snapshot().way_back() else {
    say("there's no proven release to go back to, so the link stays as it is")
    return :unhealthy
  }

  site.reconnect(target)
  site.flip(target)
  say("went back to release {target}")
  verdict = site.run_checks(:after, target)
  if verdict is :failed(reason) {
    say("release {target} stays live, but {system.unquoted_line(reason)}")
  }

  unconnected = site.find_unconnected(target)
  for path in unconnected {
    say("release {target} stays live, but the shared path {path} isn't connected")
  }

  if verdict is :passed and unconnected.is_empty() { :done } else { :unhealthy }
}

fn say_rejected(number: Number, reason: Str) {
  say("rejecting release {number}: {system.unquoted_line(reason)}")
}

spec fn was_seen_undecided(number: Int) -> Bool {
  any Site.snapshot(_) returned seen {
    seen.history.releases.any(
      release => release.number == number and release.state is :prepared | :tried
    )
  }
}

spec fn are_rejections_saved(plan: Plan) -> Bool {
  plan.rejections.is_empty()
    or (History.reject_all(numbers: plan.rejections) returned _ and Site.record returned _)
}
