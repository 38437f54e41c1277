// The commands that move a site from one release to another. They're made of the steps in
// steps.stet, and each of them also deals with what a killed run left.
import json
import ./history { History }
import ./outcome { Outcome }
import ./output { say }
import ./plan { Plan, release_to_leave }
import ./site { Site }
import ./steps { interrupted }

// `deploy BUILD`
pub fn deploy(site: Site, build: Path) -> Outcome {
  _ = recover(site)  // Even an unhealthy site gets the new release, which may be the cure.
  number = steps.prepare(site, build)
  if steps.judge(site, :before, number) is :failed(reason) {
    steps.reject(site, [number], reason)
    return :rejected
  }

  site.sync_release(number)
  site.record((edit history) => history.mark_tried(number))
  site.flip(number)
  say("flipped to release {number}")
  steps.finish_trial(site, number)
}

// A plain `rollback`.
pub fn roll_back(site: Site, reason: Str) -> Outcome {
  // Besides finishing an earlier run, it only rejects the live release, and only if there's a
  // release to go back to.
  claim before History.reject(_, number, _) {
    was_seen_undecided(number)
      or (last Site.snapshot returned seen
        and seen.live == number
        and seen.rollback_target() is not none)
  }

  // If the site was already going back, finishing that is the whole rollback.
  claim before History.reject(_, number, _) {
    was_seen_undecided(number)
      or (Site.snapshot.calls.first() is some(first)
        and first.result is some(seen)
        and not seen.history.is_going_back)
  }

  match site.snapshot().next_repair() {
    // The operator has already judged an unfinished trial, so its checks aren't run.
    none | some(:finish_trial(_)) => {}
    some(:reject(_)) => _ = recover(site)
    // This repair is the rollback. Another on top of it would reject a good release.
    some(:go_back | :abandon_trial(_)) => return recover(site)
  }

  steps.start_going_back(site, [release_to_leave(site.snapshot())], reason)
  steps.finish_going_back(site)
}

// `rollback --to` and `reject`. One save has all of the rejections, and comes before any flip or
// check. So a kill can't split them, and recovery can't go back to one.
pub fn back_out(site: Site, plan: Plan, reason: Str) -> Outcome {
  // The first history that's saved has them all.
  claim before json.encode<History>(saved) {
    Site.record returned _
      or every number in plan.rejections { saved.state_of(number) == :rejected }
  }

  // It also says that the site has to go back, so that the next run does so after a kill.
  claim before json.encode<History>(saved) {
    if plan.goes_back { Site.record returned _ or saved.is_going_back }
  }

  claim before Site.flip(_, _) { are_rejections_saved(plan) }
  claim before Site.run_checks(_, _, _) { are_rejections_saved(plan) }
  claim if succeeds { are_rejections_saved(plan) }

  // No proven release is lost unless it was asked for.
  claim before History.reject(_, number, _) {
    plan.rejections.has(number) or was_seen_undecided(number)
  }

  // The application isn't restarted on any release along the way.
  claim if plan.goes_back {
    Site.flip.calls.size <= 1 and Site.run_checks.calls.size <= 1
  }

  if not plan.goes_back {
    if not plan.rejections.is_empty() { steps.reject(site, plan.rejections, reason) }
    return recover(site)
  }

  // A plan always leaves a release to go back to.
  steps.start_going_back(site, plan.rejections, reason, abandons_deploy: true)
  steps.finish_going_back(site)
}

// `recover`. It finishes or undoes whatever an earlier run left half done.
pub fn recover(site: Site) -> Outcome {
  claim if succeeds {
    last Site.snapshot returned seen and seen.next_repair() is none
  }

  // A release that was proven before the kill isn't rejected, which would go back a second time.
  claim before History.reject(_, number, _) { was_seen_undecided(number) }

  // The link isn't moved off a proven release.
  claim before Site.flip(_, number) {
    last Site.snapshot returned seen
      and if seen.live is some(live) and seen.history.state_of(live) == :proven { number == live }
  }

  var outcome = Outcome.done
  loop {
    snapshot = site.snapshot()
    repair = snapshot.next_repair() else return outcome
    say("recovering: {repair}")
    match repair {
      :finish_trial(number) => outcome = steps.finish_trial(site, number)
      :abandon_trial(number) => steps.start_going_back(site, [number], interrupted)
      :reject(number) => steps.reject(site, [number], interrupted)
      :go_back => {
        // If only the link was lost, the history doesn't say yet that the site is going back.
        has_way_back = snapshot.way_back() is not none
        steps.start_going_back(site, [], interrupted, abandons_deploy: has_way_back)
        outcome = steps.finish_going_back(site)
      }
    }
  }
}

spec fn was_seen_undecided(number: Int) -> Bool {
  any Site.snapshot(_) returned seen {
    seen.history.releases.any(
      release => release.number == number and release.state is :prepared | :tried
    )
  }
}

spec fn are_rejections_saved(plan: Plan) -> Bool {
  plan.rejections.is_empty()
    or (History.reject_all(numbers: plan.rejections) returned _ and Site.record returned _)
}
