// flip SITE COMMAND
import cli
import io
import json
import ./checks { Phase }
import ./deploy
import ./history { History }
import ./outcome { Outcome }
import ./output { Output, say }
import ./plan { Plan, Request, foretell }
import ./prune
import ./reading
import ./relay { Relay }
import ./site { LockedSite, Site }
import ./snapshot { Snapshot }
import ./status
import ./steps

// A release is tried, and then proven, only when its own checks for that step have just passed.
claim before History.mark_tried(_, number) { has_just_passed(:before, number) }
claim before History.mark_proven(_, number) { has_just_passed(:after, number) }

// Both times, its shared paths were all found connected after those checks.
claim before History.mark_tried(_, number) { is_seen_connected(number) }
claim before History.mark_proven(_, number) { is_seen_connected(number) }

// The checks after the flip start with the link on their release.
claim before Site.run_checks(_, phase, number) {
  if phase == :after {
    (last Site.flip(_, flipped) returned _ and flipped == number) or is_seen_live(number)
  }
}

// A release is proven only if no flip followed its checks, and the link still named it after them
// and after the test of its shared paths.
claim before History.mark_proven(_, number) {
  is_seen_live(number)
    and (after Site.flip(_, _) returned _ { Site.run_checks returned _ })
    and (after Site.run_checks(_, _, _) returned _ { Site.snapshot returned _ })
    and (after Site.find_unconnected(_, _) returned _ { Site.snapshot returned _ })
}

// A release is synced after its checks, and before it's cleared to go live.
claim before History.mark_tried(_, number) {
  after Site.run_checks(_, _, _) returned _ { Site.sync_release(number: number) returned _ }
}

// The link only moves to a release that has just been cleared for its trial, or to the rollback
// target.
claim before Site.flip(_, number) {
  has_just_passed(:before, number)
    or (last Site.snapshot returned seen
      and seen.history.state_of(number) == :proven
      and (seen.live == number or seen.rollback_target() == number))
}

// Whatever the cause, the site doesn't go back to a release without trying to connect it.
claim before Site.flip(_, number) {
  has_just_passed(:before, number)
    or (last Site.reconnect(_, connected) returned _ and connected == number)
}

// The history that a flip goes by was read after any rejection, so it can't be out of date.
claim before Site.flip(_, number) {
  has_just_passed(:before, number)
    or (after History.reject(_, _, _) returned _ { Site.snapshot returned _ })
}

// A history that's saved has every release and every rejection of the one that was just read.
claim before json.encode<History>(now) {
  last reading.read_history returned was
    and now.releases.size >= was.releases.size
    and every index, release in was.releases {
      if release.state == :rejected { now.releases[index].state == :rejected }
    }
}

// Only `mark_proven` makes a release proven, so its rules above can't be bypassed.
claim before json.encode<History>(now) {
  last reading.read_history returned was and every release in now.releases {
    if release.state == :proven and was.state_of(release.number) != :proven {
      last History.mark_proven(_, marked) returned _ and marked == release.number
    }
  }
}

// Only `mark_tried` makes a release tried.
claim before json.encode<History>(now) {
  last reading.read_history returned was and every release in now.releases {
    if release.state == :tried and was.state_of(release.number) != :tried {
      last History.mark_tried(_, marked) returned _ and marked == release.number
    }
  }
}

// The history says why the link moves before it does, so that the next run can finish after a kill.
// The one exception is a trial whose rejection couldn't be saved.
claim before Site.flip(_, number) {
  is_trial_saved(number)
    or is_going_back_saved()
    or (steps.start_going_back failed _ and steps.judge(phase: :after) returned :failed(_))
}

// Going back is only finished after the checks that follow the flip.
claim before History.finish_going_back(_) {
  after Site.flip(_, flipped) returned _ {
    Site.run_checks(phase: :after, number: flipped) returned _
  }
}

// Nothing is copied or pruned until recovery has finished.
claim before Site.stage(_, _, _) { deploy.recover returned _ }
claim before prune.prune(_) { deploy.recover returned _ }

// Pruning spares the live release, its rollback target and what a shared path reaches.
claim before Site.discard(_, number) {
  last Site.snapshot returned seen and seen.live != number and seen.rollback_target() != number
}

// The link is read again after the searches, since they may be slow.
claim before Site.discard(_, _) {
  (after Site.find_reach(_, _) returned _ { Site.snapshot returned _ })
    and (after Site.is_reached(_, _, _) returned _ { Site.snapshot returned _ })
}

claim before Site.discard(_, number) {
  last Site.is_reached(_, _, asked) returned false and asked == number
}

claim before Site.discard(_, number) {
  last Site.find_unshared(_, asked) returned none and asked == number
}

// A run takes the lock once, so no other run can get in between two of its steps.
claim before LockedSite.open(_) { LockedSite.open never called }

// There's no Site, and so nothing is made, without a lock that nobody shares.
claim before Site.open(_) { io.Folder.lock(shared: false) returned _ }

// Apart from the command's output, nothing changes a file except through a Site, which holds the
// lock.
claim never uses files except [
  files.read,
  site.is_busy,
  LockedSite.open,
  Site.open,
  Site.record,
  Site.stage,
  Site.install,
  Site.run_checks,
  Site.reconnect,
  Site.sync_release,
  Site.flip,
  Site.discard,
  Site.empty_trash,
  Relay.open,
]

spec fn has_just_passed(phase: Phase, number: Int) -> Bool {
  last Site.run_checks(_, checked_phase, checked) returned :passed
    and checked_phase == phase
    and checked == number
}

spec fn is_seen_connected(number: Int) -> Bool {
  last Site.find_unconnected(_, tested) returned unconnected
    and tested == number
    and unconnected.is_empty()
    and after Site.run_checks(_, _, _) returned _ { Site.find_unconnected returned _ }
}

spec fn is_seen_live(number: Int) -> Bool {
  last Site.snapshot returned seen
    and seen.live == number
    and after Site.flip(_, _) returned _ { Site.snapshot returned _ }
}

spec fn is_trial_saved(number: Int) -> Bool {
  last History.mark_tried(_, marked) returned _
    and marked == number
    and after History.mark_tried(_, _) returned _ { io.Folder.save returned _ }
}

spec fn is_going_back_saved() -> Bool {
  History.start_going_back returned _
    and (after History.finish_going_back(_) returned _ { History.start_going_back returned _ })
    and (after History.start_going_back(_) returned _ { io.Folder.save returned _ })
}

// Deploys to a site by flipping its link `current` between release folders.
// `rollback --to N` goes straight back to release N.
// `rollback` and `reject` take `--reason TEXT` and `--dry-run`, as their own --help describes.
data Options { site: cli.File, action: Action }

type Action =
  | deploy(build: cli.File)     // copy a built folder to a new release, and flip to it
  | rollback(Rollback)          // reject the live release, and flip to the newest proven one
  | reject(n: Numbers, Reject)  // reject these releases, and go back if one of them is live
  | recover                     // finish or undo what a killed run left, as other changes do first
  | prune                       // remove old releases, as a deploy does when it succeeds
  | status                      // show the live release, its rollback target and the history

type Numbers = List<Int> where it.size > 0
type Reason = Text where not it.is_blank(), "can't be blank"

data Rollback {
  to: Int?,                        // go to this proven release, and reject every newer one too
  reason: Reason = "rolled back",  // why, for `status` to show
  dry_run: Bool,                   // print what would happen, and change nothing
}

data Reject {
  reason: Reason = "rejected by hand",  // why, for `status` to show
  dry_run: Bool,                        // print what would happen, and change nothing
}

Options is cli.Cli { site as "SITE", action as "COMMAND" }
Rollback is cli.Cli { to as "--to N", reason as "--reason TEXT" }
Reject is cli.Cli { reason as "--reason TEXT" }

// What a command line asks for.
type Job = status | dry_run(Request) | change(Change)
type Change = deploy(build: cli.File) | request(Request, reason: Text) | recover | prune

fn Action.job(self) -> Job {
  match self {
    :deploy(build) => :change(:deploy(build))
    :rollback(options) => request_job(options.request(), options.reason, options.dry_run)
    :reject(numbers, options) => {
      request_job(:reject(Set.of(numbers)), options.reason, options.dry_run)
    }
    :recover => :change(:recover)
    :prune => :change(:prune)
    :status => :status
  }
}

fn Rollback.request(self) -> Request {
  if @to is some(target) { :rollback_to(target) } else { :rollback }
}

fn request_job(take request: Request, reason: Str, is_dry_run: Bool) -> Job {
  if is_dry_run { :dry_run(request) } else { :change(:request(request, reason)) }
}

fn make_change(take locked: LockedSite, change: Change) -> Outcome {
  // These only report success if the live release wasn't rejected when they last looked, which
  // was after any rejection of their own.
  claim if succeeds
      and result == :done
      and change is :recover | :prune | :request(:reject(_) | :rollback_to(_), _) {
    last Site.snapshot returned seen
      and (if seen.live is some(live) { seen.history.state_of(live) != :rejected })
      and (after History.reject(_, _, _) returned _ { Site.snapshot returned _ })
  }

  // These only report success with no release live if the site has no link and no proven release.
  claim if succeeds and result == :done and change is :recover | :prune {
    last Site.snapshot returned seen
      and (seen.live is not none
        or (not seen.has_link
          and every release in seen.history.releases { release.state != :proven }))
  }

  // A direct print could wait for its reader, or end the run.
  claim never uses Stdout
  claim never uses Log

  match change {
    :deploy(build) => deploy_and_prune(Site.open(locked), build.path())
    :request(:rollback, reason) => deploy.roll_back(Site.open(locked), reason)
    :request(request, reason) => plan_and_back_out(locked, request, reason)
    :recover => recover_and_report(Site.open(locked))
    :prune => recover_and_prune(Site.open(locked))
  }
}

fn plan_and_back_out(take locked: LockedSite, request: Request, reason: Str) -> Outcome {
  // A request that's refused changes nothing, and no request prunes.
  claim before Site.open(_) { Plan.new returned _ }
  claim never uses prune.prune

  plan = Plan(locked.snapshot(), request)
  site = Site.open(locked)
  outcome = deploy.back_out(site, plan, reason)
  snapshot = site.snapshot()
  if snapshot.rollback_target() is none { say("the site has no rollback target") }
  report_rejected_live(snapshot, outcome)
}

fn recover_and_report(site: Site) -> Outcome { report_health(site, deploy.recover(site)) }

fn deploy_and_prune(site: Site, build: Path) -> Outcome {
  outcome = deploy.deploy(site, build)
  if outcome == :done {
    // The deploy has worked, so its exit code mustn't say otherwise.
    prune.prune(site) catch e { say("pruning is unfinished: {e}") }
  }

  outcome
}

fn recover_and_prune(site: Site) -> Outcome {
  outcome = deploy.recover(site)
  prune.prune(site) catch e {
    _ = report_health(site, outcome)
    fail e
  }

  report_health(site, outcome)
}

// Recovery does nothing for a site with no proven release to go to, so someone has to be told.
fn report_health(site: Site, otherwise: Outcome) -> Outcome {
  snapshot = site.snapshot()
  if snapshot.is_down() {
    say("no release is live")
    return :unhealthy
  }

  report_rejected_live(snapshot, otherwise)
}

// Recovery leaves the link on a rejected release, so someone has to be told.
fn report_rejected_live(snapshot: Snapshot, otherwise: Outcome) -> Outcome {
  if snapshot.live is some(live) and snapshot.history.state_of(live) == :rejected {
    say("the live release, {live}, is rejected")
    return :unhealthy
  }

  otherwise
}

fn show_status(site_path: Path) {
  is_busy = site.is_busy(site_path)
  snapshot = reading.read_first_snapshot(io.Folder.open_to_read(site_path), site_path)
  relay.write_or_drop(:output, status.describe(snapshot, is_busy))
}

// It takes the lock, to be refused as the real request would be, but doesn't hold it for a slow
// reader.
fn show_dry_run(site_path: Path, request: Request) {
  snapshot = LockedSite.open(site_path).snapshot()
  relay.write_or_drop(:output, status.describe_forecast(foretell(snapshot, request)))
}

fn run(site_path: Path, action: Action) -> u8 {
  // Without a Site, a dry run can't change a file or run a check.
  claim if action is :rollback(Rollback { dry_run: true, .. })
      | :reject(_, Reject { dry_run: true, .. }) {
    Site.open never called
  }

  // Each command that `make_change` has claims about gets there as the change that they name.
  claim before make_change(_, change) {
    match action {
      :recover => change is :recover
      :prune => change is :prune
      :reject(_, _) => change is :request(:reject(_), _)
      :rollback(Rollback { to: some(_), .. }) => change is :request(:rollback_to(_), _)
      else => true
    }
  }

  match action.job() {
    :status => show_status(site_path)
    :dry_run(request) => show_dry_run(site_path, request)
    :change(change) => {
      return output.with_pipes(pipes => with Output = pipes {
        change_and_report(site_path, change)
      })
    }
  }

  0
}

fn change_and_report(site_path: Path, change: Change) -> u8 {
  outcome = make_change(LockedSite.open(site_path), change) catch e {
    say("{e}")
    return 2
  }

  outcome.exit_code
}

fn main() -> u8 {
  options = cli.read<Options>("flip", prints_help: false) catch e {
    if e.reason != :help { return cli.report(e) }
    for line in e.help { relay.write_or_drop(:output, "{line}\n") }
    return 0
  }

  run(options.site.path(), options.action) catch e { io.report(2, "flip: {e}") }
}
