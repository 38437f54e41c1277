// The history beside what's really on the disk, and the decisions that follow from the two.
import ./config { Positive }
import ./history { History, Number, Release }

pub data Snapshot {
  history: History,
  on_disk: Set<Int>,  // The releases that have a folder. A folder is there whole or not at all.
  // The release that the link names, unless the link or that folder is missing. A proven release is
  // live for as long as the link leads to a folder, even by way of another link.
  live: Number?,
  has_link: Bool,  // Whether `current` exists, even if it leads nowhere.
}

// A site with no link and no proven release isn't down, since it may never have been up.
pub fn Snapshot.is_down(self) -> Bool {
  @live is none and (@has_link or @history.releases.any(release => release.state == :proven))
}

pub fn Snapshot.is_usable(self, number: Number) -> Bool {
  @history.state_of(number) == :proven and @on_disk.has(number)
}

pub fn Snapshot.can_roll_back_to(self, number: Number) -> Bool {
  @is_usable(number) and @live != number
}

// Returns the newest proven release, apart from the live one and those that have been removed.
pub fn Snapshot.rollback_target(self) -> Number? {
  claim if result is some(target) {
    @history.state_of(target) == :proven and @on_disk.has(target) and @live != target
  }

  claim every release in @history.releases {
    if release.state == :proven and @on_disk.has(release.number) and @live != release.number {
      result is some(target) and target >= release.number
    }
  }

  @history.releases.last_where(release => @can_roll_back_to(release.number))?.number
}

// Returns where going back ends. A link that's on a proven release has arrived, so repeating this
// after a kill doesn't go back any further.
pub fn Snapshot.way_back(self) -> Number? {
  claim if result is some(target) { @history.state_of(target) == :proven }
  claim if @live is some(live) and @history.state_of(live) == :proven {
    result == live
  } else {
    result == @rollback_target()
  }

  if @live is some(live) and @history.state_of(live) == :proven { live } else { @rollback_target() }
}

// What one round of pruning goes by.
pub data Retention { keep: Positive, max_age_days: Positive?, now: Moment }

pub fn Retention.has_expired(self, release: Release) -> Bool {
  claim result == is_older_than(release, @max_age_days, @now)

  // Neither a missing setting nor a clock that was put back can cost the team a release.
  claim if @max_age_days is none or release.prepared_at >= @now { not result }

  @max_age_days is some(days) and @now - release.prepared_at > days * 24h
}

pub spec fn is_older_than(release: Release, limit: Positive?, now: Moment) -> Bool {
  limit is some(days) and now.micros() - release.prepared_at.micros() > days * 86_400_000_000
}

// Whether the history has no more use for this release's folder. Until it expires, the latest
// release is kept even if it was rejected, so that the team can see what went wrong.
pub fn Snapshot.is_surplus(self, number: Number, retention: Retention) -> Bool {
  claim if result { @live != number and @rollback_target() != number }

  // Apart from those two, neither `keep` nor being the latest saves an expired release.
  claim every release in @history.releases {
    if release.number == number
        and release.state is :proven | :rejected
        and is_older_than(release, retention.max_age_days, retention.now) {
      result == (@on_disk.has(number) and @live != number and @rollback_target() != number)
    }
  }

  if not @on_disk.has(number) or @live == number or @rollback_target() == number { return false }
  release = @history.releases.get(number - 1) else return false
  match release.state {
    :proven => retention.has_expired(release) or @newer_proven_count(number) >= retention.keep
    :rejected => retention.has_expired(release) or number < @history.releases.size
    :prepared | :tried => false
  }
}

pub fn Snapshot.surplus(self, retention: Retention) -> List<Number> {
  @history.releases.map(release => release.number).filter(number => @is_surplus(number, retention))
}

// The live release, and those that are kept for a rollback.
pub fn Snapshot.in_use(self, retention: Retention) -> List<Number> {
  @history.releases
    .map(release => release.number)
    .filter(
      number => @live == number
        or (@can_roll_back_to(number) and not @is_surplus(number, retention))
    )
}

fn Snapshot.newer_proven_count(self, number: Number) -> Size {
  @history.releases.count(
    release => release.number > number and release.state == :proven and @on_disk.has(release.number)
  )
}

// What has to be done next to make the history and the link agree.
pub type Repair =
  | finish_trial(Number)   // It's live, and its checks never finished.
  | abandon_trial(Number)  // It was cleared to go live, but the link names another release.
  | reject(Number)         // Its deploy was cut short, and there's nothing to undo.
  | go_back

pub Repair is Shown {
  fn text(self) -> LogLine {
    match self {
      :finish_trial(number) => "release {number} is live, and its trial is unfinished"
      :abandon_trial(number) | :reject(number) => "the deploy of release {number} is unfinished"
      :go_back => "going back to a proven release is unfinished"
    }
  }
}

pub fn Snapshot.next_repair(self) -> Repair? {
  // When there's nothing to repair, no release is undecided, and there's a link if there can be.
  claim (result is none)
    == (not @history.is_going_back
      and (every release in @history.releases { release.state is :proven | :rejected })
      and (@live is not none or @rollback_target() is none))
  claim if result is some(:finish_trial(number)) {
    @live == number and @history.state_of(number) == :tried
  }

  // A kill never costs a proven release its standing.
  claim if result is some(:abandon_trial(number) | :reject(number)) {
    @history.state_of(number) is some(:prepared | :tried)
  }

  if @history.is_going_back or (@live is none and @rollback_target() is not none) {
    return :go_back
  }

  undecided = try @history.releases.first_where(release => release.state is :prepared | :tried)
  number = undecided.number
  if undecided.state == :prepared { return :reject(number) }
  if @live == number { return :finish_trial(number) }
  if @way_back() is none { :reject(number) } else { :abandon_trial(number) }
}
