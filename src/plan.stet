// Judges an operator's request to reject releases, before anything is changed.
import error
import system
import ./history { Number }
import ./snapshot { Snapshot }

// Its numbers are as they were typed, so they may not be releases.
pub type Request = rollback | rollback_to(Int) | reject(Set<Int>)

pub data Plan {
  rejections: List<Number>,  // The request's releases that aren't rejected yet, newest first.
  goes_back: Bool,           // Whether the application may be running one of the request's.
}

pub data Forecast { rejections: List<Number>, afterward: Snapshot }

// Fails if the request is refused.
pub fn Plan.new(snapshot: Snapshot, request: Request) -> Plan {
  claim succeeds == is_allowed(snapshot, request)

  // It rejects exactly what the request names, and goes back only if that includes the live
  // release or a tried one.
  claim if succeeds {
    every release in snapshot.history.releases {
      result.rejections.has(release.number)
        == (is_named(snapshot, request, release.number) and release.state != :rejected)
    }
  }

  claim if succeeds {
    every number in result.rejections { number <= snapshot.history.releases.size }
  }

  claim if succeeds {
    result.goes_back
      == ((snapshot.live is some(live) and is_named(snapshot, request, live))
        or any release in snapshot.history.releases {
          release.state == :tried and is_named(snapshot, request, release.number)
        })
  }

  // Whatever is asked, the team still has a release to run.
  claim if succeeds {
    any release in snapshot.history.releases {
      release.state == :proven
        and snapshot.on_disk.has(release.number)
        and not result.rejections.has(release.number)
    }
  }

  match request {
    :rollback => _ = release_to_leave(snapshot)
    :rollback_to(target) => require_usable(snapshot, target)
    :reject(numbers) => require_known(snapshot, numbers.keys())
  }

  newest_first = snapshot.history.releases.map(release => release.number).reversed()
  usable = newest_first.filter(number => snapshot.is_usable(number))
  if usable.is_empty() { fail error.other("there's no proven release with a folder") }
  if usable.all(number => request.covers(snapshot, number)) {
    fail error.other("rejecting {list(usable)} would leave no proven release with a folder")
  }

  // A tried release's checks may have restarted the application on it, wherever the link is now.
  covers_tried = snapshot.history.releases.any(
    release => release.state == :tried and request.covers(snapshot, release.number)
  )

  Plan {
    rejections: newest_first.filter(
      number => request.covers(snapshot, number) and snapshot.history.state_of(number) != :rejected
    ),
    goes_back: covers_tried or (snapshot.live is some(live) and request.covers(snapshot, live)),
  }
}

// Works out what a request would do, for a dry run.
pub fn foretell(snapshot: Snapshot, request: Request) -> Forecast {
  claim succeeds == (is_allowed(snapshot, request) and snapshot.next_repair() is none)
  claim if succeeds and request is :rollback_to(target) { result.afterward.live == target }

  // A plain rollback recovers before it's judged, and the others afterward.
  if request is :rollback { require_recovered(snapshot) }
  plan = Plan(snapshot, request)
  require_recovered(snapshot)

  var afterward = snapshot
  afterward.history.reject_all(plan.rejections, "foretold")
  if plan.goes_back { afterward.live = afterward.way_back() }
  Forecast { rejections: plan.rejections, afterward }
}

// Returns the release that a plain rollback rejects, and fails if that's refused.
pub fn release_to_leave(snapshot: Snapshot) -> Number {
  live = snapshot.live else fail error.other("no release is live")
  if snapshot.rollback_target() is none {
    fail error.other("there's no proven release to roll back to")
  }

  live
}

fn Request.covers(self, snapshot: Snapshot, number: Number) -> Bool {
  match self {
    :rollback => snapshot.live == number
    :rollback_to(target) => number > target or (snapshot.live == number and number != target)
    :reject(numbers) => numbers.has(number)
  }
}

fn require_recovered(snapshot: Snapshot) {
  if snapshot.next_repair() is some(repair) {
    fail error.other("the site needs recovery, whose result can't be foretold: {repair}")
  }
}

fn require_usable(snapshot: Snapshot, number: Int) {
  require_known(snapshot, [number])
  state = snapshot.history.releases[number - 1].state
  if state != :proven {
    fail error.other("release {number} is {state}, and not proven")
  }

  if not snapshot.on_disk.has(number) { fail error.other("release {number} has no folder") }
}

fn require_known(snapshot: Snapshot, numbers: [Int]) {
  unknown = numbers.filter(number => not (1 <= number <= snapshot.history.releases.size))
  if not unknown.is_empty() {
    fail error.other("the history has no release {list(unknown)}")
  }
}

fn list(numbers: [Int]) -> LogLine {
  system.unquoted_line(numbers.sorted().map(number => "{number}").join(", "))
}

spec fn is_named(snapshot: Snapshot, request: Request, number: Int) -> Bool {
  match request {
    :rollback => snapshot.live == number
    :rollback_to(target) => number != target and (number > target or snapshot.live == number)
    :reject(numbers) => numbers.has(number)
  }
}

spec fn is_allowed(snapshot: Snapshot, request: Request) -> Bool {
  releases = snapshot.history.releases
  is_one_left = any release in releases {
    release.state == :proven
      and snapshot.on_disk.has(release.number)
      and not is_named(snapshot, request, release.number)
  }

  match request {
    :rollback => snapshot.live is not none and is_one_left
    :rollback_to(target) => 1 <= target <= releases.size
      and releases[target - 1].state == :proven
      and snapshot.on_disk.has(target)
    :reject(numbers) => is_one_left and every number in numbers { 1 <= number <= releases.size }
  }
}
