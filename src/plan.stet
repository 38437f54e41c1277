// Judges an operator's request to reject releases, before anything is changed.
import error
import system
import ./history { Number }
import ./snapshot { Snapshot }

// Its numbers are as they were typed, so they may not be releases.
pub type Request = reject(Set<Int>)

pub data Plan {
  rejections: List<Number>,  // The request's releases that aren't rejected yet, newest first.
  goes_back: Bool,           // Whether the live release is among the request's.
}

// Fails if the request is refused.
pub fn Plan.new(site: Snapshot, request: Request) -> Plan {
  match request {
    :reject(numbers) => require_known(site, numbers.keys())
  }

  newest_first = site.history.releases.map(release => release.number).reversed()
  usable = newest_first.filter(number => site.is_usable(number))
  if usable.is_empty() { fail error.other("there's no proven release with a folder") }
  if usable.all(number => request.covers(number)) {
    fail error.other("rejecting {list(usable)} would leave no proven release with a folder")
  }

  Plan {
    rejections: newest_first.filter(
      number => request.covers(number) and site.history.state_of(number) != :rejected
    ),
    goes_back: site.live is some(live) and request.covers(live),
  }
}

fn Request.covers(self, number: Number) -> Bool {
  match self {
    :reject(numbers) => numbers.has(number)
  }
}

fn require_known(site: Snapshot, numbers: [Int]) {
  unknown = numbers.filter(number => not (1 <= number <= site.history.releases.size))
  if not unknown.is_empty() {
    fail error.other("the history has no release {list(unknown)}")
  }
}

fn list(numbers: [Int]) -> LogLine {
  system.unquoted_line(numbers.sorted().map(number => "{number}").join(", "))
}
