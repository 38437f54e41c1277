// What has happened to each release. This is the only state that the program saves.
import json { Json }

// Releases are numbered from 1, in the order that they were prepared. No number is used twice.
pub type Number = Int where it >= 1

pub type State =
  | prepared  // It was copied, and hasn't been cleared to go live.
  | tried     // It passed the checks before the flip, and the link may name it.
  | proven    // It passed the checks after the flip too.
  | rejected

pub data Release {
  number: Number,
  state: State,
  source: Text,  // The built folder that it was copied from.
  prepared_at: Moment,
  rejection: Text? = none,  // Why it was rejected.
}

pub type History {
  pub readonly releases: List<Release> = [],
  // True from when the site starts going back until the link is on a proven release that has been
  // checked, or there turns out to be none. It starts when a live or tried release is rejected, or
  // when recovery finds that the link or its folder has gone.
  pub readonly is_going_back: Bool = false,
}
  claim every index, release in @releases { release.number == index + 1 }
  // No release is forgotten, none skips its trial, and a rejection is final.
  claim every method {
    @releases.size >= (old @releases).size and every index, release in old @releases {
      @releases[index].state == release.state or may_become(release.state, @releases[index].state)
    }
  }

pub History is Json { is_saved = true }

// The history isn't as this run left it, as when someone restores the file from a backup.
pub data Replaced { number: Number }

pub Replaced is Shown {
  fn text(self) -> LogLine { "something else changed the history of release {@number}" }
}

table may_become(from: State, to: State) -> Bool {
  :prepared | :tried    => true
  :tried    | :proven   => true
  :rejected | _         => false
  _         | :rejected => true
  _         | _         => false
}

pub fn History.new() -> History { History {} }

pub fn History.state_of(self, number: Number) -> State? {
  claim (result is none) == (number > @releases.size)
  claim every release in @releases {
    if release.number == number { result == release.state }
  }

  @releases.get(number - 1)?.state
}

pub fn History.next_number(self) -> Number { @releases.size + 1 }

pub fn History.undecided(self) -> List<Number> {
  @releases.filter(release => release.state is :prepared | :tried).map(release => release.number)
}

pub fn History.add_prepared(edit self, number: Number, source: Str, now: Moment) {
  claim succeeds == (number == (old @releases).size + 1)
  claim if succeeds { @releases.size == number and @state_of(number) == :prepared }
  claim changes_only(number, old self, self)

  if number != @next_number() { fail Replaced { number } }
  @releases.push(Release { number, state: :prepared, source, prepared_at: now })
}

pub fn History.mark_tried(edit self, number: Number) {
  claim succeeds == ((old self).state_of(number) == :prepared)
  claim if succeeds { @state_of(number) == :tried }
  claim changes_only(number, old self, self)

  if @state_of(number) != :prepared { fail Replaced { number } }
  @releases[number - 1].state = :tried
}

pub fn History.mark_proven(edit self, number: Number) {
  claim succeeds == ((old self).state_of(number) == :tried)
  claim if succeeds { @state_of(number) == :proven }
  claim changes_only(number, old self, self)

  if @state_of(number) != :tried { fail Replaced { number } }
  @releases[number - 1].state = :proven
}

// A release that's already rejected keeps its first reason.
pub fn History.reject(edit self, number: Number, reason: Str) {
  claim succeeds == (number <= (old @releases).size)
  claim if succeeds { @state_of(number) == :rejected }
  claim changes_only(number, old self, self)

  edit release = @releases.get(number - 1) else fail Replaced { number }
  if release.state == :rejected { return }
  release.state = :rejected
  release.rejection = reason
}

pub fn History.reject_all(edit self, numbers: [Number], reason: Str) {
  claim succeeds == every number in numbers { number <= (old @releases).size }
  claim if succeeds { rejects_just(numbers, old self, self) }

  for at, number in numbers {
    invariant rejects_just(numbers[..at], old self, self)

    @reject(number, reason)
  }
}

pub fn History.start_going_back(edit self) {
  claim @is_going_back and @releases == old @releases

  @is_going_back = true
}

pub fn History.finish_going_back(edit self) {
  claim not @is_going_back and @releases == old @releases

  @is_going_back = false
}

// A verdict on one release says nothing about another.
spec fn changes_only(number: Int, was: History, now: History) -> Bool {
  now.is_going_back == was.is_going_back
    and now.releases.size <= max(was.releases.size, number)
    and every index, release in was.releases {
      index + 1 == number or now.releases.get(index) == release
    }
}

// These releases are rejected. The others, and any that already were, are exactly as before.
spec fn rejects_just(numbers: [Number], was: History, now: History) -> Bool {
  now.is_going_back == was.is_going_back
    and now.releases.size == was.releases.size
    and every index, release in was.releases {
      if numbers.has(index + 1) and release.state != :rejected {
        now.releases[index].state == :rejected
      } else {
        now.releases[index] == release
      }
    }
}
