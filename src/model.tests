// Runs generated commands, kills and hand edits on both a site and a plain model of its rules.
import exec { Script }
import server/scenarios { kill, run_command }
import ./helpers {
  build, fail_next, live_version, make_link, names_in, next_check, remove_tree, set_keep,
  start_until_check, states, with_site,
}
import ./history { State }

with scenarios

const keep = 2

type Fate = passes | fails_before | fails_after | killed_before | killed_after
type Early = Int where 1 <= it <= 3  // With so few, steps often name the same release.

type Step =
  | deploy(Fate)
  | deploy_two
  | rollback
  | killed_rollback
  | recover
  | prune
  | move_link(Early)
  | lose_link
  | share(Early)

type Steps = List<Step> where it.size <= 16

type Unfinished = nothing | checks_before | trial | going_back

data Model {
  states: List<State> = [],
  folders: List<Int> = [],
  live: Int? = none,
  shared: Int? = none,  // The release that a shared path reaches.
  unfinished: Unfinished = :nothing,
}

fn Model.proven(self) -> List<Int> { @folders.filter(number => @states[number - 1] == :proven) }

fn Model.target(self) -> Int? { @proven().filter(number => @live != number).max() }

fn Model.is_going_back(self) -> Bool {
  @unfinished == :going_back or (@live is none and @target() is not none)
}

fn Model.set_latest(edit self, state: State) { @states[@states.size - 1] = state }

fn Model.recover(edit self) {
  if @unfinished == :checks_before { @set_latest(:rejected) }
  if @unfinished == :trial { @set_latest(:proven) }
  if @live is none { @live = @target() }
  @unfinished = :nothing
}

fn Model.prune(edit self) {
  kept = @proven().last_items(keep) + [@live, @target(), @shared, @states.size].filter_map(it => it)
  @folders.retain(number => kept.has(number))
}

// Returns the exit code, or none if the run is killed.
fn Model.deploy(edit self, fate: Fate) -> Int? {
  @recover()
  @states.push(:prepared)
  number = @states.size
  @folders.push(number)
  match fate {
    :passes => {
      @set_latest(:proven)
      @live = number
      @prune()
      0
    }
    :fails_before => {
      @set_latest(:rejected)
      1
    }
    :fails_after => {
      @set_latest(:rejected)
      @live = @proven().max() else number
      if @live == number { 3 } else { 1 }
    }
    :killed_before => {
      @unfinished = :checks_before
      none
    }
    :killed_after => {
      @set_latest(:tried)
      @live = number
      @unfinished = :trial
      none
    }
  }
}

// Returns the exit code.
fn Model.roll_back(edit self) -> Int {
  if @is_going_back() {
    @recover()
    return 0
  }

  if @unfinished == :checks_before { @recover() }
  (some(live), some(target)) = (@live, @target()) else return 2
  @states[live - 1] = :rejected
  @live = target
  @unfinished = :nothing
  0
}

fn kill_during(check: Str, command: Str) {
  expect start_until_check(check, command).exit_code() is none
  kill()
}

fn deploy_both(edit model: Model, fate: Fate) {
  build("{model.states.size + 1}")

  // Recovery's checks come first, and pass.
  if model.unfinished == :trial or model.is_going_back() { next_check("smoke", Script {}) }
  check = if fate is :fails_before | :killed_before { "unit" } else { "smoke" }
  exit_code = model.deploy(fate) else return kill_during(check, "site deploy build")
  if fate != :passes { fail_next(check) }
  expect run_command("site deploy build").exit_code == exit_code
}

fn take_step(edit model: Model, step: Step) {
  is_settled = model.unfinished == :nothing
  match step {
    :deploy(fate) => deploy_both(edit model, fate)
    :deploy_two => for _ in 0..2 { deploy_both(edit model, :passes) }
    :rollback => expect run_command("site rollback").exit_code == model.roll_back()
    :killed_rollback => if model.roll_back() == 0 {
      kill_during("smoke", "site rollback")
      model.unfinished = :going_back
    } else {
      expect run_command("site rollback").exit_code == 2
    }
    :recover | :prune => {
      model.recover()
      if step == :prune { model.prune() }
      is_rejected = model.live is some(live) and model.states[live - 1] == :rejected
      result = run_command("site {step}")
      expect result.exit_code == if is_rejected { 3 } else { 0 }
      expect result.stderr.contains("is rejected") == is_rejected
    }
    :move_link(number) => if is_settled and model.folders.has(number) {
      make_link("releases/{number}", "site/current")
      model.live = number
    }
    :lose_link => if is_settled {
      remove_tree("site/current")
      model.live = none
    }
    :share(number) => {
      make_link("../releases/{number}/app", "site/shared/old")
      model.shared = number
    }
  }
}

test "a site agrees with a plain model" (steps: Steps) {
  set_time_limit(120s)
  with_site(() => {
    set_keep(keep)
    expect run_command("site recover").exit_code == 0
    var model = Model {}
    for step in steps {
      take_step(edit model, step)
      expect states() == model.states
      expect names_in("site/releases") == model.folders.map(number => "{number}").sorted()
      expect names_in("site").has("current") == (model.live is not none)
      if model.live is some(number) { expect live_version() == "{number}" }
    }
  })
}
