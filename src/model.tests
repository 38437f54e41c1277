// Runs generated commands, kills and hand edits on both a site and a plain model of its rules.
import exec { Script }
import server/scenarios { day, move_clock, run_command }
import ./helpers {
  build, checks_run, deploy, fail_next, kill_during, live_version, make_link, names_in, next_check,
  remove_tree, set_keep, states, with_site,
}
import ./history { State }

with scenarios

// The clock only jumps by an even number of days, so the seconds that commands take never matter.
const max_age_days = 3

type Jump = Int where -2 <= it <= 4
type Keep = Int where 2 <= it <= 4

type Fate = passes | fails_before | fails_after | killed_before | killed_at_flip | killed_after
type Early = Int where 1 <= it <= 3  // With so few, steps often name the same release.

type Named = Int where 1 <= it <= 5
type Request = rollback_to(Early) | reject(Named, Named) | reject_live

type Step =
  | deploy(Fate)
  | deploy_two
  | rollback
  | killed_rollback
  | request(Request, is_killed: Bool)
  | recover
  | prune
  | move_link(Early)
  | lose_link
  | lose_folder
  | share(Early)
  | move_clock(Jump)

type Steps = List<Step> where it.size <= 16
type TimedSteps = List<(Step, Jump)> where it.size <= 8

type Unfinished = nothing | checks_before | flip | trial | going_back

data Model {
  keep: Keep,
  has_age_limit: Bool,
  today: Int = 0,
  states: List<State> = [],
  days_prepared: List<Int> = [],
  folders: List<Int> = [],
  live: Int? = none,
  lost: Int? = none,    // The release that the link was on when its folder was removed.
  shared: Int? = none,  // The release that a shared path reaches.
  unfinished: Unfinished = :nothing,
}

fn Model.proven(self) -> List<Int> { @folders.filter(number => @states[number - 1] == :proven) }

fn Model.target(self) -> Int? { @proven().filter(number => @live != number).max() }

fn Model.is_going_back(self) -> Bool {
  @unfinished == :going_back
    or (@unfinished == :flip and not @proven().is_empty())
    or (@live is none and @target() is not none)
}

fn Model.link(self) -> Int? { @live else @lost }

// How many times recovery runs `checks_after`.
fn Model.restart_count(self) -> Int {
  if @unfinished == :trial or (@is_going_back() and not @proven().is_empty()) { 1 } else { 0 }
}

// The link, or its folder, has been removed.
fn Model.lose_live(edit self) {
  @live = none
  if @unfinished == :trial { @unfinished = :flip }
}

fn Model.set_latest(edit self, state: State) { @states[@states.size - 1] = state }

fn Model.go_back(edit self) {
  if @unfinished is :checks_before | :flip { @set_latest(:rejected) }
  if not @proven().any(number => @live == number) { @live = @proven().max() else @live }
  @unfinished = :going_back
}

fn Model.recover(edit self) {
  if @unfinished == :flip { @go_back() }
  if @unfinished == :checks_before { @set_latest(:rejected) }
  if @unfinished == :trial { @set_latest(:proven) }
  if @live is none { @live = @target() }
  @unfinished = :nothing
}

fn Model.has_expired(self, number: Int) -> Bool {
  @has_age_limit and @today - @days_prepared[number - 1] > max_age_days
}

fn Model.prune(edit self) {
  recent = @proven().last_items(@keep) + @folders.filter(number => number == @states.size)
  needed = [@live, @target(), @shared].filter_map(it => it)
  kept = needed + recent.filter(number => not @has_expired(number))
  @folders.retain(number => kept.has(number))
}

// Returns the exit code, or none if the run is killed.
fn Model.deploy(edit self, fate: Fate) -> Int? {
  @recover()
  @states.push(:prepared)
  @days_prepared.push(@today)
  number = @states.size
  @folders.push(number)
  match fate {
    :passes => {
      @set_latest(:proven)
      @live = number
      @prune()
      0
    }
    :fails_before => {
      @set_latest(:rejected)
      1
    }
    :fails_after => {
      @set_latest(:rejected)
      @live = @proven().max() else number
      if @live == number { 3 } else { 1 }
    }
    :killed_before => {
      @unfinished = :checks_before
      none
    }
    :killed_at_flip => {
      @set_latest(:tried)
      @unfinished = :flip
      none
    }
    :killed_after => {
      @set_latest(:tried)
      @live = number
      @unfinished = :trial
      none
    }
  }
}

// Returns the exit code.
fn Model.roll_back(edit self) -> Int {
  if @is_going_back() {
    @recover()
    return if @proven().is_empty() { 3 } else { 0 }
  }

  if @unfinished is :checks_before | :flip { @recover() }
  (some(live), some(target)) = (@live, @target()) else return 2
  @states[live - 1] = :rejected
  @live = target
  @unfinished = :nothing
  0
}

// Returns the request's command, and its releases unless it's refused.
fn Model.judge(self, request: Request) -> (Text, List<Int>?) {
  match request {
    :rollback_to(target) => {
      var numbers = List<Int>()
      for number in target + 1..=@states.size { numbers.push(number) }
      if @live is some(live) and live < target { numbers.push(live) }
      ("rollback --to {target}", if @proven().has(target) { numbers } else { none })
    }
    :reject(a, b) => {
      numbers: List<Int> = [a, b]
      is_allowed = max(a, b) <= @states.size and @proven().any(number => not numbers.has(number))
      ("reject {a} {b}", if is_allowed { numbers } else { none })
    }
    :reject_live => {
      live = @live else 0
      numbers: List<Int> = [live]
      ("reject {live}", if live > 0 and @target() is not none { numbers } else { none })
    }
  }
}

// Rejects the releases, and leaves the rest of the request to `recover`.
fn Model.reject(edit self, numbers: [Int]) {
  may_be_running = numbers.any(number => @live == number or @states[number - 1] == :tried)
  for number in numbers { @states[number - 1] = :rejected }
  if @unfinished != :going_back and numbers.has(@states.size) { @unfinished = :nothing }
  if may_be_running { @go_back() }
}

fn or_none(number: Int?) -> Text {
  if number is some(known) { "{known}" } else { "none" }
}

// `now` is the site after the real request, or none if that's refused.
fn expect_foretold(command: Str, was: Model, now: Model?) {
  result = run_command("site {command} --dry-run")
  if now is some(model) and was.unfinished == :nothing and not was.is_going_back() {
    var lines = ""
    for index, state in reverse was.states {
      if model.states[index] != state { lines.add("reject: {index + 1}\n") }
    }

    lines.add("live: {or_none(model.live)}\nrollback target: {or_none(model.target())}\n")
    expect (result.exit_code, result.stdout) == (0, lines)
  } else {
    expect (result.exit_code, result.stdout) == (2, "")
  }
}

fn roll_back_both(edit model: Model) {
  was = model
  exit_code = model.roll_back()
  expect_foretold("rollback", was, if exit_code == 0 { model } else { none })
  count = checks_run().size
  expect run_command("site rollback").exit_code == exit_code
  expect checks_run().size - count == if exit_code == 0 { 1 } else { 0 }
}

// If it's killed, it's repeated.
fn request_both(edit model: Model, request: Request, is_killed: Bool) {
  was = model
  (command, verdict) = model.judge(request)
  numbers = verdict else {
    expect_foretold(command, was, none)
    expect run_command("site {command}").exit_code == 2
    return
  }

  model.reject(numbers)
  runs_check = model.unfinished == :trial or model.is_going_back()
  model.recover()
  expect_foretold(command, was, model)
  if is_killed and runs_check { kill_during("smoke", "site {command}") }

  count = checks_run().size
  result = run_command("site {command}")
  live = model.live else panic("a proven release was left")
  expect result.exit_code == if model.states[live - 1] == :rejected { 3 } else { 0 }
  expect result.stderr.contains("no rollback target") == (model.target() is none)
  expect checks_run()[count..].join(", ") == if runs_check { "smoke {live}" } else { "" }
}

fn deploy_both(edit model: Model, fate: Fate) {
  build("{model.states.size + 1}")

  // Recovery's checks come first, and pass.
  if model.restart_count() == 1 { next_check("smoke", Script {}) }
  check = if fate is :fails_before | :killed_before { "unit" } else { "smoke" }
  exit_code = model.deploy(fate) else {
    kill_during(check, "site deploy build")

    // No check runs just before the flip, so the run is killed after it, and the flip is undone.
    if fate == :killed_at_flip {
      remove_tree("site/current")
      if model.link() is some(number) { make_link("releases/{number}", "site/current") }
    }

    return
  }

  if fate != :passes { fail_next(check) }
  expect run_command("site deploy build").exit_code == exit_code
}

fn take_step(edit model: Model, step: Step) {
  is_settled = model.unfinished == :nothing
  match step {
    :deploy(fate) => deploy_both(edit model, fate)
    :deploy_two => for _ in 0..2 { deploy_both(edit model, :passes) }
    :request(request, is_killed) => request_both(edit model, request, is_killed)
    :rollback => roll_back_both(edit model)
    :killed_rollback => match model.roll_back() {
      0 => {
        kill_during("smoke", "site rollback")
        model.unfinished = :going_back
      }
      exit_code => expect run_command("site rollback").exit_code == exit_code
    }
    :recover | :prune => {
      count = checks_run().size + model.restart_count()
      is_stranded = model.unfinished == :going_back and model.proven().is_empty()
      model.recover()
      if step == :prune { model.prune() }
      is_rejected = model.live is some(live) and model.states[live - 1] == :rejected
      is_down = model.live is none and (model.link() is not none or model.states.has(:proven))
      result = run_command("site {step}")
      expect result.exit_code == if is_rejected or is_down or is_stranded { 3 } else { 0 }
      expect result.stderr.contains("no release is live") == is_down and checks_run().size == count
      expect result.stderr.contains("is rejected") == is_rejected
    }
    :move_link(number) => if is_settled and model.folders.has(number) {
      make_link("releases/{number}", "site/current")
      model.live = number
    }
    :lose_link => {
      remove_tree("site/current")
      model.lost = none
      model.lose_live()
    }
    :lose_folder => if model.live is some(live) {
      remove_tree("site/releases/{live}")
      model.folders.retain(number => number != live)
      model.lost = live
      model.lose_live()
    }
    :share(number) => {
      make_link("../releases/{number}/app", "site/shared/old")
      model.shared = number
    }
    :move_clock(jump) => {
      move_clock(2 * jump * day)
      model.today += 2 * jump
    }
  }
}

fn check_steps(steps: [Step], keep: Keep = 2, has_age_limit: Bool = false) {
  with_site(() => {
    set_keep(keep, if has_age_limit { max_age_days } else { none })
    expect run_command("site recover").exit_code == 0
    var model = Model { keep, has_age_limit }
    for step in steps {
      take_step(edit model, step)
      expect states() == model.states
      expect names_in("site/releases") == model.folders.map(number => "{number}").sorted()
      expect names_in("site").has("current") == (model.link() is not none)
      if model.live is some(number) { expect live_version() == "{number}" }
    }
  })
}

test "a site agrees with a plain model" (steps: Steps) {
  set_time_limit(120s)
  check_steps(steps)
}

// Few series would have enough releases, or enough time between them, if that were left to chance.
test "a site agrees with a plain model as its releases age" (timed: TimedSteps, keep: Keep) {
  set_time_limit(120s)
  var steps: List<Step> = [:deploy_two, :deploy_two]
  for (step, jump) in timed { steps += [step, :move_clock(jump)] }
  check_steps(steps + [:prune], keep, has_age_limit: each(true, false))
}

test "a site agrees with a plain model after a kill at the flip" (live: Early, request: Request) {
  set_time_limit(120s)
  check_steps([
    :deploy_two,
    :move_link(live),
    :deploy(:killed_at_flip),
    :request(request, is_killed: each(false, true)),
  ])
}

test "a site agrees with a plain model after a killed trial loses its link or folder" {
  next = each(
    Step.recover,
    Step.prune,
    Step.rollback,
    Step.killed_rollback,
    Step.deploy(:passes),
    Step.deploy(:fails_after),
    Step.request(:reject(1, 1), is_killed: each(false, true)),
  )
  check_steps([:deploy_two, :deploy(:killed_after), each(Step.lose_link, Step.lose_folder), next])
}
