// Runs the team's checks, which are shell lines.
import exec
import io
import system
import ./config { Config }
import ./history { Number }
import ./layout { release_path }
import ./output { Output }

pub type Phase = before | after  // The flip.

pub type Verdict = passed | failed(reason: Text)

// Runs the phase's checks in order, in the release's folder, and stops at the first that fails.
// `confirm_site` fails if `site_path` no longer leads to the folder that the checks are about.
pub fn run<E>(
  site_path: Path,
  config: Config,
  phase: Phase,
  number: Number,
  confirm_site: fn() fails E,
) -> Verdict {
  // A phase passes only if each of its checks was run, and was seen to exit with 0.
  claim if succeeds and result is :passed {
    every line in if phase == :before { config.checks_before } else { config.checks_after } {
      run_line(line: line) returned :exited(0)
    }
  }

  // No release is failed without a check that failed.
  claim if succeeds and result is :failed(_) {
    last run_line returned status and status is not :exited(0)
  }

  // Every check runs in this release's folder.
  claim before run_line(_, options, _) {
    options.folder is some(started_in) and identical(started_in, promised_folder(site_path, number))
  }

  options = exec.Start {
    folder: release_path(site_path, number).any_links(),
    output: :conn(Output.stdout()),
    error: :conn(Output.stderr()),
    // A check may restart the application, which then has to keep running. But a check that times
    // out, or is running when this program is killed, ends along with all that it started.
    group: :tree_until_exit,
    env: [
      exec.Variable { name: "FLIP_SITE", value: io.real_path(site_path) },
      exec.Variable { name: "FLIP_RELEASE", value: "{number}" },
    ],
  }

  lines = match phase {
    :before => config.checks_before
    :after => config.checks_after
  }

  confirm_site()
  for line in lines {
    status = run_line(line, options, config.check_timeout())
    confirm_site()
    if status is not :exited(0) {
      return :failed("the check `{line}` {describe(status)} {phase} the flip")
    }
  }

  :passed
}

fn run_line(line: Str, options: exec.Start, timeout: Duration) -> exec.ExitStatus {
  claim before exec.run(command, started_with, _, _, _, _) {
    identical(started_with, options)
      and identical(command, exec.any_program("/bin/sh", ["-c", "--", line]))
  }

  claim if result is :exited(0) {
    (any exec.run(_, _, _, _, _, _) returned ran { ran.status is :exited(0) })
      or (any exec.run(_, _, _, _, _, _) failed e { e.result.status is :exited(0) })
  }

  (exec.run(exec.any_program("/bin/sh", ["-c", "--", line]), options, timeout) catch e {
    e.result
  }).status
}

fn describe(status: exec.ExitStatus) -> Text {
  match status {
    :exited(code) => "exited with {code}"
    :killed(signal) => "was killed by signal {signal}"
    :timed_out => "timed out"
    :failed(reason) => "couldn't be run ({reason})"
    :not_runnable | :needs_terminal | :too_large | :canceled => "couldn't be run ({status})"
  }
}

// Only the claim on `run` uses this. It would be a spec function, but those can't spell a Path.
fn promised_folder(site_path: Path, number: Number) -> Path {
  folder: Path = "{site_path}/releases/{number}"
  folder.any_links()
}
