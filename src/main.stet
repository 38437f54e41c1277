// flip SITE COMMAND
import cli
import io
import ./deploy { Outcome }
import ./progress { say }
import ./prune
import ./site { Site }
import ./status

// Deploys to a site by flipping its link `current` between release folders.
data Options { site: cli.File, action: Action }

type Action =
  | deploy(build: cli.File)  // copy a built folder to a new release, and flip to it
  | rollback                 // reject the live release, and flip to the newest proven one
  | recover                  // finish or undo what a killed run left, as other changes do first
  | prune                    // remove old releases, as a deploy does when it succeeds
  | status                   // show the live release, its rollback target and the history

Options is cli.Cli { site as "SITE", action as "COMMAND" }

fn run(path: Path, action: Action) -> Outcome {
  match action {
    :deploy(build) => deploy_and_prune(Site.open(path), build.path())
    :rollback => deploy.roll_back(Site.open(path))
    :recover => deploy.recover(Site.open(path))
    :prune => recover_and_prune(Site.open(path))
    :status => {
      is_busy = site.is_busy(path)
      io.write_stdout(status.describe(site.read_snapshot(path), is_busy))
      :done
    }
  }
}

fn deploy_and_prune(opened: Site, build: Path) -> Outcome {
  outcome = deploy.deploy(opened, build)
  if outcome == :done {
    // The deploy has worked, so its exit code mustn't say otherwise.
    prune.prune(opened) catch e { say("pruning is unfinished: {e}") }
  }

  outcome
}

fn recover_and_prune(opened: Site) -> Outcome {
  outcome = deploy.recover(opened)
  prune.prune(opened)
  outcome
}

fn main() -> u8 {
  options = cli.read<Options>("flip") catch e { return cli.report(e) }
  outcome = run(options.site.path(), options.action) catch e { return io.report(2, "flip: {e}") }
  outcome.exit_code
}
