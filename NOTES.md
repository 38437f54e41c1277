# Notes

## Open questions
None.

## Rules that must always hold
A *request* is a `rollback`, a `rollback --to` or a `reject`.

1. Once there is a `current` link, it names one complete release, whenever the command is killed.
2. A release is proven only if it passed the team's checks, and its shared paths were connected,
   both before the flip and while it was live. Saving a shared file never gets it rejected.
3. Rollback picks the newest proven release, and never one that was rejected. A rejection is final.
4. After a kill, the next run finishes the trial or goes back. It never goes back twice for one
   request, and a recovery that's left undisturbed goes back at most once. Neither `recover` nor
   `prune` moves `current` off a proven release that it still leads to.
5. Pruning never removes a release that's *in use*: the live one, its rollback target, or an
   unexpired one among the newest `keep` proven ones. Nor does it remove a release that those link
   to, or anything that's reached through a shared path, even if it has expired. README.md's limits
   say which links it can't see. It never changes a release's state or its reason.
6. Two runs never change a site at the same time.
7. Connecting a path on the way back never removes or overwrites a file, and changes nothing outside
   that release.
8. The site ends up the same whether or not anyone reads the command's output.
9. Wherever a request is killed, either all of its releases are rejected or none is. It never flips
   to one of them, or runs a check in one.
10. A `rollback --to` or a `reject` is either refused and changes nothing, or leaves a proven
    release with a folder. Repeating it straight away, after a kill or a success, ends where one
    whole run would have.
11. A dry run changes nothing, and says exactly what the real request would do.

## Other rules
### The site
- If `current` names anything but a release in the history, or the history is damaged, every command
  is refused. An existing site that another tool laid out isn't adopted.
- A folder in `releases/` that the history doesn't have is never replaced or pruned.
- `status` doesn't read `flip.json`, so on a folder that isn't a site it shows `live: none`.
- A second run, even a dry one, waits a second for the site and then gives up with 2. It doesn't
  queue.
- A path to the site that goes through its own `current`, such as `site/current/../..`, only works
  for `status`. Other commands say that access is denied, and exit with 2.
- If the site's folder is moved or replaced during a run, the run stops with 2, as if it were
  killed.
- If the live, proven release is moved and linked to during a run, that run takes it to be live
  still, and exits with 2 only if it has to flip to it or search it. The next command is refused. So
  is any command that can't tell where such a link leads, as when a folder on the way is closed.

### The copy
- A release keeps the build's links as they're written, its files' times, and its permissions,
  except that set-id and sticky bits are dropped and the owner gets every right to a folder. Its top
  folder follows the umask. A sparse file takes its full size.
- A pipe, a socket or a device in the build stops the deploy. So does a file that changes while it's
  read, but a change before or after that isn't noticed.

### Checks and trials
- Checks have no input and no terminal, so one that asks for a password fails. They print to pipes,
  so a program may leave out its colors, or keep its output in a buffer of its own.
- A check that can't be started has failed. But if the runtime's own read of a check's exit status
  fails, a failed check can count as passed. That has only been seen when `strace` forced it.
- What a check leaves running when it exits keeps running.
- What `checks_before` write in a release is synced before the flip. What checks write elsewhere, or
  after the flip, isn't.
- A release fails its trial if the link doesn't name it when its checks end. A link that's moved
  away and back during them isn't noticed.
- A first release that fails after the flip stays live, and the command says so and exits with 3.

### Going back
- Moving the link by hand rejects nothing, so after a move from 5 to 3, the next rollback or failed
  deploy goes to 5. That rollback rejects 3.
- A release whose folder has gone isn't live, even if the link names it. So `rollback --to` only
  rejects it if it's newer.
- A proven release that fails `checks_after` when the site goes back to it stays proven and live, so
  that an outage elsewhere can't get every release rejected.
- If a failed trial's rejection can't be saved, the link still goes back. A request that can't save
  its rejections doesn't move the link.
- If the rollback target's folder can't be read, `rollback` rejects the live release, leaves it live
  and exits with 2. So do `recover` and `deploy` after that. `rollback --to` an older one works.
- If `--to` is given twice, only the last is used.
- A dry run exits with 0 even if the real request would leave a rejected release live.
- To bring back a rejected release, deploy its folder. It gets a new number and a new trial.

### After a kill
- Ctrl-C and SIGTERM count as kills. The running check is ended, and the next run recovers.
- A deploy that was killed before its flip is rejected, and isn't resumed.
- If `current` is missing, or its folder is, recovery points it at the newest proven release.
- A plain `rollback` after a killed trial rejects only that release, without running its checks. If
  that release is live and there's no target, it's refused, and leaves the trial for `recover`. If
  it was marked tried but never went live, the site stays on the live release, and needs no target.
- If the site was already going back, a plain `rollback` only finishes that, and its `--reason`
  isn't used.

### Shared paths
- Shared paths are only tested in a trial and on the way back. A `recover` with nothing to finish
  doesn't test them.
- A shared path that can't be followed, as after a loop of links or a disk error, isn't connected.
- Connecting on the way back follows no link, so a path is left alone if a folder above it is a
  link. If its name in `shared/` has gone, the link is still made, and works once that's restored.

### Pruning
- A release has files of its own at a shared path if it's older than that setting, or if a check or
  the application replaced its link. Pruning says so and keeps it, until someone moves them out,
  even if they're the same as the shared ones.
- Pruning doesn't look for links in the rest of a release that's only kept for another's sake, so a
  `rollback --to` that release may find them broken. Nor does it look for links into the program's
  own leftovers in `.flip/`.
- A link that's made or moved during a prune may be missed. Replacing one in `shared/` just then can
  leave pruning unfinished.
- Pruning reads the clock once, as it starts. A release's age includes the fraction of a second that
  `status` leaves out of its time. Until it's pruned, an expired release that's proven counts toward
  `keep`, and the site can go back to it.
- When pruning can't finish, a deploy warns and still exits with 0. A `prune` exits with 2, even if
  it also says that the live release is rejected, or that none is live.
- Nothing is pruned while a folder can't be read that's in a release in use, or that `shared/` leads
  to or through, such as a linked disk's `lost+found`. The same goes while a link in `shared/` has a
  name of over 255 bytes in its target.
- A release isn't pruned while a folder in it can't be listed, since a shared folder may be mounted
  from there. Nor is one that has a loop of links at a shared path, or that the command is run from
  inside. The other releases are still pruned, but pruning is unfinished.

### Output
- `status`, `--help` and a dry run wait for a slow reader, and exit with 0 even if their output is
  lost.
- What a check leaves running has to wait for a slow reader once the command has ended. If a write
  then fails, the rest of its output is dropped. Unless it redirects its output, a reader such as
  `| cat` doesn't end until it does.
- If the shell that takes over the output can't be started, the command still goes ahead. Nothing
  is passed on after it ends, and what a check left running can then be killed by printing.
