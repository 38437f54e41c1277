# Notes

## Open questions
None.

## Rules that must always hold
1. Once there is a `current` link, it names one complete release, whenever the command is killed.
2. A release is proven only if it passed the team's checks, and its shared paths were connected,
   both before the flip and while it was live. Saving a shared file never gets it rejected.
3. Rollback picks the newest proven release, and never one that was rejected. A rejection is final.
4. After a kill, the next run finishes the trial or goes back. It never goes back twice for one
   request, and a recovery that's left undisturbed goes back at most once.
5. Pruning never removes the live release, its rollback target, a release that they link to, or
   anything that's reached through a shared path, even if it has expired. A link that leads into
   `/proc` counts only as far as that.
6. Two runs never change a site at the same time.
7. Connecting a path on the way back never removes or overwrites a file, and changes nothing outside
   that release.
8. The site ends up the same whether or not anyone reads the command's output.
9. Wherever a *request* (`rollback`, `rollback --to` or `reject`) is killed, either all of its
   releases are rejected or none is. It never flips to one of them, or runs a check in one.
10. Repeating a `rollback --to` or a `reject` straight away, after a kill or a success, ends where
    one whole run would have.
11. A dry run changes nothing, and says exactly what the real request would do.
12. A `rollback --to` or a `reject` that's refused changes nothing. One that isn't leaves a proven
    release with a folder.
13. Without `max_age_days`, a release's age makes no difference to pruning.
14. A proven release that hasn't expired, and that `keep` would leave, is never pruned.
15. Expiry never changes a release's state or its reason.
16. Neither `recover` nor `prune` moves `current` off a proven release that it still leads to.

## Other rules
- A first release that fails after the flip stays live, and the command says so and exits with 3.
- A rollback rejects the release that it leaves. Moving the link by hand rejects nothing, so after a
  move from 5 to 3, the next rollback or failed deploy goes to 5.
- A release whose folder has gone isn't live, even if the link names it. So `rollback --to` only
  rejects it if it's newer.
- If the live, proven release is moved and linked to during a run, that run takes it to be live
  still, and exits with 2 only if it has to flip to it or search it. The next command is refused. So
  is any command that can't tell where such a link leads, as when a folder on the way is closed.
- A `reject` or a `rollback --to` that rejects a tried release, which isn't live, goes back as
  `recover` would have: to the live release if that's still proven, or else to the newest proven
  one. `checks_after` run there once. If it's killed after its save, the next run finishes this.
- A `reject` that leaves the link on a release that was already rejected says so and exits with 3,
  even if there was nothing to recover. Its dry run exits with 0.
- A dry run takes the site's lock while it reads, so it counts as a second run.
- A full disk may refuse a request, or a prune that has to recover first. No space is reserved.
- No list of a release's files is kept. A release counts as complete while its folder exists.
- Checks have no default time limit, even during recovery.
- A `prune` that can't finish exits with 2, even if it also says that the live release is rejected,
  or that none is live.
- A second run waits a second for the site, and then gives up with 2. It doesn't queue.
- Ctrl-C and SIGTERM count as kills. The running check is ended, and the next run recovers.
- If the site's folder is moved or replaced during a run, the run stops with 2, as if it were
  killed.
- A deploy that was killed before its flip is rejected, and isn't resumed.
- A plain `rollback` after a killed trial rejects that release without running its checks. If the
  site was already going back, it only finishes that, and its `--reason` isn't used.
- A proven release that fails `checks_after` when the site goes back to it stays proven and live, so
  that an outage elsewhere can't get every release rejected.
- A shared path that can't be followed, as after a loop of links or a disk error, isn't connected.
- Connecting on the way back follows no link, so a path is left alone if a folder above it is a
  link. If its name in `shared/` has gone, the link is still made, and works once that's restored.
- Shared paths are only tested in a trial and on the way back. A `recover` with nothing to finish
  doesn't test them.
- After a deploy that was killed between being marked tried and its flip, a plain `rollback` rejects
  only that release, stays on the live one, and needs no target. With no target, it's refused if a
  killed trial's release is live, and leaves that for `recover`.
- A release fails its trial if the link doesn't name it when its checks end. A link that's moved
  away and back during them isn't noticed.
- What `checks_before` write in a release is synced before the flip. What checks write elsewhere, or
  after the flip, isn't.
- Checks have no input and no terminal, so one that asks for a password fails. They print to pipes,
  so a program may leave out its colors, or keep its output in a buffer of its own.
- A reader that falls more than 256 MiB behind loses the oldest output, with no mark where it was.
- `status`, `--help` and a dry run wait for a slow reader, and exit with 0 even if their output is
  lost.
- What a check leaves running has to wait for a slow reader once the command has ended. If a write
  then fails, the rest of its output is dropped.
- If the shell that takes over the output can't be started, the command still goes ahead. Nothing
  is passed on after it ends, and what a check left running can then be killed by printing.
- A check that can't be started has failed. What a check leaves running when it exits keeps running.
- If a failed trial's rejection can't be saved, as on a full disk, the link still goes back. A
  `rollback` that can't save its rejection doesn't move the link.
- If `current` is missing, or its folder is, recovery points it at the newest proven release.
- If `current` names anything but a release in the history, or the history is damaged, every command
  is refused. An existing site that another tool laid out isn't adopted.
- A folder in `releases/` that the history doesn't have is never replaced or pruned.
- A release is *in use* if it's live, the rollback target, or an unexpired one among the newest
  `keep` proven ones. Pruning follows the links in those, and keeps what they lead to, expired or
  not. It doesn't look for more in folders outside the releases, or in the rest of a release that's
  only kept for another's sake.
- Pruning reads the clock once, as it starts. A release's age includes the fraction of a second that
  `status` leaves out of its time.
- Until it's pruned, an expired release that's proven counts toward `keep`, and the site can go back
  to it.
- Nothing is pruned while a folder can't be read that `shared/` leads to, or that's in a release in
  use. A deploy then warns, and still exits with 0. A link that's made or moved during a prune may
  be missed.
- A release isn't pruned while a folder in it can't be listed, since a shared folder may be mounted
  from there. The other releases are still pruned, and the run warns or exits as above.
- A release has files of its own at a shared path if it's older than that setting, or if a check or
  the application replaced its link. Pruning says so and keeps it, until someone moves them out.
- A release keeps the build's links as they're written, its files' times, and its permissions,
  except that set-id and sticky bits are dropped and the owner gets every right to a folder. Its top
  folder follows the umask. A pipe, a socket or a device in the build stops the deploy.
- A file of the build that changes while it's read stops the deploy. A change before or after that
  isn't noticed, so let the build finish first.
- To bring back a rejected release, deploy its folder. It gets a new number and a new trial.
- `status` doesn't read `flip.json`, so on a folder that isn't a site it shows `live: none`.
- The program removes its own leftovers in `.flip/` without looking for links into them.
