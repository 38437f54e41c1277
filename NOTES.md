# Notes

## Open questions
- **What happens when the very first release fails its checks after the flip?** There is nothing to
  go back to, and the spec says that the link always names a release. So the link stays on the
  rejected release, and the command says so and exits with 3.
- **Does a rollback reject the release that it leaves?** The spec doesn't say. It does, or a second
  rollback would return to the release that the first one fled.
- **What does it mean when someone moves the link by hand?** It's taken as a fact, and not as a
  verdict: no release is rejected for it. So after a move from 5 to 3, release 5 is still the newest
  proven one, and the next rollback or failed deploy goes there. `status` shows that.

## Rules that must always hold
1. Once there is a `current` link, it names one complete release, whenever the command is killed.
2. A release is proven only if it passed the team's checks, both before the flip and while live.
3. Rollback picks the newest proven release, and never one that was rejected. A rejection is final.
4. After a kill, the next run finishes the trial or goes back. It never goes back twice for one
   request.
5. Pruning never removes the live release, its rollback target, or anything that's reached through
   a shared path.
6. Two runs never change a site at the same time.
