# Notes

No question about the spec is open. These rules are in addition to what SPEC.md and README.md say.

## Rules that must always hold
1. The brewery is never left on mixed settings. When a switch is over, every running daemon has the
   set that the journal names, even if the supervisor was killed on the way. The exception is damage
   that's done to state/ while the supervisor runs, which a daemon may load.
2. New settings stay only if every affected daemon said yes to both prepare and commit. A late yes,
   from an earlier attempt or step, never counts. A refusal, a death or silence sends everyone back,
   and a daemon that won't go back is restarted. The only exception is a daemon that's down when a
   revert begins. It isn't asked, and stays down until the outcome is settled.
3. A switch reaches every daemon whose files changed and every daemon that depends on one of those,
   however indirectly. It disturbs no other, and no other's death or restart spoils it.
4. A set on trial stays only if it's kept or its time runs out, before any affected daemon dies or
   objects and before any `undo` is sent, however many restarts are waiting. Otherwise, even after a
   kill or a power cut, every daemon goes back. Everyone who waits for a trial is told the same outcome.
5. A revert brings back only a set that was once committed, byte for byte.
6. A set that's handed in never mixes the files of two folders.
7. Staff are told the truth. What's reported as committed or installed survives a kill or a power cut,
   and what's reported as rolled back or failed never comes into force. Rule 8's exceptions apply.
   `restart` only prints `restarted` once a process that began after the call arrived is ready.
8. The supervisor never starts on settings other than those last committed or installed, even after
   damage to state/, or a repair that's killed halfway. Two things aren't noticed, and are exceptions:
   a journal entry that has been deleted, and damage while the supervisor runs.
9. An attempt's number is never used twice, even after a repair, unless its entry has been deleted.
10. Only staff can change the settings, restart a daemon or look at the supervisor through its socket.
    So only their owner may write the brewery's folder, brewery.json and state/.
11. A daemon never has two processes at once, and the daemons end with their supervisor, even one
    that's killed. Killing their `stet-exec` watchers is outside this promise, and that of rule 1.
12. Nothing that happens to the log holds up a switch, a deadline or a call.

## Other rules

### Sets
- Hidden names are left out of a set. A set is refused if it has a subfolder, or a link that leads out
  of its folder. A file that no daemon reads is switched along with the rest.
- Only names and contents are kept and compared, and not modes.
- If a set's folder is replaced while it's read, the one that was there at first is taken. But a set
  that has links in it may then be refused.

### Calls
- A call has 30 s to arrive, and its caller has 30 s to read the answer. 32 callers are served at
  once, and the rest wait. A restart isn't one of the 32 once its call has arrived.
- Root isn't staff unless it's listed or runs the supervisor.
- `status` and `history` sync the journal before they answer, and exit with 1 if they can't.

### Switches and reverts
- A set that's already in force, or that's declined, gets no number and no row in the history. But
  one that's declined because the journal can't be written uses up a number, and may leave a row that
  stays `unfinished`, as may a rollback that the journal couldn't record. Neither comes into force.
- A switch waits for an affected daemon that's starting or stopping, or that staff are restarting. If
  one is then down, `apply` is declined.
- All affected daemons get each request at once. Dependencies set no order, and may form a circle.
- A daemon that hasn't confirmed a rollback is stopped by its own deadline, even if another has longer.
  It's started again once the wait for the others is over, unless staff restart it sooner.
- One that becomes ready after a rollback, but has died again when the report is made, is listed under
  `couldn't restart`. Entries from before that list existed say `restarted` of every one that was tried.
- If the disk fails, the attempt is rolled back. But if the link can't be turned back, or it's unclear
  whether the journal saved the commit, the supervisor stops every daemon and exits with 2.
- `revert N` calls N's entry damaged if it's missing and N is a number that has been used. That includes
  a number that was used up because the journal couldn't be written.
- A revert is committed before the daemons that were down are started. If the supervisor stops or the
  disk fails just then, the commit stands, and `history` may not list them.

### Trials
- A trial's time counts from the last yes to commit. A set that affects no daemon has its trial too.
- While a trial's commit or rollback is carried out, the attempt shows as `unfinished`, and a further
  `keep` or `undo` is told that it isn't on trial.
- A death or an objection that's noticed together with a `keep`, an `undo` or the end of the time counts
  as having come first. `undo` exits with 0 after any rollback, whatever its cause.

### Daemons and restarts
- The daemons run as the supervisor's user, in the brewery's folder.
- A daemon has died once its own process has. Any helpers that it started then get SIGTERM, and
  SIGKILL after `stop_ms`, and `status` shows it as `stopping` until they're gone.
- A daemon that dies, or isn't ready in time, is started again a second after that, with no limit.
  `restart` skips that pause.
- To a switch or a trial that affects it, a daemon has died as soon as `restart` begins to stop it. Its
  new process doesn't wait for the others to go back.
- `restart` declines an unknown name as such, even when 100 restarts are waiting.
- A `restart` waits while the supervisor is writing a set or a journal entry to the disk.
- A `restart` that finds another's new process still starting stops it, and both get the answer of the
  next one. A process that's seen to be ready and dead at the same time gets `couldn't restart`.

### state/
- `serve` exits with 2 if the brewery's folder, brewery.json or state/ is writable by its group or by
  others. It checks no owner, and `install` checks nothing. A state/ that others can read only gets a
  warning.
- An attempt that's under way goes on in state/ wherever that's moved, so a trial can still be kept. If
  its journal is gone or empty when it would be committed, it's rolled back as for a failed disk.
- state/ also counts as moved if the path that `serve` was given no longer leads to it, or if only a new
  link does. That reason comes before any other for declining a set, a revert or a restart.
- A damaged entry that isn't the latest keeps nothing from starting. Its row in `history` has `-` for
  what's unknown. `status` exits with 1 if the latest is damaged while the supervisor runs.
- Damage that's found as the supervisor stops is logged, and doesn't change its exit code.
- An `install` that fails may use up a number, and leave a row that's shown as rolled back.
- A repair leaves the damaged files where they are. If it's cut off after a damaged entry, no set is
  in force, and `serve` says that there are no settings yet.
- What a daemon leaves beside a set is neither damage nor part of it. But a set from before there
  were checksums has no list of its files, so until it's replaced a plain file there counts as one.
- Every staged set is kept in state/settings. Any but the one in force may be deleted between
  switches, and then can't be reverted to. Nothing else in state/ may be edited by hand.
