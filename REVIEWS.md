# Reviews

## 2027-01-06, at 0a51b54

**No bug found.** The gaps below are all named in README.md or NOTES.md, but could hurt a user.

### What was tried
All of it ran against the built program, with real processes.
- 923 random rounds of overlapping `apply`, trials, `keep`, `undo`, `revert` and `restart`, with daemons
  that refused, died, stalled or ignored SIGTERM, and 132 kills or stops of the supervisor. Each round
  ended with every daemon on the set in force, and `history` agreeing with what callers were told. No
  daemon had two processes, and every `restarted` had a ready process that began after its call.
- Restarts of daemons with slow or stubborn helpers, a flooded pipe, an ended main thread or a missing
  program. 1,500 restarts in a row leaked no memory or descriptors. Killing the supervisor's whole group.
- Odd daemon names, file names and numbers, sets of 47 and 49 MiB, a set made of links, a brewery and a
  state/ reached through links, a second `serve`, a program deleted while it ran, and a trial of 320 s.

Not tried: a real second user, a power cut or a failing disk.

### For the owner to decide, worst first
1. **Damage while the supervisor runs reaches a daemon, and `apply` doesn't mend it.** Cut
   state/current/chiller.conf short. `restart chiller` prints `restarted chiller`, and it runs on the cut
   file. `apply` of the good set says `nothing to do: these settings are already in force`. A later set
   that changes only another daemon's file is committed, and leaves the chiller on the cut text, with no
   warning. That's mixed settings.
2. **A deleted journal entry silently undoes a commit.** Commit attempt 2, stop the supervisor, and delete
   state/journal/2.json. `serve` starts on attempt 1. The next `apply` is numbered 2 again, and is rolled
   back with `the disk failed: "./state/settings/2": the folder isn't empty`. README.md says that this isn't
   noticed, but rules 7 and 8 in NOTES.md make no exception.
3. **Callers who have left can keep an `undo` out until the set is committed.** With a logger that takes
   8 s to start, begin `apply --trial 5` of a chiller change. Run 31 `restart logger` commands, and kill
   them. They still hold their places among the 32 callers. `undo 2`, run with over 3 s left, waits and then
   says `attempt 2 isn't on trial`, and the set is committed.
4. **An objection that's too long is ignored, and on trial that means yes.** The chiller writes
   `no commit 3 ` and a reason, 4,096 bytes in all before the newline. The trial ends in `committed`. With
   one byte less it's rolled back.
5. **A daemon that freezes on trial doesn't stop the commit.** Send the chiller SIGSTOP during a trial of
   its own settings, and the trial ends in `committed`.
6. **If one daemon's `stet-exec` watcher is killed, its helpers can survive `restart`.** With the logger's
   watcher killed, `restart logger` prints `restarted logger`, while its old helper, which has a session
   of its own, runs on beside the new process.
7. **`restart` can wait for other work, though the ticket says that it doesn't.** With `answer_ms` at 8000,
   the chiller down and the fermenter frozen, run `revert 1`. `restart chiller` then takes 7.7 s. Repeated
   calls also keep a daemon down: with one every 1.5 s for a logger that takes 2 s to start, each stopped
   the process before it, and the first got no answer until the calls ceased.
8. **Restarting a daemon whose set is on trial rolls the trial back,** and signals its dependents. The
   report says `chiller died during the trial`, so `history` blames the daemon for what staff did. This is
   the open question in NOTES.md.

Two refusals aren't documented, though each says why: `serve` exits with 2 if brewery.json is a link that
leads out of its folder, or if `-b` names a folder whose path is too long for a socket (120 bytes was).

### What's called proved
In a scratch copy, each of these edits left all 181 claims proved. None is a fault in the program, but
each shows where the claims stop.
- A daemon that's heard to die is still counted as running, so it could be reported as restarted.
- A rollback counts a daemon as down as soon as it's told to stop, and starts a second process.
- `keep`, `undo`, `revert` and `restart` exit with 0 without calling the supervisor.
- An `undo` is accepted but never reaches the trial, which is then committed.
- A switch first stops every daemon, affected or not, so a revert asks none.

## 2027-01-06, at 0d5cf9c

**Four bugs found.** Each needs a failing disk, or a folder that's replaced, moved or emptied while in use.
This review looked where the one above didn't, and doesn't repeat its gaps.

### Bugs, worst first
Each begins in a copy of rehearsal/, after `switchover install ale`.

1. **If a set's folder is replaced while `apply` reads it, a mixture of the two sets is committed.**
   - Input: with `serve` running, turn a link from one whole set to another, while a read is slow.

         ln -s lager next
         strace -f -o /dev/null -P lager/chiller.conf -e inject=preadv2:delay_exit=1s switchover apply next &
         sleep 0.5; ln -sfn ale next

   - Right answer: all of lager, all of ale, or a refusal. The link led to a whole set at every moment, and
     SPEC.md says "The brewery is never left on mixed settings".
   - What it did: `apply` prints `attempt 2: committed` and exits with 0, with no warning. The chiller runs
     on lager's `glycol 2C`, and the fermenter on ale's `target 19C`. `install` does the same.
     It needs no `strace`, but the window is short. It happened with sets of 20,000 files and one turn after
     0.1 s, and in 1 of 300 applies of three files with a turn every 5 ms.
2. **An `install` that fails for a full disk still puts its set in force.**
   - Input: fail the making of a link, with
     `strace -f -o /dev/null -e inject=symlinkat:error=ENOSPC switchover install lager`. Then run `serve`.
   - Right answer: the daemons start on ale, since NOTES.md says "If the disk fails, the attempt is rolled
     back". Or else `install` says that lager is, or may be, in force.
   - What it did: `install` exits with 2, and says only `"./state/next": the disk is full`. state/current
     still leads to ale. But `serve` starts the daemons on lager, and `history` has attempt 2 as
     `committed`. Of 81 installs that a disk fault made fail, 5 came into force and 76 didn't.
3. **After the brewery's folder is renamed, a switch that's reported as committed is lost.**
   - Input: with the copy named old, run `switchover -b "$PWD/old" serve`, and then `mv old new`. In new,
     `apply` ale with an added notes.txt. Stop the supervisor, and run `serve` in new.
   - Right answer: the switch is declined or rolled back, or else it survives (rule 6), and its number
     isn't used again (rule 8).
   - What it did: `apply` prints `attempt 2: committed` and exits with 0, having made a second old/state.
     The next supervisor starts on attempt 1, without notes.txt, and the next `apply` is attempt 2 again.
     This was only seen with a set that affects no daemon. One that changed chiller.conf was rolled back,
     with `couldn't restart chiller, fermenter`.
4. **`status` panics if the journal is gone or empty.**
   - Input: run `status` straight after the `mv` above. Or run `serve`, `rm state/journal/*` and `status`,
     though NOTES.md forbids that edit.
   - Right answer: exit 1 and the reason, as NOTES.md gives for a journal that can't be synced, or whose
     latest entry is damaged.
   - What it did: the log has `task stopped: Index at src/control.stet:131`. `status` exits with 3 and says
     to see the history, and `history` prints just its heading and exits with 0. The supervisor and its
     daemons carry on.

### For the owner to decide
- **`install` can't repair a state/ that was copied with its links followed,** as by `cp -rL`. Both `serve`
  and `install` exit with 2 and `"./state/current": the path or the operation is invalid`. Deleting that
  folder lets `install` work, but nothing says so, and NOTES.md forbids it.
- **The supervisor needs four descriptors for each daemon, which isn't documented.** With 300 daemons and
  a limit of 1,024, `apply` and `restart` each wait a minute and exit with 2. The log says why.
- **The daemons inherit how `serve` was started.** If SIGUSR1 was ignored, a shell daemon never hears a
  request, so a switch that affects it is rolled back. On a terminal with `stty tostop`, no pretend daemon
  can start, and the same goes if `serve`'s standard streams are closed.
- **A slightly misspelled objection doesn't stop a trial.** This widens gap 4 above. `no commit 4: too warm`
  ends in `committed`, as does a tab before the reason. The log says only that a line was ignored. An
  objection that lacks its newline ends the same way, with nothing in the log about it.
- **One attempt that changed many files swamps `history`,** since every row is padded to the widest. After
  a switch that adds 20,000 files, 20 rows take 8 MB. After 200 more switches, `history -n 300` exits with 3
  and says to see the history. The log has `the message is over 64 MiB`.

### What was tried
All of it ran against the built program, with real processes. Nothing else went wrong.
- A failing disk, by `strace`: 631 runs of a commit, a refusal, or a revert with a daemon down. In each, an
  open, write, sync, rename or the like failed, either once or from then on. The daemons always ended on one
  set, the one that the caller was told if there was an answer, and again after a kill and a new `serve`.
  Also 95 such installs, and an `undo` among 25 `status` calls with every sync slowed by 300 ms.
- Running without root's capabilities, and calling with no access to state/, brewery.json or the working folder.
- Ctrl-C, Ctrl-Z, Ctrl-\ and a hangup during a trial. A log that's a full pipe, socket, terminal or device.
- 600 daemons in a chain, a set of 50,000 files, and 16 sets of 47 MiB handed in at once during a trial,
  which took the supervisor to about 900 MiB. None of the timed commands took 3 s.
- Deadlines from 0.5 ms to the largest integer, file names and brewery paths that aren't UTF-8, replies
  that are split, overlong or binary, an empty set, and `apply` of the folders in state/.
- A supervisor as another's daemon, a daemon that signals its own group, and deleting old sets between switches.
- Calls written straight to the socket: file names such as `../x`, a name given twice, a call cut short, two
  on one connection, and two million open brackets. Terminal escapes in a file's name, and a file of 3 GiB.
- `serve` with SIGCHLD ignored, signals blocked or a limit on file size. A program named `a) Z 1 (b`.
  Adding a daemon to brewery.json, and then reverting to a set from before it.

Not tried: a real second user or a power cut.
