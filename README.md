# Brewery settings switchover

`switchover` supervises a brewery's daemons on Linux, and moves them to new settings together. If
one refuses, dies or goes quiet, they all go back to the old ones.

## A rehearsal

    stet build -o tmp/switchover
    export PATH="$PWD/tmp:$PATH"
    cd rehearsal
    chmod go-w . brewery.json    # nobody else may write these, or state/
    switchover install ale       # the first settings
    switchover serve & sleep 1   # starts the daemons
    switchover apply lager       # committed, and the logger is left alone
    switchover apply refused     # the chiller says no
    switchover apply hung        # the fermenter hangs, and is restarted
    switchover restart logger    # it gets a new process
    switchover status
    switchover history -n 10
    kill $!

Commands work in the folder that has brewery.json, or in the one that `-b FOLDER` names. `apply`
takes a whole set of files, and exits with 0 if that set is now in force, 1 if it was rolled back
or declined, 2 if it couldn't be handed in, and 3 if no answer came, in which case see `history`.
`install` puts a set in force while the supervisor is stopped, without asking any daemon. It prints
`attempt 7: installed` and exits with 0 if the next `serve` will use that set, with any trouble on standard
error. Otherwise it exits with 2. If it can't tell whether the disk saved its commit, it also exits with 2,
and says that the set `may be in force`.

`apply` and `install` take every file from one folder, even if it's renamed or a link to it is turned
meanwhile, or else exit with 2. Edits inside that folder while it's read aren't noticed, so finish a set
before handing it in.

A set is a flat folder, and is refused if it lacks a file that some daemon reads. It may hold about
48 MiB, since one call on the socket may be 64 MiB. Only one switch runs at a time, and a second is
declined, not queued. A switch goes on if its caller leaves.

SIGTERM, SIGINT or SIGHUP stops the supervisor and its daemons, and abandons a switch that's under way.
Since the daemons end with their supervisor, run it under something that restarts it.

Keep state/ private, as the program makes it (mode 700). `serve` doesn't check the modes of what's
inside it, so if others can get in, a loose umask lets them write the journal.

## brewery.json

[rehearsal/brewery.json](rehearsal/brewery.json) is an example. It's read when the supervisor starts.

| Field | Meaning |
|-|-|
| `daemons` | Each has a `name`, a `command`, the `files` that it reads, and the daemons that it `depends_on` |
| `staff` | The user IDs that may use control.sock, besides the supervisor's own |
| `deadlines` | `answer_ms` for each request (5000), `start_ms` to become ready (10000), and `stop_ms` from SIGTERM to SIGKILL (3000) |

A switch affects the daemons that read a changed file, and all that depend on those.

## A switch

1. The attempt gets a number, say 7, and an entry in state/journal. Its files go in state/settings/7.
2. Each affected daemon is sent `prepare 7`.
3. If all say yes, the link state/current is turned to the new files, and each is sent `commit 7`.
4. If all say yes again, the journal records the attempt as committed.

Otherwise the link is turned back, each is sent `rollback 7`, and any that doesn't say yes to that is
restarted. Each has `answer_ms` for that, and one that still owes an answer also gets what's left of
that answer's deadline. The report names any that didn't come back, as in
`; restarted fermenter; couldn't restart chiller`.

If the supervisor is killed, its daemons end too. The next one logs that it's waiting until they're
gone, and starts them all on the last settings that the journal has as committed. Don't kill the
`stet-exec` processes, which `pidof switchover` also lists, since it's they that end the daemons.

The supervisor logs to standard error, and never waits for that to be read. A line that doesn't fit is
dropped, and once there's room `log lines dropped: N` says how many were. The daemons share its
output, so one that writes to a full pipe does wait. A file on a disk that hangs isn't covered.

## A trial

    switchover apply --trial 60 lager   # prints "attempt 7: on trial for 60 s", and waits
    switchover keep 7                   # or undo 7, from another terminal

A trial lasts from 1 to 86400 seconds, and comes before the journal records the commit. The daemons
run on the new set, but the old one is still in force, and other switches are declined. `status` shows
the time that's left. The trial goes on if its caller leaves, until the first of these:

| What happens | The attempt is |
|-|-|
| The time is up, or staff run `keep 7` | committed |
| Staff run `undo 7` | rolled back |
| An affected daemon dies, is restarted by staff, or takes back its yes | rolled back |
| The supervisor stops or is killed | abandoned, and the next one starts on the old set |

**A daemon that merely hangs during a trial isn't noticed,** and the set is committed unless staff
undo it or restart that daemon.

`keep` and `undo` wait for the outcome and print the report. They exit with 0 if it's the outcome
that they asked for, with 1 if it isn't or that attempt isn't on trial, and with 2 and 3 as `apply` does.

## Going back

`switchover revert 4` switches to the set that attempt 4 committed or installed. It's a new attempt
with no trial, and exits as `apply` does. It's declined if attempt 4 wasn't committed, or if its entry
or one of its files is damaged, gone or from before there were checksums.

An affected daemon that's down doesn't block it. That one isn't asked, and is started once the outcome
is settled, on whichever set is then in force, as in `attempt 8: revert to 4 committed; restarted
chiller`. Every affected daemon that's running has to agree. So one that keeps becoming ready and then
crashing can spoil a revert. Try again while it's down.

## Restarting a daemon

`switchover restart logger` is for a daemon that has frozen, which `status` goes on calling running.
The supervisor stops it and its helpers, with SIGTERM and then SIGKILL after `stop_ms`, and starts it
again. It may also be down, starting or stopping. The command waits, and prints one line, which the log
gets too, as in `user 1001: restarted logger`.

| Line | Exit | Meaning |
|-|-|-|
| `restarted logger` | 0 | A process that began after the call arrived is ready |
| `couldn't restart logger` | 1 | It died first, or wasn't ready within `start_ms`. The supervisor goes on trying |
| `not restarted: there's no daemon called boiler` | 1 | Nothing was changed |
| `not restarted: too many restarts are waiting` | 1 | 100 are, counting those whose callers have left. Nothing was changed |
| `not restarted: state/ has been moved or emptied` | 1 | It has been moved. Nothing was changed |

It exits with 2 and 3 as `apply` does, and the restart goes on if its caller leaves. Calls that overlap
may share one new process. A restart takes no number and has no row in `history`. It doesn't restart or
signal the daemons that depend on that one, and works during a switch or a trial. Calls that are waiting
hold up no other command, though a switch that affects the daemon does wait for it to start.

**Restarting a daemon that's affected by a switch or a trial under way rolls that attempt back,** as any
death of that daemon would. So the attempt's other daemons are sent `rollback`, and the new process starts
on the old set. To have the set on trial stay, `keep` it first. A daemon that a revert has left out for
being down doesn't spoil it, but isn't started until the revert's outcome is settled.

## Damage to state/

The journal has a checksum of each entry and of each file in a set. If the latest entry or a file of
the set in force has changed or can't be read, or such a file is gone, `serve` starts no daemon,
names the file and exits with 2. `install` repairs that, under a new number and with all its files
listed as changed. `history` shows a damaged entry with the outcome `damaged`.

It doesn't notice deliberate forgery, an entry that has been deleted, or damage that's done while the
supervisor runs. A state folder from before there were checksums still opens, and is unchecked until
its next committed switch or install. The earlier program can't read the entries that this one saves.

## Moving the brewery

Stop the supervisor before you move the brewery's folder or state/. While state/ isn't at the full path
where `serve` found it, or its journal is gone or empty, `apply` and `revert` are declined, and `status`
and `history` exit with 1. After a move, `restart` is declined too. Each gives the reason
`state/ has been moved or emptied`. A copy at that path doesn't count. Nothing is made there, and
everything works again once the folder is back.

An attempt that's under way may end either way, and is reported truthfully. But the daemons look for
their files at the old path. So one that dies or has to be restarted stays down until the folder is back.

## Writing a daemon

[rehearsal/logger.sh](rehearsal/logger.sh) is a whole one. A daemon stays in the foreground, and a
script that wraps one has to `exec` it. It loads its files from the folder `$SWITCHOVER_CURRENT`,
and writes the line `ready` to the named pipe `$SWITCHOVER_REPLIES`. From then on, at each SIGUSR1
it reads the file `$SWITCHOVER_REQUEST`:

| Request | What the daemon does |
|-|-|
| `prepare 7` | Checks the files in `$SWITCHOVER_STAGED/7`, and changes nothing yet |
| `commit 7` | Loads `$SWITCHOVER_CURRENT`, which has the new files |
| `rollback 7` | Loads `$SWITCHOVER_CURRENT`, which has the old files |

It replies with a line such as `yes prepare 7` or `no prepare 7 too cold`. A slow daemon may see only
the latest request, or see one twice. Its name is in `$SWITCHOVER_NAME`. It isn't told of a trial, but
while one lasts it can take back its yes, with `no commit 7 too warm`.

- A yes has just those three words, with one space between them, in a line of up to 4,096 bytes.
- A line that begins with `no`, a step and a number, separated by spaces or tabs, refuses that request,
  whatever follows the digits and however long it is. The reason is the rest, without leading blanks or
  colons. It may be cut if the line is over 4,096 bytes.
- Any other line is ignored, and **a reply doesn't count until its newline has been written.**

`switchover pretend FILE...` is a stand-in that agrees to everything, unless one of its staged files
has a line such as `rehearse refuse commit`. The last word is a request, and the one before it is
`refuse`, `die`, `crash` (says yes, and exits a second later), `hang` (for good), `ignore` (just this
request), `slow` (by a second) or `late` (says yes during the next attempt).

## Limits

- The supervisor needs four file descriptors for each daemon, and one for each caller, of whom there may
  be 132. With many daemons, raise `ulimit -n`.
- The daemons inherit how `serve` was started: its environment, its output and any ignored signals. If
  SIGUSR1 is ignored, a shell daemon never hears a request. With the standard streams closed, or on a
  terminal with `stty tostop`, a daemon that prints may be unable to start.
- Keep the links when you copy state/, as `cp -a` does. If state/current has become a folder, `serve` and
  `install` exit with 2 until it's deleted.
- brewery.json may be a link, but `serve` and `install` exit with 2 if it leads out of the brewery's folder.
- A socket's path can't be long, so `serve` may exit with 2 if the path after `-b` is over about 90 bytes.
  Run it in the brewery's folder instead.

## What's proved, and what's tested

The proofs say what the program never does, and what its answers mean. Three gaps apply throughout,
and what falls in them is only tested:
- **That work gets done.** A supervisor that declined every set would satisfy the proofs.
- **The disk and the daemons.** The proofs don't cover reading and writing files, turning the link
  state/current, sending a signal, reading a reply or noticing a death. "Running" below means that the
  supervisor counts a daemon as running. That it stops counting one that has died is only tested.
- **Passing messages on.** The command, the socket's server and the switch are each proved separately.
  It's only tested that a call and its answer pass between them unchanged, that callers who overlap each
  get their own answer, and that a report has the right words.

### Proved

**A switch**
- The changed files are exactly those that were added, edited or removed between the set in force and
  the set handed in. The affected daemons are exactly those that read one or depend, however
  indirectly, on one that does. No other daemon is sent a request, or restarted for not rolling back.
- The link is turned to the new files only after every affected daemon has said yes to prepare. The
  switch is committed only after each has also said yes to commit, and only if none was heard to
  refuse a request or to die while the answers to it were collected. Only a revert may leave a daemon
  out, and only one that isn't running just before the set is staged.
- A yes counts only if it names this attempt and this step.
- Once the daemons are being asked, none of the affected ones is started until the switch has been
  committed or the link has been turned back.
- A report of committed means that the set handed in was staged, the link was turned to it and the
  journal saved that. With any other report no commit was saved, and the link was left alone or
  turned back.
- When the daemons are sent back, the supervisor tries to restart each affected one that doesn't
  confirm it. The report lists that one under `restarted` if it's running at the end, and otherwise
  under `couldn't restart`.
- Neither the supervisor nor a switch goes ahead with a set that lacks a file that a daemon reads.

**A trial**
- A set on trial is committed only after a `keep` has reached it, or its whole time has passed and no
  `undo` has. That an accepted `keep` or `undo` does reach it is only tested.
- It's committed only if no affected daemon was heard to die or to take back its yes during the trial.
  The daemons are listened to once more after the `keep` or the end of the time.
- A `keep` or an `undo` is accepted just when it's the first, names the attempt on trial, and comes
  before the trial has ended. That it's too late after a death or an objection is only tested.

**A revert**
- It only goes back to an attempt that the journal has as committed, and only with exactly the file
  names and checksums that the journal has for it.
- A daemon that it leaves out is sent no request. The supervisor tries to start it before reporting,
  and lists it under `restarted` if it's running, and otherwise under `couldn't restart`.
- Once its commit is saved, nothing that happens to those daemons changes that outcome in the journal.

**A restart**
- The answer is only `restarted` if the daemon has been started since the supervisor took up the call,
  and has said since then that it's ready. Each step of that is proved separately.
- Outside a switch, a daemon is started again only once its old process and helpers are reported to be
  gone. For those that a rollback or a revert restarts, that's only tested.
- An attempt isn't committed if `restart` stopped a daemon that had to agree to it, whether while the
  answers were collected or during the trial.
- At most 100 wait. One is only declined as too many when 100 do, and then it isn't passed on.

**An install**
- Once it has read a whole set and locked state/, it exits with 0 if the journal saved its commit, and
  otherwise with 2.
- It only says that the set may be in force if saving the commit failed. After any other failure no
  commit was saved, and if one was tried, the journal was then seen not to have it.

**Recovery** (src/lineage.stet has the argument)
- Every entry that's saved names the last set that was committed before it. From such a journal,
  recovery settles on the last committed set, turns the link to it, and picks a number above that of
  every entry. It never marks an attempt as committed.
- A damaged entry may have been a commit. So once the latest is damaged, no set is in force until
  another is installed. `install` picks a number above every entry's, damaged or not.
- An attempt's entry has the checksums of the set that was handed in, and passes on those of the set
  that was in force.
- No daemon hears an attempt's number before the journal has saved it, so a kill can't free that
  number to be used again.
- The journal is synced between reading its latest entries and using them, whether for recovery,
  `status` or `history`.

This takes it as given that the journal holds what was saved: that a save is all or nothing and
durable, that an entry reads back the same, and that one supervisor runs at a time. Those are only
tested. It also needs any damage to be of a kind that's noticed.

**Callers**
- A call on the socket is carried out only if the system identifies its caller as one of the staff in
  brewery.json, or as the supervisor's own user.
- The supervisor switches to the set in the call, and answers with that switch's outcome, unless a check
  of state/ has failed first. `apply` and `revert` exit with 0 if the answer says that the set is in force,
  and otherwise with 1.
- `keep` and `undo` exit with 0 if the answer says that they were accepted and had the outcome that they
  asked for. `restart` exits with 0 if the answer is `restarted`. Any other answer gives 1.
- No set, revert or restart is passed on unless the check that state/ is in its place has passed, nor a
  set or a revert unless the check for an emptied journal has. What those checks notice is only tested.
- A command exits with 3 if its call was sent and no answer came.
- A call holds the set, number or name that staff gave.
- `apply` never reports success without calling the supervisor. For the other commands that's only tested.

### Only tested
- That the daemons really end up on one set, and that what staff were told survives. The tests cut
  the power and fail the disk at each write of a simulated switch, run such mishaps one after
  another, and kill a real supervisor during real switches.
- That a set which is handed in comes from one folder. The tests replace it before each file operation.
- That a switch goes through when all agree, and that the daemons it doesn't affect keep their processes.
- That a trial does end when it should, that all who wait for it get the same report, that one which is
  cut off is abandoned, and how `status` and `history` show it.
- That a revert does go through when its set is intact and all that are running agree, and that it
  stops no healthy daemon before asking it.
- That a restart does happen, without waiting for other work or disturbing other daemons, when it's
  answered with `couldn't restart`, and what it logs.
- That waiting restarts hold up no other command.
- That the supervisor exits with 2, and says why, when a commit is in doubt.
- That no daemon outlives its supervisor for long, and that a process and its helpers really are gone
  when they're reported to be.
- That recovery finds just the set in force, whatever the daemons have left beside it, that the
  checksums catch damage, and that a state folder from before them opens.
- That a commit goes into state/ wherever that has been moved, and that nothing is made in its place.
- That what `install` reports is what the next `serve` uses, whichever of its calls to the disk fails.
- That `install` succeeds after damage, also when earlier repairs were cut off.
- That a refusal is heard however it's spaced and however long it is, and that an inexact yes isn't.
- That an earlier process's pipe can't answer for a daemon.
- That a log which stalls or fails holds nothing up, and that dropped lines are counted.
- Deadlines, signals, and reading brewery.json.
- The modes of control.sock and state/, and refusing a brewery that others can write. Letting staff in
  and turning a stranger away are tested with simulated user IDs, and not with a second account.

### Checked at run time
- A journal entry counts as damaged if it doesn't match its checksum, can't be parsed or holds another
  attempt's number.
- Each time that the supervisor starts, the files of the set in force are compared with the latest
  entry's checksums. It's proved that recovery only succeeds if they're all there and match.
- Each revert compares its set's files with that attempt's checksums in the same way.
