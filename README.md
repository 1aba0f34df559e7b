# Brewery settings switchover

At a brewery, the chiller, the fermenter and the logger are each run by a daemon, and their settings
have to change together. `switchover` is a Linux program that starts those daemons, keeps them running,
and moves them all to new settings at once. If one of them refuses, dies or goes quiet on the way,
they all go back to the old settings.

These words are used throughout:
- The **supervisor** is the running `switchover serve`. Most other commands call it on a Unix socket.
- **Staff** are the users who may call it: those listed in brewery.json, and the one who runs it.
- A **set** is a flat folder that has the configuration files of all the daemons. One set is **in force**
  at a time, and it's the one that the supervisor starts the daemons on.
- An **attempt** is one try at putting a set in force. It gets a number, and is either **committed** or
  **rolled back**. The **journal**, in the folder state/, records every attempt.
- An attempt **affects** the daemons that read a changed file, and all that depend on those.

## A rehearsal

The folder rehearsal/ is a small brewery, with three stand-in daemons and four sets. From the top of
this project, build the program and go there. The supervisor won't run if others can write its files.

    $ stet build -o tmp/switchover
    $ export PATH="$PWD/tmp:$PATH"
    $ cd rehearsal
    $ chmod go-w . brewery.json

Put the first set in force, and start the supervisor, which starts the daemons.

    $ switchover install ale
    attempt 1: installed
    $ switchover serve > ../tmp/serve.log 2>&1 &
    $ sleep 1

Now switch to lager. The logger's file is the same in both sets, so the logger is left alone.

    $ switchover apply lager
    attempt 2: committed
      changed: chiller.conf, fermenter.conf
      affected: chiller, fermenter

The other two sets are made to fail. The chiller refuses the first, and the fermenter hangs on the second.

    $ switchover apply refused
    attempt 3: rolled back: chiller refused to prepare (it's in the script)
      changed: chiller.conf
      affected: chiller, fermenter
    $ switchover apply hung
    attempt 4: rolled back: fermenter didn't answer commit in time; restarted fermenter
      changed: chiller.conf, fermenter.conf
      affected: chiller, fermenter

Lager is still in force, and every daemon is running. The last command stops the supervisor.

    $ switchover status
    in force: attempt 2
    chiller: running
    fermenter: running
    logger: running
    $ kill $!

tmp/serve.log shows what each daemon loaded. To rehearse again from attempt 1, delete rehearsal/state.

## The commands

Commands work in the folder that has brewery.json, or in the one that `-b FOLDER` names.

| Command | What it does |
|-|-|
| `install FOLDER` | Puts a set in force while the supervisor is stopped, without asking any daemon |
| `serve` | Runs the supervisor and its daemons |
| `apply FOLDER` | Switches the running daemons to a set, which `--trial SECONDS` tries out first |
| `keep N`, `undo N` | Commits or rolls back attempt N, which is on trial |
| `revert N` | Switches back to the set that attempt N committed |
| `restart NAME` | Gives one daemon a new process |
| `status` | Shows the attempt whose set is in force, and each daemon's state |
| `history` | Lists the latest 20 attempts, or as many as `-n COUNT` says |

`apply` exits with 0 if its set is now in force, 1 if it was rolled back or declined, 2 if it couldn't be
handed in, and 3 if no answer came, in which case see `history`. Only one switch runs at a time, and a
second is declined, not queued. A switch goes on if its caller leaves.

`install` exits with 0 if the next `serve` will use its set, with any trouble on standard error.
Otherwise it exits with 2. If it can't tell whether the disk saved its commit, it also exits with 2, and
says that the set `may be in force`.

A set is refused if it lacks a file that some daemon reads. `apply` and `install` take every file from
one folder, even if it's renamed or a link to it is turned meanwhile, or else exit with 2. Edits inside
that folder while it's read aren't noticed, so finish a set before handing it in.

SIGTERM, SIGINT or SIGHUP stops the supervisor and its daemons, and abandons a switch that's under way.
Since the daemons end with their supervisor, run it under something that restarts it.

Keep state/ private, as the program makes it (mode 700). `serve` doesn't check the modes of what's
inside it, so if others can get in, a loose umask lets them write the journal.

## brewery.json

[rehearsal/brewery.json](rehearsal/brewery.json) is an example. It's read when the supervisor starts.

| Field | Meaning |
|-|-|
| `daemons` | Each has a `name`, a `command`, the `files` that it reads, and the daemons that it `depends_on` |
| `staff` | The user IDs that may use control.sock, besides the supervisor's own |
| `deadlines` | `answer_ms` for each request (5000), `start_ms` to become ready (10000), and `stop_ms` from SIGTERM to SIGKILL (3000) |

## A switch

1. The attempt gets a number, say 7, and an entry in state/journal. Its files go in state/settings/7.
2. Each affected daemon is sent `prepare 7`.
3. If all say yes, the link state/current is turned to the new files, and each is sent `commit 7`.
4. If all say yes again, the journal records the attempt as committed.

Otherwise the link is turned back, each is sent `rollback 7`, and any that doesn't say yes to that is
restarted. Each has `answer_ms` for that, and one that still owes an answer also gets what's left of
that answer's deadline. The report names any that didn't come back, as in
`; restarted fermenter; couldn't restart chiller`.

If the supervisor is killed, its daemons end too. The next one logs that it's waiting until they're
gone, and starts them all on the last settings that the journal has as committed. Don't kill the
`stet-exec` processes, which `pidof switchover` also lists, since it's they that end the daemons. If one
is killed, the helper processes of its daemon can outlive even a `restart`.

The supervisor logs to standard error, and never waits for that to be read. A line that doesn't fit is
dropped, and once there's room `log lines dropped: N` says how many were. The daemons share its
output, so one that writes to a full pipe does wait. A file on a disk that hangs isn't covered.

## A trial

    switchover apply --trial 60 lager   # prints "attempt 7: on trial for 60 s", and waits
    switchover keep 7                   # or undo 7, from another terminal

A trial lasts from 1 to 86400 seconds, and comes before the journal records the commit. The daemons
run on the new set, but the old one is still in force, and other switches are declined. `status` shows
the time that's left. The trial goes on if its caller leaves, until the first of these:

| What happens | The attempt is |
|-|-|
| The time is up, or staff run `keep 7` | committed |
| Staff run `undo 7` | rolled back |
| An affected daemon dies, is restarted by staff, or takes back its yes | rolled back |
| The supervisor stops or is killed | abandoned, and the next one starts on the old set |

**A daemon that merely hangs during a trial isn't noticed,** and the set is committed unless staff
undo it or restart that daemon.

`keep` and `undo` wait for the outcome and print the report. They exit with 0 if it's the outcome
that they asked for, with 1 if it isn't or that attempt isn't on trial, and with 2 and 3 as `apply` does.

## Going back

`switchover revert 4` switches to the set that attempt 4 committed or installed. It's a new attempt
with no trial, and exits as `apply` does. It's declined if attempt 4 wasn't committed, or if its entry
or one of its files is damaged, gone or from before there were checksums.

An affected daemon that's down doesn't block it. That one isn't asked, and is started once the outcome
is settled, on whichever set is then in force, as in `attempt 8: revert to 4 committed; restarted
chiller`. Every affected daemon that's running has to agree. So one that keeps becoming ready and then
crashing can spoil a revert. Try again while it's down.

## Restarting a daemon

`switchover restart logger` is for a daemon that has frozen, which `status` goes on calling running.
The supervisor stops it and its helpers, with SIGTERM and then SIGKILL after `stop_ms`, and starts it
again. It may also be down, starting or stopping. The command waits, and prints one line, which the log
gets too, as in `user 1001: restarted logger`.

| Line | Exit | Meaning |
|-|-|-|
| `restarted logger` | 0 | A process that began after the call arrived is ready |
| `couldn't restart logger` | 1 | It died first, or wasn't ready within `start_ms`. The supervisor goes on trying |
| `not restarted: there's no daemon called boiler` | 1 | Nothing was changed |
| `not restarted: too many restarts are waiting` | 1 | 100 are, counting those whose callers have left. Nothing was changed |
| `not restarted: state/ has been moved or emptied` | 1 | It has been moved. Nothing was changed |

It exits with 2 and 3 as `apply` does, and the restart goes on if its caller leaves. Calls that overlap
may share one new process. A restart takes no number and has no row in `history`. It doesn't restart or
signal the daemons that depend on that one, and works during a switch or a trial. Calls that are waiting
hold up no other command, though a switch that affects the daemon does wait for it to start.

**Restarting a daemon that's affected by a switch or a trial under way rolls that attempt back,** as any
death of that daemon would. So the attempt's other daemons are sent `rollback`, and the new process starts
on the old set. The report and `history` say that the daemon `died`, and not who restarted it. To have
the set on trial stay, `keep` it first. A daemon that a revert has left out for being down doesn't spoil
it, but isn't started until the revert's outcome is settled.

## Damage to state/

The journal has a checksum of each entry and of each file in a set. If the latest entry or a file of
the set in force has changed or can't be read, or such a file is gone, `serve` starts no daemon,
names the file and exits with 2. `install` repairs that, under a new number and with all its files
listed as changed. `history` shows a damaged entry with the outcome `damaged`.

The checksums don't catch deliberate forgery, or these two accidents:
- **A journal entry that has been deleted.** If it was the latest, `serve` silently starts on the set from
  before it. Its number is then used again, and that attempt is rolled back if the number's old set is
  still in state/settings.
- **Damage to the set in force while the supervisor runs.** A daemon that's restarted loads the damaged
  file, and `apply` of the good set finds nothing to do. Stop the supervisor, and `install` that set.

A state folder from before there were checksums still opens, and is unchecked until its next committed
switch or install. The earlier program can't read the entries that this one saves.

## Moving the brewery

Stop the supervisor before you move the brewery's folder or state/. While state/ isn't at the full path
where `serve` found it, or its journal is gone or empty, `apply` and `revert` are declined, and `status`
and `history` exit with 1. After a move, `restart` is declined too. Each gives the reason
`state/ has been moved or emptied`. A copy at that path doesn't count. Nothing is made there, and
everything works again once the folder is back.

An attempt that's under way may end either way, and is reported truthfully. But the daemons look for
their files at the old path. So one that dies or has to be restarted stays down until the folder is back.

## Writing a daemon

[rehearsal/logger.sh](rehearsal/logger.sh) is a whole one. A daemon stays in the foreground, and a
script that wraps one has to `exec` it. It loads its files from the folder `$SWITCHOVER_CURRENT`,
and writes the line `ready` to the named pipe `$SWITCHOVER_REPLIES`. From then on, at each SIGUSR1
it reads the file `$SWITCHOVER_REQUEST`:

| Request | What the daemon does |
|-|-|
| `prepare 7` | Checks the files in `$SWITCHOVER_STAGED/7`, and changes nothing yet |
| `commit 7` | Loads `$SWITCHOVER_CURRENT`, which has the new files |
| `rollback 7` | Loads `$SWITCHOVER_CURRENT`, which has the old files |

It replies with a line such as `yes prepare 7` or `no prepare 7 too cold`. A slow daemon may see only
the latest request, or see one twice. Its name is in `$SWITCHOVER_NAME`. It isn't told of a trial, but
while one lasts it can take back its yes, with `no commit 7 too warm`.

- A yes has just those three words, with one space between them, in a line of up to 4,096 bytes.
- A line that begins with `no`, a step and a number, separated by spaces or tabs, refuses that request,
  whatever follows the digits and however long it is. The reason is the rest, without leading blanks or
  colons. It may be cut if the line is over 4,096 bytes.
- Any other line is ignored, and **a reply doesn't count until its newline has been written.**

`switchover pretend FILE...` is a stand-in that agrees to everything, unless one of its staged files
has a line such as `rehearse refuse commit`. The last word is a request, and the one before it is
`refuse`, `die`, `crash` (says yes, and exits a second later), `hang` (for good), `ignore` (just this
request), `slow` (by a second) or `late` (says yes during the next attempt).

## Limits

- A call or an answer on the socket may be 64 MiB, so `apply` can hand in about 48 MiB of files. Calls are
  held in memory, and 16 of that size at once take the supervisor to about 900 MiB.
- `history` pads every row to the widest, so one attempt that changed thousands of files swamps it. After
  one that changed 20,000, 20 rows take about 10 MB. If the rows come to over 64 MiB, `history` gets no
  answer and exits with 3, so ask for fewer.
- Each `restart` stops a process that's still starting. So calls that come faster than a daemon can start
  keep it down, and none is answered until they cease.
- The supervisor needs four file descriptors for each daemon, and one for each caller, of whom there may
  be 132. If it runs out, commands wait a minute and exit with 2. With many daemons, raise `ulimit -n`.
- The daemons inherit how `serve` was started: its environment, its output and any ignored signals. If
  SIGUSR1 is ignored, a shell daemon never hears a request. With the standard streams closed, or on a
  terminal with `stty tostop`, a daemon that prints may be unable to start.
- Keep the links when you copy state/, as `cp -a` does. If state/current has become a folder, `serve` and
  `install` exit with 2 until it's deleted.
- brewery.json may be a link, but `serve` and `install` exit with 2 if it leads out of the brewery's folder.
- A socket's path can't be long, so `serve` may exit with 2 if the path after `-b` is over about 90 bytes.
  Run it in the brewery's folder instead.

## What's proved, and what's tested

The code in src/ has claims, which `stet prove` proves for every input. They say what the program never
does, and what its answers mean. They don't say that work gets done, so a supervisor that declined every
set would satisfy them. Nor do they reach the disk or the daemons: "heard" and "running" below mean
what the supervisor has been told, and "saved" means that the call to save succeeded.

### Proved
These are the main rules, and `stet prove --list-claims` prints every claim exactly.
- **Who is asked.** The affected daemons are exactly those that read a changed file or depend, however
  indirectly, on one that does. No other is sent a request, or restarted for not rolling back.
- **Agreement.** The link is turned only after every affected daemon has said yes to prepare. The switch is
  committed only after each has also said yes to commit, and none was heard to refuse or die while the
  answers were collected. A yes counts only if it names this attempt and this step. Only a revert may leave
  a daemon out, and only one that isn't running just before the set is staged.
- **The report.** A report of committed means that the set handed in was staged, linked and saved as
  committed. With any other report, no commit was saved, and the link was left alone or turned back.
- **A rollback.** The supervisor tries to restart each affected daemon that doesn't confirm the rollback,
  and lists it as restarted only if it's running. Once the daemons are being asked, no affected one is
  started until the switch has been committed or the link has been turned back.
- **A trial** is committed only after a `keep` has reached it, or its time has passed and no `undo` has, and
  only if no affected daemon was heard to die or object.
- **A revert** only goes back to a committed attempt, with just the file names and checksums that were saved.
- **A restart** is only answered `restarted` if the daemon has been started since the call was taken up, and
  has then said that it's ready. Each step of that is proved separately. At most 100 restarts wait.
- **An install** that has read a whole set and locked state/ exits with 0 just when its commit was saved.
- **Recovery** settles on the last committed set, picks a number above every entry's, and never marks an
  attempt as committed. No daemon hears a number before it has been saved. src/lineage.stet has the
  argument, which takes it as given that the journal holds what was saved, or that its damage is noticed.
- **Callers.** A call is carried out only if the system identifies its caller as staff. A command exits with
  0 if the supervisor's answer is a success, with 1 if it isn't, and with 3 if its call was sent and
  got no answer.

### Checked at run time
Wherever there are checksums, a journal entry is compared with its own whenever it's read. So are the
files of the set in force when the supervisor starts, and those of a set that's reverted to.

### Only tested
Count on nothing else as proved. These are the main things that are tested instead:
- **That work gets done.** A switch or a revert goes through when all agree, a trial ends when it should, a
  restart happens, and neither waiting restarts nor a stalled log hold anything up.
- **That the daemons really end up on one set, and what staff were told survives.** The tests cut the power
  and fail the disk at each write of a simulated switch, and kill a real supervisor during real switches.
- **The disk.** Saves are whole and durable, one supervisor runs at a time, a set comes from one folder,
  damage and a moved state/ are noticed, `install` repairs damage, and older state folders open.
- **The daemons.** Requests arrive, replies are read, deaths are noticed and deadlines are kept. Unaffected
  daemons keep their processes, and no daemon has two at once or outlives its supervisor for long.
- **Passing messages on.** The command, the socket's server and the switch are proved separately. It's only
  tested that a call and its answer pass between them unchanged, that callers who overlap each get their
  own answer, that an accepted `keep` or `undo` reaches its trial, and that a report has the right words.
  That a command calls the supervisor at all is proved only for `apply`.
- **Access.** The modes of control.sock and state/ are tested, and so is refusing a brewery that others can
  write. Staff and strangers are tested with simulated user IDs.

No test uses a second real account or a real power cut.

## Finding your way in the code

A call goes from `main` and `client`, over the socket, to `control`, and `answers` decides what to say.
Work for the daemons passes through `desk` or `restarts` to the one task that runs them, in `supervisor`.
There `switch` makes an attempt, with `poll`, `trial` and `rollback`, and `revert` finds an earlier set
for it. `roster` knows which daemons are running, and `processes` runs them. `store` and `journal` keep
state/, which they reach through `state_folder`.

Each module's tests are beside it in src/, and the scripts in test/ try the built program with real
processes. `stet test --scripts` runs them all. [NOTES.md](NOTES.md) has the rules that a change must keep.
