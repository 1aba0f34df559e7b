# Brewery settings switchover

`switchover` supervises a brewery's daemons on Linux, and moves them to new settings together. If
one refuses, dies or goes quiet, they all go back to the old ones.

## A rehearsal

    stet build -o tmp/switchover
    export PATH="$PWD/tmp:$PATH"
    cd rehearsal
    chmod go-w .                 # nobody else may write a brewery's folder
    switchover install ale       # the first settings
    switchover serve & sleep 1   # starts the daemons
    switchover apply lager       # committed, and the logger is left alone
    switchover apply refused     # the chiller says no
    switchover apply hung        # the fermenter hangs, and is restarted
    switchover status
    switchover history -n 10
    kill $!

Commands work in the folder that has brewery.json, or in the one that `-b FOLDER` names. `apply`
takes a whole set of files, and exits with 0 if that set is now in force, 1 if it was rolled back
or declined, 2 if it couldn't be handed in, and 3 if no answer came, in which case see `history`.
`install` puts a set in force while the supervisor is stopped, without asking any daemon.

## brewery.json

[rehearsal/brewery.json](rehearsal/brewery.json) is an example. It's read when the supervisor starts.

| Field | Meaning |
|-|-|
| `daemons` | Each has a `name`, a `command`, the `files` that it reads, and the daemons that it `depends_on` |
| `staff` | The user IDs that may use control.sock, besides the supervisor's own |
| `deadlines` | `answer_ms` for each request (5000), `start_ms` to become ready (10000), and `stop_ms` from SIGTERM to SIGKILL (3000) |

A switch affects the daemons that read a changed file, and all that depend on those.

## A switch

1. The attempt gets a number, say 7, and an entry in state/journal. Its files go in state/settings/7.
2. Each affected daemon is sent `prepare 7`.
3. If all say yes, the link state/current is turned to the new files, and each is sent `commit 7`.
4. If all say yes again, the journal records the attempt as committed.

Otherwise the link is turned back, each is sent `rollback 7`, and any that doesn't say yes to that is
restarted. If the supervisor is killed, its daemons end too. The next one waits until they're gone,
and starts them all on the last settings that the journal has as committed.

## Writing a daemon

[rehearsal/logger.sh](rehearsal/logger.sh) is a whole one. A daemon stays in the foreground, and a
script that wraps one has to `exec` it. It loads its files from the folder `$SWITCHOVER_CURRENT`,
and writes the line `ready` to the named pipe `$SWITCHOVER_REPLIES`. From then on, at each SIGUSR1
it reads the file `$SWITCHOVER_REQUEST`:

| Request | What the daemon does |
|-|-|
| `prepare 7` | Checks the files in `$SWITCHOVER_STAGED/7`, and changes nothing yet |
| `commit 7` | Loads `$SWITCHOVER_CURRENT`, which has the new files |
| `rollback 7` | Loads `$SWITCHOVER_CURRENT`, which has the old files |

It replies with a line such as `yes prepare 7` or `no prepare 7 too cold`, of up to 4,096 bytes. A
slow daemon may see only the latest request, or see one twice. Its name is in `$SWITCHOVER_NAME`.

`switchover pretend FILE...` is a stand-in that agrees to everything, unless one of its staged files
has a line such as `rehearse refuse commit`. The last word is a request, and the one before it is
`refuse`, `die`, `hang` (for good), `ignore` (just this request), `slow` (by a second) or `late`
(says yes during the next attempt).

## What's proved, and what's tested

Proved:
- A switch turns the link to the new files only after every affected daemon has said yes to prepare.
  It's committed only after each has also said yes to commit, and only if none was heard to refuse
  or to die while those answers were collected.
- A yes counts only if it names this attempt and this step.
- A switch ends as committed only once the journal has saved that. If one that has asked the daemons
  ends as rolled back, and the supervisor wasn't stopped meanwhile, the link was turned back, and
  then each affected daemon either confirmed the rollback or was handed over to be restarted.
- The changed files are exactly those that were added, edited or removed. The daemons worked out from
  them are exactly those that read one or depend, however indirectly, on one that does.
- A call on the socket is carried out only if the system identifies its caller as staff or as the
  supervisor's own user.

Only tested:
- Recovery from the journal, and that the daemons really end up on one set. The tests cut the power
  and fail the disk at each write of a simulated switch, and kill a real supervisor during real ones.
- That a switch goes through when all agree, and that it contacts just the daemons that were worked out.
- That the caller is told the switch's real outcome.
- Deadlines, restarts, signals, pipes, reading replies, and overlapping callers.
- Turning a stranger away, which is tested with simulated user IDs and not with a second account.
