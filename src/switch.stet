// One attempt to move the daemons to new settings.
//
// The new settings are in force from the moment that the journal says `committed`, which is the
// last step. Until then, whatever goes wrong leads back to the old ones: here if possible, and
// otherwise by a failure, after which the caller has to stop every daemon and recover.
//
// `apply` decides whether there's anything to attempt, `carry_out` stages the set and settles the
// outcome, and `go_forward` takes the steps that lead to a commit. The daemons are asked by `poll`,
// watched by `trial` and sent back by `rollback`.
import error
import io
import ./daemons { Daemons }
import ./damage
import ./journal { Entry, Record }
import ./lineage { follows, is_up_to_date }
import ./poll
import ./protocol { Attempt, Request }
import ./rollback { Setback }
import ./roster { Roster, was_started }
import ./sets { Files, Name }
import ./state_folder { StateFolder }
import ./store { InDoubt, Position, is_uncommitted }
import ./trial { Seconds }

// How an attempt differs from the plain one.
pub type Kind = plain | trial(Seconds) | revert(to: Attempt)
pub type Verdict = attempted(Entry) | unchanged | refused(reason: Text)

pub fn apply(
  state: StateFolder,
  edit position: Position,
  edit roster: Roster,
  take files: Files,
  user: Int,
  kind: Kind,
) -> Verdict {
  // The daemons that are asked are those that the difference between the two sets affects.
  claim before Daemons.send(name, _) {
    (old roster).brewery.affected(sets.changed((old position).files, files)).has(name)
  }

  claim before carry_out(_, _, entry, previous, _, _) {
    entry.affected == (old roster).brewery.affected(sets.changed((old position).files, files))
      and (old position).in_force == previous
  }

  // The only ones that are left out are those that are down when a revert begins.
  claim before carry_out(_, current, entry, _, _, given) {
    given == kind and every name in entry.unasked {
      kind is :revert(_) and entry.affected.has(name) and not current.is_running(name)
    }
  }

  claim if succeeds and result is :attempted(entry) {
    if kind is :revert(to) {
      entry.revert_to == to
    } else {
      entry.revert_to is none and entry.unasked.is_empty()
    }
  }

  claim if succeeds and result is :attempted(entry) {
    entry.changed == sets.changed((old position).files, files)
      and entry.affected == (old roster).brewery.affected(entry.changed)
      and entry.user == user
      and follows(entry, old position)
      and entry.outcome is not :unfinished
  }

  // Only a set that has every daemon's files is staged, and it's the one that was handed in.
  claim before store.stage(_, attempt, staged) {
    attempt == (old position).next_attempt
      and identical(staged, files)
      and (old roster).brewery.missing_file(files) is none
  }

  // If it's reported as committed, all of those daemons agreed twice, and that set is in force.
  claim if succeeds and result is :attempted(entry) and entry.outcome is :committed {
    has_gone_through(entry) and identical(position.files, files)
  }

  // Any other verdict leaves the old set in force, and the link on it.
  claim if succeeds and result is not :attempted(Entry { outcome: :committed, .. }) {
    is_uncommitted()
      and identical(position.files, (old position).files)
      and (store.activate never called
        or (last store.activate(_, attempt) returned _ and (old position).in_force == attempt))
  }

  // The verdict is what came of the attempt, and never calls a daemon restarted unless it's
  // running.
  claim if succeeds and result is :attempted(entry) {
    last carry_out(_, _, _, _, _, _) returned finished and identical(finished, entry)
  }

  claim if succeeds and result is :attempted(entry) {
    every name in entry.restarted() { roster.is_running(name) }
  }

  claim if succeeds and result is :unchanged {
    every name: Name { files.get(name) == position.files.get(name) }
  }

  claim if succeeds and result is not :attempted(_) { Daemons.send never called }

  // A commit that has been saved is never replaced by anything but a commit.
  claim before journal.save(_, saved) {
    saved.outcome is :committed
      or every journal.save(_, earlier) returned _ { earlier.outcome is not :committed }
  }

  // Every entry that's saved keeps the journal sound, as lineage.stet shows.
  claim before journal.save(_, saved) { follows(saved, old position) }

  // Each has the checksums of the set that was handed in, so recovery can check it once it's in
  // force.
  claim before journal.save(_, saved) { saved.checksums == damage.checksums(files) }
  claim if succeeds {
    match result {
      :attempted(entry) => identical(position.checksums, entry.checksums_in_force())
      :unchanged | :refused(_) => identical(position.checksums, (old position).checksums)
    }
  }

  // A daemon only hears a number that's safely in the journal, so no kill can free it for reuse.
  claim before Daemons.send(_, request) {
    any journal.save(_, saved) returned _ { saved.attempt == request.attempt }
  }

  // The position keeps up with the journal, and never offers a number again once it has been tried.
  claim every records: List<Record> {
    if succeeds and is_up_to_date(old position, records) {
      match result {
        :attempted(entry) => is_up_to_date(position, records + [:intact(entry)])
        :unchanged | :refused(_) => is_up_to_date(position, records)
      }
    }
  }

  claim every journal.save(_, saved) failed _ { saved.attempt < position.next_attempt }

  if roster.brewery.missing_file(files) is some(name) {
    return :refused("the settings have no {name}, which a daemon reads")
  }

  changed = sets.changed(position.files, files)
  if changed.is_empty() { return :unchanged }

  affected = roster.brewery.affected(changed)
  roster.settle(affected)
  state.check_place() catch e { return :refused("{e}") }  // It may have moved during that wait.
  down = affected.filter(name => not roster.is_running(name))
  if kind is not :revert(_) and down.first() is some(name) {
    return :refused("{name} isn't running")
  }

  previous = position.in_force else panic("the supervisor doesn't start without settings")
  attempt = position.next_attempt
  position.next_attempt += 1
  begun = Entry {
    attempt,
    previous,
    began: Clock.now(),
    user,
    changed,
    affected,
    revert_to: if kind is :revert(to) { to } else { none },
    unasked: down,
    checksums: damage.checksums(files),
    previous_checksums: position.checksums,
  }

  journal.save(state, begun) catch e { return :refused("the journal can't be written: {e}") }

  entry = carry_out(state, edit roster, begun, previous, files, kind)
  if entry.outcome is :committed {
    position.in_force = attempt
    position.checksums = entry.checksums
    position.files = files
  }

  // A commit has been saved already, but without the daemons that a revert started after it.
  if entry.outcome is not :committed or not entry.unasked.is_empty() {
    store.record_ending(state, entry)
  }

  :attempted(entry)
}

spec fn has_gone_through(entry: Entry) -> Bool {
  store.stage(_, entry.attempt, _) returned _
    and all_said_yes(entry.voters(), Request { step: :prepare, attempt: entry.attempt })
    and all_said_yes(entry.voters(), Request { step: :commit, attempt: entry.attempt })
    and (last store.activate(_, attempt) returned _ and attempt == entry.attempt)
    and (any journal.save(_, saved) returned _ {
      saved.attempt == entry.attempt and saved.outcome is :committed
    })
    and (not entry.unasked.is_empty()
      or (last journal.save(_, saved) returned _ and saved == entry))
}

spec fn all_said_yes(names: [Name], request: Request) -> Bool {
  every name in names { poll.was_heard_to_agree(name, request) }
}

// Returns the entry as it should now be.
fn carry_out(
  state: StateFolder,
  edit roster: Roster,
  entry: Entry,
  previous: Attempt,
  files: Files,
  kind: Kind,
) -> Entry {
  // An attempt is reported as committed just when it went all the way.
  claim if succeeds { (result.outcome is :committed) == (go_forward returned _) }

  // Otherwise, if anyone was asked, the old files are put back and then the daemons are sent back.
  claim if succeeds {
    result.outcome is :committed or go_forward never called or rollback.run returned _
  }

  // Each daemon that didn't go back is listed as restarted if it's running, and otherwise as left
  // down.
  claim if succeeds {
    every rollback.run(_, _, _) returned holdouts {
      result.outcome is :rolled_back(_, restarted) and every name in holdouts {
        restarted.has(name) == roster.is_running(name)
          and result.left_down.has(name) != roster.is_running(name)
      }
    }
  }

  // Whatever the outcome, so is each that wasn't asked, once it has been started.
  claim if succeeds {
    every name in entry.unasked {
      if entry.affected.has(name) {
        was_started(name)
          and result.restarted().has(name) == roster.is_running(name)
          and result.left_down.has(name) != roster.is_running(name)
      }
    }
  }

  claim before Daemons.send(name, _) { not entry.unasked.has(name) }

  claim before rollback.run(_, given, _) {
    given == entry and last store.activate(_, attempt) returned _ and attempt == previous
  }

  // The link only leaves the old files for new ones that are staged, and that all have prepared.
  claim before store.activate(_, attempt) {
    attempt == previous
      or (store.stage(_, attempt, _) returned _
        and all_said_yes(entry.voters(), Request { step: :prepare, attempt }))
  }

  // So no affected daemon is ever started on files that the attempt may yet give up.
  claim before Daemons.start(daemon) {
    if entry.affected.has(daemon.name) {
      (last store.activate(_, attempt) returned _ and attempt == previous)
        or (not entry.unasked.is_empty() and (store.stage failed _ or go_forward returned _))
    }
  }

  store.stage(state, entry.attempt, files) catch e {
    (restarted, left_down) = start_unasked(edit roster, entry)
    return Entry { ..entry, outcome: :rolled_back(:disk("{e}"), restarted), left_down }
  }

  go_forward(state, edit roster, entry, kind) catch Setback { cause, owed } {
    store.activate(state, previous)
    holdouts = rollback.run(edit roster, entry, owed)
    (restarted, left_down) = running_and_down(roster, holdouts)
    return Entry { ..entry, outcome: :rolled_back(cause, restarted), left_down }
  }

  (restarted, left_down) = start_unasked(edit roster, entry)
  Entry { ..entry, outcome: :committed, restarted_after_commit: restarted, left_down }
}

// Returns those that came back, and those that didn't.
fn start_unasked(edit roster: Roster, entry: Entry) -> (List<Name>, List<Name>) {
  if not entry.unasked.is_empty() { roster.restart(entry.unasked) }
  running_and_down(roster, entry.unasked)
}

fn running_and_down(roster: Roster, names: [Name]) -> (List<Name>, List<Name>) {
  (names.filter(name => roster.is_running(name)), names.filter(name => not roster.is_running(name)))
}

// Fails with a Setback if the attempt has to be rolled back.
fn go_forward(state: StateFolder, edit roster: Roster, entry: Entry, kind: Kind) {
  claim before store.activate(_, attempt) {
    attempt == entry.attempt and any poll.get_agreement(_, request, voters, _) returned _ {
      request == Request { step: :prepare, attempt } and voters == entry.voters()
    }
  }

  claim before poll.get_agreement(_, request, _, _) {
    if request.step is :commit { store.activate returned _ }
  }

  claim before journal.save(_, _) {
    any poll.get_agreement(_, request, voters, _) returned _ {
      request == Request { step: :commit, attempt: entry.attempt } and voters == entry.voters()
    }
  }

  // A trial comes after every yes, and the commit only after a trial that the set has passed.
  claim before trial.hold(_, _, _) {
    any poll.get_agreement(_, request, _, _) returned _ { request.step is :commit }
  }

  claim before journal.save(_, _) {
    if kind is :trial(seconds) {
      any trial.hold(_, tried, length) returned _ { tried == entry and length == seconds }
    }
  }

  claim if succeeds {
    any journal.save(_, saved) returned _ {
      saved.attempt == entry.attempt and saved.outcome is :committed
    }
  }

  (attempt, voters) = (entry.attempt, entry.voters())
  poll.get_agreement(edit roster, Request { step: :prepare, attempt }, voters, entry.affected)
  store.activate(state, attempt) catch e { fail Setback { cause: :disk("{e}") } }
  poll.get_agreement(edit roster, Request { step: :commit, attempt }, voters, entry.affected)
  if kind is :trial(seconds) { trial.hold(edit roster, entry, seconds) }

  // Whatever emptied the journal may have taken the set too, or may put the old entries back.
  journal.check_not_emptied(state) catch e { fail Setback { cause: :disk("{e}") } }
  store.commit(state, entry) catch e {
    match e {
      io.Error(cause) => fail Setback { cause: :disk("{cause}") }
      // An install just reports its doubt. But here there are daemons running, and no set that it's
      // safe to leave them on, so the supervisor has to end.
      InDoubt(doubt) => fail error.other(
        doubt.unreadable
          else "attempt {attempt} is in doubt, since the journal failed: {doubt.cause}"
      )
    }
  }
}
