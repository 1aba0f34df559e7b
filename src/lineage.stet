// Why the journal's latest entry is enough to recover from. Nothing here runs.
//
// A journal is taken as a list of its entries, oldest first. The lemmas show that it stays sound
// whichever save a kill comes after. The claims in store and switch show that those are the only
// saves, and that recovery from a sound journal finds the last committed set and an unused number.
import ./journal { Entry }
import ./protocol { Attempt }
import ./store { Position }

pub spec fn last_committed(entries: [Entry]) -> Attempt? {
  newest = entries.last() else return none
  if newest.outcome is :committed { return newest.attempt }
  last_committed(entries[..entries.size - 1])
}

// The newest entry has the highest number, and remembers what was committed before it.
pub spec fn is_sound(entries: [Entry]) -> Bool {
  newest = entries.last() else return true
  earlier = entries[..entries.size - 1]
  newest.previous == last_committed(earlier)
    and every entry in earlier { entry.attempt < newest.attempt }
}

// The last committed set is the one in force, and the next number has never been used.
pub spec fn is_up_to_date(position: Position, entries: [Entry]) -> Bool {
  position.in_force == last_committed(entries)
    and every entry in entries { entry.attempt < position.next_attempt }
}

// This is what an entry for a new attempt has to say, whatever its outcome.
pub spec fn follows(entry: Entry, position: Position) -> Bool {
  entry.attempt == position.next_attempt
    and entry.previous == position.in_force
    and identical(entry.previous_checksums, position.checksums)
}

// This covers an attempt's later saves too, since each replaces its one entry.
pub proof fn an_attempt_keeps_it_sound(entries: [Entry], position: Position, entry: Entry) {
  require is_up_to_date(position, entries), follows(entry, position)

  claim is_sound(entries + [entry])
}

// Recovery changes nothing but the outcome of the newest entry, and only if it was unfinished.
pub proof fn recovery_keeps_it_sound(entries: [Entry], was: Entry, now: Entry) {
  require is_sound(entries + [was]), is_abandoned(was, now)

  claim is_sound(entries + [now])
  claim last_committed(entries + [now]) == last_committed(entries + [was])
}

pub spec fn is_abandoned(was: Entry, now: Entry) -> Bool {
  was.outcome is :unfinished
    and now.outcome is :rolled_back(_, _)
    and now.attempt == was.attempt
    and now.previous == was.previous
    and identical(now.previous_checksums, was.previous_checksums)
}
