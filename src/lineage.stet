// Why the journal's latest entry is enough to recover from. Nothing here runs.
//
// A journal is taken as a list of its entries, oldest first. The lemmas show that it stays sound
// whichever save a kill comes after. The claims in store and switch show that those are the only
// saves, and that recovery from a sound journal finds the last committed set and an unused number.
//
// An entry is listed as it was when it was last the newest, since recovery never reads it after
// that.
import ./damage { Damage }
import ./journal { Entry, Record }
import ./protocol { Attempt }
import ./store { Position }

// A damaged entry may have been a commit, so no set from before it counts.
pub spec fn last_committed(records: [Record]) -> Attempt? {
  some(:intact(newest)) = records.last() else return none
  if newest.outcome is :committed { return newest.attempt }
  last_committed(records[..records.size - 1])
}

// The newest entry has the highest number, and remembers what was committed before it.
pub spec fn is_sound(records: [Record]) -> Bool {
  newest = records.last() else return true
  earlier = records[..records.size - 1]
  (if newest is :intact(entry) { entry.previous == last_committed(earlier) })
    and every record in earlier { record.attempt() < newest.attempt() }
}

// The last committed set is the one in force, and the next number has never been used.
pub spec fn is_up_to_date(position: Position, records: [Record]) -> Bool {
  position.in_force == last_committed(records)
    and every record in records { record.attempt() < position.next_attempt }
}

// This is what an entry for a new attempt has to say, whatever its outcome.
pub spec fn follows(entry: Entry, position: Position) -> Bool {
  entry.attempt == position.next_attempt
    and entry.previous == position.in_force
    and identical(entry.previous_checksums, position.checksums)
}

// This covers an attempt's later saves too, since each replaces its one entry.
pub proof fn an_attempt_keeps_it_sound(records: [Record], position: Position, entry: Entry) {
  require is_up_to_date(position, records), follows(entry, position)

  claim is_sound(records + [:intact(entry)])
}

// Recovery changes nothing but the outcome of the newest entry, and only if it was unfinished.
pub proof fn recovery_keeps_it_sound(records: [Record], was: Entry, now: Entry) {
  require is_sound(records + [:intact(was)]), is_abandoned(was, now)

  claim is_sound(records + [:intact(now)])
  claim last_committed(records + [:intact(now)]) == last_committed(records + [:intact(was)])
}

// A damaged entry still has its number, in its file's name.
pub proof fn damage_keeps_it_sound(records: [Record], was: Entry, found: Damage) {
  require is_sound(records + [:intact(was)])

  claim is_sound(records + [:damaged(was.attempt, found)])
}

pub spec fn is_abandoned(was: Entry, now: Entry) -> Bool {
  was.outcome is :unfinished
    and now.outcome is :rolled_back(_, _)
    and now.attempt == was.attempt
    and now.previous == was.previous
    and identical(now.previous_checksums, was.previous_checksums)
}
