// Limits how many callers are served at once. The rest wait, in the order that they came.
//
// std's semaphore holds a permit until a closure ends, but a place can be given up partway.
import tasks

pub const max_served = 32

// The numbers of the callers that have a place or are waiting for one, earliest first.
pub type Queue { numbers: List<Int> = [], next_number: Int = 0 }

pub shared port Places = Queue { join, has_place, leave }

// Dropping it lets the next caller in.
pub unique type Place { number: Int } cleanup Places.leave(number)

const changed = tasks.Notify.new()

// Fails if the task is canceled first.
pub fn wait_for_one() -> Place {
  place = Places.join()
  _ = changed.wait_until(forever, () => Places.has_place(place.number))
  if tasks.cancel_reason() is some(reason) { fail reason }
  place
}

pub fn Queue.new() -> Queue { Queue {} }

fn Queue.join(edit self) -> Place {
  @next_number += 1
  @numbers.push(@next_number)
  Place { number: @next_number }
}

fn Queue.has_place(self, number: Int) -> Bool { @numbers.first_items(max_served).has(number) }

fn Queue.leave(edit self, number: Int) {
  @numbers.retain(each => each != number)
  changed.wake_all()
}
