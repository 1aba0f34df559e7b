// What can go wrong with the disk or the supervisor, for tests to draw from.
import system { FakeDisk }
import tasks
import ./helpers { max_changes }

with Fs, Disk, FileInfo, FileControl = FakeDisk.new()

pub type Change = Int where 0 <= it < max_changes

pub type Mishap =
  | nothing
  | disk_error(Change)
  | power_cut(Change, seed: u8)
  | stop(hundredths: Change)
  // The work goes on, and `Disk.at_snapshot()` is then the disk as a kill would have left it.
  | kill(Change)

// Returns none if the work failed.
pub fn despite<R: Owned, E>(mishap: Mishap, work: fn() -> R fails E) -> R? {
  var limit = forever
  match mishap {
    :nothing => {}
    :disk_error(change) => Fs.failing_changes = [change]
    :power_cut(change, _) => Disk.power_loss_after = change
    :stop(delay) => limit = 10ms * delay
    :kill(change) => Disk.snapshot_at = change
  }

  outcome: R? = tasks.limit_waits(limit, work) catch _ { none }
  Fs.failing_changes = []
  if mishap is :power_cut(_, seed) { Disk.restart(seed) }
  outcome
}

// What can happen to one file.
pub type Harm =
  | flip_bit(at: u16, bit: Bit)
  | drop_byte(at: u16)
  | add_byte(at: u16, byte: u8)
  | cut_short(at: u16)
  | make_unreadable
  | delete

type Bit = Int where 0 <= it < 8

// Returns false if the file is too short to be harmed in that way.
pub fn inflict(harm: Harm, path: Str) -> Bool {
  size = Fs.files[path].size
  match harm {
    :flip_bit(_, _) | :drop_byte(_) | :cut_short(_) if size == 0 => return false
    :flip_bit(at, bit) => Fs.files[path][at % size] ^= u8(1 << bit)
    :drop_byte(at) => _ = Fs.files[path].remove(at % size)
    :add_byte(at, byte) => Fs.files[path].insert(at % (size + 1), byte)
    :cut_short(at) => Fs.files[path].truncate(at % size)
    :make_unreadable => Fs.denied = [path]
    :delete => _ = Fs.files.swap_remove(path)
  }

  true
}
