// What can go wrong with the disk or the supervisor, for tests to draw from.
import system { FakeDisk }
import tasks
import ./helpers { max_changes }
import ./switch { Verdict }

with Fs, Disk, FileInfo, FileControl = FakeDisk.new()

pub type Change = Int where 0 <= it < max_changes

pub type Mishap =
  | nothing
  | disk_error(Change)
  | power_cut(Change, seed: u8)
  | stop(hundredths: Change)

// Returns none if the switch failed, which ends a supervisor.
pub fn despite<E>(mishap: Mishap, switch: fn() -> Verdict fails E) -> Verdict? {
  var limit = forever
  match mishap {
    :nothing => {}
    :disk_error(change) => Fs.failing_changes = [change]
    :power_cut(change, _) => Disk.power_loss_after = change
    :stop(delay) => limit = 10ms * delay
  }

  verdict: Verdict? = tasks.limit_waits(limit, switch) catch _ { none }
  Fs.failing_changes = []
  if mishap is :power_cut(_, seed) { Disk.restart(seed) }
  verdict
}

pub type Harm =
  | flip_bit(at: u16, bit: Bit)
  | drop_byte(at: u16)
  | add_byte(at: u16, byte: u8)
  | cut_short(at: u16)
  | make_unreadable
  | delete

type Bit = Int where 0 <= it < 8

// Returns false if the file is too short to be harmed in that way.
pub fn inflict(harm: Harm, path: Str) -> Bool {
  size = Fs.files[path].size
  match harm {
    :flip_bit(_, _) | :drop_byte(_) | :cut_short(_) if size == 0 => return false
    :flip_bit(at, bit) => Fs.files[path][at % size] ^= u8(1 << bit)
    :drop_byte(at) => _ = Fs.files[path].remove(at % size)
    :add_byte(at, byte) => Fs.files[path].insert(at % (size + 1), byte)
    :cut_short(at) => Fs.files[path].truncate(at % size)
    :make_unreadable => Fs.denied = [path]
    :delete => _ = Fs.files.swap_remove(path)
  }

  true
}
