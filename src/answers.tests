import system { FakeDisk, FakeLog }
import ./brewery
import ./desk { Tray }
import ./helpers { brewery_json, max_changes, settings_with, state_here }
import ./restarts { Restarts, Slips }
import ./store

with Fs, Disk, FileInfo, FileControl = FakeDisk.new(),
  Log = FakeLog.new(),
  Desk = Tray.new(),
  Restarts = Slips.new(brewery.parse(brewery_json))

const owner = 500
const brewer = 1000

// Callers are served while a commit waits for the disk. A snapshot is the disk as they'd find it.
test "a commit that status or history has shown outlasts a power cut" {
  _ = store.install(state_here(), settings_with("old"), owner)
  Disk.snapshot_at = each(0..max_changes)
  _ = store.install(state_here(), settings_with("new"), owner)
  call = each(Call.status, Call.history(9))
  midway = Disk.at_snapshot()
  with Fs, Disk, FileInfo, FileControl = take midway {
    shown = decide(call, state_here(), brewer, _ => {}).text
    Disk.restart(0)
    is_shown = shown.contains("in force: attempt 2") or shown.count("committed") == 2
    expect store.recover(state_here()).in_force == if is_shown { 2 } else { 1 }
  }
}

test "an unknown name can't add a line to the answer or the log" {
  reply = decide(:restart("x\nrestarted logger"), state_here(), brewer, _ => {})
  expect reply.text == "not restarted: there's no daemon called x\u{fffd}restarted logger\n"
  expect Log.lines == [`user 1000: not restarted: there's no daemon called x\x0arestarted logger`]
}
