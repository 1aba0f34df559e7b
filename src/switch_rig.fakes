// A test file gets these providers by saying `with switch_rig`.
import system { FakeDisk, FakeLog }
import ./brewery
import ./daemons { Daemons }
import ./desk { Desk, Tray }
import ./fake_daemons { FakeDaemons }
import ./helpers { brewery_json }
import ./restarts { Restarts, Slips }

with Fs, Disk, FileInfo, FileControl = FakeDisk.new(),
  Daemons = FakeDaemons.new(),
  Desk = Tray.new(),
  Restarts = Slips.new(brewery.parse(brewery_json)),
  Log = FakeLog.new()
