#!/usr/bin/env python3
"""Whatever the umask, any user can reach the socket, and only the owner can enter state/."""
import os
import stat

from rig import Brewery, expect_serve_to_refuse, move_to_new_folder, run


def mode(path):
    return stat.S_IMODE(os.stat(path).st_mode)


for umask in [0o000, 0o077]:
    move_to_new_folder(f"umask-{umask:o}")
    os.umask(umask)
    with Brewery():
        # Connecting takes the right to write. It's the user ID that then tells staff from others.
        assert mode("control.sock") == 0o666, oct(mode("control.sock"))

        # The journal, the settings and the daemons' pipes are all in here.
        assert mode("state") == 0o700, oct(mode("state"))

    # Whoever may write the folder could replace the staff list, or the socket itself.
    for loose in [0o775, 0o757]:
        os.chmod(".", loose)
        refused = run("serve")
        assert refused.returncode == 2 and "writable only by its owner" in refused.stderr, refused

# Whoever may write either of these gets around the staff list. Reading them does no harm.
move_to_new_folder("loose")
brewery = Brewery()
for path, loose_modes, readable in [
    ("brewery.json", [0o666, 0o664], 0o644),
    ("state", [0o777, 0o770], 0o755),
]:
    for loose in loose_modes:
        os.chmod(path, loose)
        expect_serve_to_refuse(path, "writable only by its owner")
    os.chmod(path, readable)

with brewery:
    brewery.expect_all_on("v1")

# It's the mode of what a link leads to that counts.
os.rename("brewery.json", "declared.json")
os.symlink("declared.json", "brewery.json")
with brewery:
    brewery.expect_all_on("v1")
os.chmod("declared.json", 0o646)
expect_serve_to_refuse("brewery.json", "writable only by its owner")
