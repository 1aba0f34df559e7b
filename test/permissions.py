#!/usr/bin/env python3
"""Whatever the umask, any user can reach the socket, and only the owner can enter state/."""
import os
import stat

from rig import Brewery, run


def mode(path):
    return stat.S_IMODE(os.stat(path).st_mode)


for umask in [0o000, 0o077]:
    os.mkdir(f"umask-{umask:o}", 0o755)
    os.chdir(f"umask-{umask:o}")
    os.umask(umask)
    with Brewery():
        # Connecting takes the right to write. It's the user ID that then tells staff from others.
        assert mode("control.sock") == 0o666, oct(mode("control.sock"))

        # The journal, the settings and the daemons' pipes are all in here.
        assert mode("state") == 0o700, oct(mode("state"))

    # Whoever may write the folder could replace the staff list, or the socket itself.
    for loose in [0o775, 0o757]:
        os.chmod(".", loose)
        refused = run("serve")
        assert refused.returncode == 2 and "writable only by its owner" in refused.stderr, refused
    os.chdir("..")
