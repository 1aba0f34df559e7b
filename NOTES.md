# Notes

## Open questions
- **Should the daemons outlive a killed supervisor?** Here they don't. Left running in the middle of
  a switch, some would have the new settings and some the old, with nobody to put that right. So
  they get SIGTERM, and the next supervisor starts them all afresh. Run the supervisor under
  something that restarts it.
- **Does the death of an unrelated daemon spoil a switch?** Here it doesn't: "any daemon" is taken
  to mean any that the switch affects. An unrelated one is simply restarted.

## Rules that must always hold
1. The brewery is never left on mixed settings. When a switch is over, every running daemon has the
   set that the journal names, even if the supervisor was killed on the way.
2. New settings stay only if every affected daemon said yes to both prepare and commit. A refusal,
   a death or silence sends everyone back, and a daemon that won't go back is restarted.
3. A late yes from an earlier attempt, or from an earlier step, never counts.
4. A switch reaches every daemon whose files changed and every daemon that depends on one of those,
   however indirectly, and it disturbs no other.
5. Only staff can change the settings or look at the supervisor through its socket.
6. Staff are told the truth: a switch that's reported as committed survives a kill or a power cut,
   and one that's reported as rolled back never comes into force.
