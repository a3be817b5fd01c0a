# Notes

## Open questions about the spec
- **What makes a sample distinct?** Here, its station and its time. If a station sends another
  value for a time that it has already sent, the first value stands and the second is trimmed.
- **When does a subscriber's wait start?** Here, when a block reaches the broker, and not at its
  samples' own times. So old recordings can be replayed and merged like live ones.
- **Is the late channel a second connection?** Here it's a second kind of line on the same one, so
  that a subscriber can't hold one feed and miss the other.
- **Is a subscriber owed what came while it was away?** Here, no. It's owed the samples that the
  broker first accepts while it's connected, and nothing is kept on disk.
- **Who may publish as a station?** The spec has no sign-in, so anyone who can reach the port.

## Rules that must always hold
1. Timestamps in my main feed never go backward.
2. I get every distinct sample of my stations exactly once, in the main feed or the late one.
3. A station that I didn't choose never delays me.
4. A sample is sent as soon as all my stations have promised past it, and never waits longer than
   my patience.
5. My feed never moves past a station's promise without marking a gap for that station.
6. Nothing is dropped in silence. A station is told when its block is refused, and my feed's last
   line is `end` only if I missed nothing.
