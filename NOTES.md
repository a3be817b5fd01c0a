# Notes

## Open questions about the spec
- **May dozens of busy stations get a quiet one paused?** Here they can, as thousands of quiet ones
  can, by using up the allowance that README.md describes. In 256 MB with forty subscribers to all
  of them, 20 that were catching up didn't, and 50 did, for up to 3.5 s. That falls short of rule 3,
  but to let them all on would reset subscribers that are reading.

## Rules that must always hold
1. Timestamps in my main feed never go backward.
2. I get every distinct sample of my stations exactly once, in the main feed or the late one.
3. A station that I didn't choose never delays me, even when memory is short.
4. A sample is sent as soon as all my stations have promised past it, and never waits longer than
   my patience, as long as I keep reading. Its wait starts when it reaches the broker, or when the
   broker's clock reaches its own time, whichever is later.
5. My feed never moves past a station's promise without marking a gap for that station.
6. Nothing is dropped in silence. A station is told when its block is refused, and my feed's last
   line is `end` only if I missed nothing.
7. If I keep reading, a stop gives me every sample and `end shutdown`, within its ten minutes.
8. A sample that keeps its station's promise, and arrives within my patience of its own time, is
   never late, unless my backlog was over its limit.

## Other rules
- A sample is distinct by its station and its time. If a station sends another value for a time that
  it has already sent, the first value stands and the second is trimmed.
- A block reaches the broker when it's accepted, which is after any pause. How far each of its
  samples is ahead of the broker's clock is measured then, to the microsecond. Setting the clock
  afterward doesn't move a wait, so rule 8 supposes that the clock isn't set meanwhile.
- A subscriber is owed the samples that the broker first accepts while it's connected, and nothing
  from before. Nothing is kept on disk.
- A hole that no wait caused isn't marked. If a station's block is refused and it promises past
  that, only the station is told. A new subscriber gets no gap for samples that were sent ahead of a
  promise before it joined, though other stations' may cover the same times.
- Sharing one processor is no delay under rule 3. A station that sends faster than the broker can
  pass it on is paused. That holds up all of its subscribers, and other stations on the same
  connection, even if the broker is busy with a backlog that a slow station caused.
- A promise of time T releases the samples before T, and not one at T. A block promises nothing.
- A promise that's older than the station's latest changes nothing.
- A block that breaks its station's promise is still delivered. Its samples go to the main feed
  where they fit, and otherwise to the late one, even with no gap marked.
- Samples of equal time that are released together come in the order that the subscriber listed
  their stations. A sample whose time equals the main feed's latest isn't late.
- A gap is only marked when there's a sample to send past it, so a feed whose stations are all
  silent says nothing. For a station that has never promised, the gap starts at time 0.
- A station that's in a gap is still waited for, with the subscriber's full patience.
- A subscriber may choose a station that hasn't published yet. It gets no samples from before it
  subscribed, even if they're sent again, and no gap is marked for those.
- Any line from a subscriber ends its subscription, with an error unless it's `unsubscribe`.
  Until the whole line has come, its feed goes on as usual. If it closes its sending side partway
  through a line, that counts as `unsubscribe`.
- If the broker can't send as fast as a station publishes, it pauses that station, and not those
  that send little beside it. A subscriber that reads slowly never pauses one. Short memory only
  pauses a station that a subscriber with more than its share has chosen, and that doesn't send
  little, as README.md defines it.
- Once memory has been over half full, each station's record of the samples behind its promise is
  kept to an equal part of an eighth of memory, until a restart. It always covers the latest 16
  runs of evenly spaced samples.
- Once a shutdown has begun, a command gets `error shutting down` and isn't carried out. No
  subscriber is reset for memory after that.
- A client that isn't a subscriber is closed 14 s into a shutdown, or when the last subscriber is
  done if that's later. It loses any replies that it hasn't received by then.
- A connection is closed after a silence of a minute before its first command, ten minutes within a
  line, or an hour between a station's commands. A line has at most 256 KiB.
- A restart forgets all promises, and which samples were sent.
