# Notes

## Open questions about the spec
- **Does rule 14 cover a kept subscriber that reads but doesn't confirm?** Here it doesn't. Its
  lines have to be held until they're confirmed, so rules 11 and 13 come first, and it's forgotten
  at 60% of memory even if its feed is ending.
- **Should a stop wait for subscribers to close?** Here it doesn't, since its time limits were to
  stay. It ends once my system has received my last line, which may be before I've read it. A line
  that I send after that gets a reset. Linux still lets me read the rest, but other systems may not.
- **May a slow reader's ending feed cost the others their patience?** Here it may. Rule 14 forbids
  resetting it, so once memory is very short, the others over their share give way in its place.
  If that isn't enough, any station's blocks may be refused until it has read some.

## Rules that must always hold
1. Timestamps in my main feed never go backward.
2. I get every distinct sample of my stations exactly once, in the main feed or the late one.
3. A station that I didn't choose never delays me, even when memory is short. The one limit is that
   dozens of stations that together outrun the broker while memory is short may get a quiet one
   paused, since readers losing nothing comes first.
4. A sample is sent as soon as all my stations have promised past it, and never waits longer than
   my patience, as long as I keep reading. Its wait starts when it reaches the broker, or when the
   broker's clock reaches its own time, whichever is later.
5. My feed never moves past a station's promise without marking a gap for that station, until I've
   been sent its `dropped`.
6. Nothing is dropped in silence. A station is told when its block is refused, and my feed's last
   line is `end` only if I missed nothing.
7. If I keep reading, a stop gives me every sample and `end shutdown`, within its ten minutes.
8. A sample that keeps its station's promise, and arrives within my patience of its own time, is
   never late, unless my backlog was over its limit.
9. However often I rejoin a kept subscription, my lines make one feed, with none lost, repeated or
   changed, and every rule of a feed holds across it.
10. If the broker can't give me the rest, it says so. I never get `end` after a hole.
11. Someone who's away or doesn't confirm never pauses a station or delays another subscriber.
    Readers come first. So while a reader's stations are paused for very short memory, theirs carry
    on, and at 60% they're forgotten if they're over their share, even if not among the largest.
12. Once I've dropped a station, it never delays me again, and no line after `dropped` names it.
13. My drop changes nothing for any other subscriber.
14. If I keep reading, an ending feed gives me all that I'm owed and its last line, whatever I send
    and whatever the stations send afterward.
15. A station that keeps within the limits is paused or told of a refusal, and never just reset.

## Other rules
- A sample is distinct by its station and its time. If a station sends another value for a time that
  it has already sent, the first value stands and the second is trimmed.
- A block reaches the broker when it's accepted, which is after any pause. How far each of its
  samples is ahead of the broker's clock is measured then, to the microsecond. Setting the clock
  afterward doesn't move a wait, so rule 8 supposes that the clock isn't set meanwhile.
- A subscriber is owed the samples that the broker first accepts while it's subscribed, and nothing
  from before, or from a station after dropping it. Nothing is kept on disk.
- A hole that no wait caused isn't marked. If a station's block is refused and it promises past
  that, only the station is told. A new subscriber gets no gap for samples that were sent ahead of a
  promise before it joined, though other stations' may cover the same times.
- Sharing one processor is no delay under rule 3. A station that sends faster than the broker can
  pass it on is paused. That holds up all of its subscribers, and other stations on the same
  connection, even if the broker is busy with a backlog that a slow station caused.
- A promise of time T releases the samples before T, and not one at T. A block promises nothing.
- A promise that's older than the station's latest changes nothing.
- A block that breaks its station's promise is still delivered. Its samples go to the main feed
  where they fit, and otherwise to the late one, even with no gap marked.
- Samples of equal time that are released together come in the order that the subscriber listed
  their stations. A sample whose time equals the main feed's latest isn't late.
- A gap is only marked when there's a sample to send past it, so a feed whose stations are all
  silent says nothing. For a station that has never promised, the gap starts at time 0.
- A station that's in a gap is still waited for, with the subscriber's full patience.
- A subscriber may choose a station that hasn't published yet. It gets no samples from before it
  subscribed, even if they're sent again, and no gap is marked for those.
- Any line from a plain subscriber but a valid `drop` ends its subscription, with an error unless
  it's `unsubscribe`. Until the whole line has come, its feed goes on as usual. If it closes its
  sending side partway through a line, that counts as `unsubscribe`.
- My feed is ending once I've left or fallen too far behind, or a stop has begun. From then on, all
  that I send is ignored, apart from a valid `got`.
- An ending feed isn't reset for memory, unless it's kept and I'm away or not confirming. Past 55%
  of memory it doesn't count as a large backlog, so the others give way in its place. If it and
  their shares fill 70%, blocks get `refused full`.
- After a feed's last line, the broker closes its sending side. It closes the rest when I do, or a
  minute after my system has received that line and any `got` is over. A stop skips that minute.
- A `drop` or an `unsubscribe` counts from when it reaches the broker, even while I'm not reading.
  So does whatever else ends a plain subscription. Later samples are neither sent to me nor held for
  me.
- `dropped` comes after any samples of that station that I'm still owed, which keep their turn. So
  it may take my whole patience. If the feed passes the station's promise before then, that gets a
  `gap`. Nothing waits for the station meanwhile.
- `dropped` lines come in the order of my drops, apart from any that follows samples I'm still owed.
- A drop changes nothing once I've fallen too far behind. It's never the cause of that, but until
  the feed gets to it, it takes 64 bytes like a promise.
- If the broker can't send as fast as a station publishes, it pauses that station, and not those
  that send little beside it. A subscriber that reads slowly never pauses one. Up to 65%, short
  memory only pauses a station that a subscriber with more than its share has chosen, and that
  doesn't send little, as README.md defines it.
- Once a tenth of memory is in use, a subscriber only counts as reading slowly after the broker has
  waited 250 ms for it. It earns that back while it isn't waited for. Until then, its stations may
  be paused as if the broker were behind.
- From then on too, links take turns with blocks whose lines are over 1 KB, and the one that has
  sent least goes first. One that's paused, or whose line is slow to come, holds up no other.
- A block's line that's over 32 KB may count as 10,000 samples, for whether its station is paused.
  In a shorter one, an extra space may count as a sample.
- Past 65% of memory, a block's line of over 32 KB may wait for the largest backlogs to give way,
  whoever chose its station. If there are none, it gets `refused full`, even if it's malformed.
- The blocks that wait for me while I'm not reading count, toward the percentages of memory, as what
  they'll take when I catch up. So if I haven't been reset by then, there's room to send them.
- Once memory has been over half full, each station's record of the samples behind its promise is
  kept to an equal part of an eighth of memory, until a restart. It always covers the latest 16
  runs of evenly spaced samples.
- Once a shutdown has begun, a command gets `error shutting down` and isn't carried out. A `drop`
  gets no reply. No subscriber is reset for memory after that.
- A client that isn't a subscriber is closed 14 s into a shutdown, or when the last subscriber is
  done if that's later. It loses any replies that it hasn't received by then.
- A connection is closed after a silence of a minute before its first command, ten minutes within a
  line, or an hour between a station's commands. A line has at most 256 KiB.
- A restart forgets all promises, which samples were sent, and every key.

## Other rules of kept subscriptions
- A line counts as sent once the broker has begun to write it, on any connection.
- A `drop` from a connection that another has replaced changes nothing.
- A `got` never makes a connection skip lines that its `rejoin` asked for.
- Once my feed is ending, a bad line or a closed sending side doesn't make me away. After a line
  that's too long or never ends, though, the broker takes no more `got` on that connection.
- An unconfirmed line counts as 16 bytes. The subscription ends at the first block that comes with
  more than `--backlog-mb` of them piled up, and that block is the first that I miss.
- Samples that waited for a slow station keep the room that they had when they're released. So a
  release never ends a subscription, and up to twice `--backlog-mb` may be unconfirmed after one.
- What comes while I'm away or not reading is held as it is for a plain subscriber that isn't
  reading, where a block takes 128 bytes more and a promise 64. The subscription also ends if that's
  over `--backlog-mb`, and all that it holds is over twice as much.
- I count as not confirming while my unconfirmed lines are over 4 MB or half of `--backlog-mb`, or
  over my share while memory is short. Up to then I'm like any reader.
- At 60% of memory, those who are away, or aren't confirming and have confirmed nothing for a
  second, are forgotten before anyone else is reset.
- Once I've dropped a station, my unconfirmed lines don't count toward the percentages of memory at
  which anyone gives way or is paused. If they take it past 60% and are over my share, I'm forgotten
  instead, even if my feed is ending. Of several such subscribers, those with the most go first.
- `keep` is refused for memory at 70%, or at 50% if no subscriber holds more than its share.
- An ended subscription counts among the 1,000 until it's forgotten. I'm away from when my system
  has received its last line. A `got` is still taken after that, until I've confirmed nothing new
  for a minute, or for 2 s during a stop.
- Any word may be given as a key, and one that isn't a key gets `refused unknown`.
