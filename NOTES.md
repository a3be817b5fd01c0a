# Notes

## Rules that must always hold
1. Timestamps in my main feed never go backward.
2. I get every distinct sample of my stations exactly once, in the main feed or the late one.
3. A station that I didn't choose never delays me, even when memory is short. Sharing one processor
   is no delay. The one limit is that dozens of stations that together outrun the broker while
   memory is short may get a quiet one paused, since readers losing nothing comes first.
4. A sample is sent as soon as all my stations have promised past it, and never waits longer than
   my patience, as long as I keep reading. Its wait starts when it reaches the broker, or when the
   broker's clock reaches its own time, whichever is later.
5. A sample that keeps its station's promise, and arrives within my patience of its own time, is
   never late, unless my backlog was over its limit or the broker's clock was set meanwhile.
6. My feed never moves past a station's promise without marking a gap for that station, until I've
   been sent its `dropped`.
7. Nothing is lost in silence. A station that keeps within the limits is paused or told of a
   refusal, and never just reset. If the broker can't give me the rest of my feed, it says so, and
   my last line is `end` only if I missed nothing.
8. My feed is ending once I've unsubscribed or fallen too far behind, or a stop has begun. If I keep
   reading, I then get all that I'm owed and my last line, whatever I send and whatever the stations
   send afterward. All that I send is ignored, apart from a valid `got`. This has three limits:
   - If my subscription is kept and I'm away or don't confirm, it may be forgotten for memory even
     while it's ending, since rules 10 and 11 come first. Nobody is evicted once a stop has begun.
   - A stop lasts ten minutes at most, and doesn't wait for me to close. It's over once my system
     has received my last line, and a line that I send after that gets a reset.
   - If I read slowly, the others may have to give way for my feed, which doesn't count as a large
     backlog past 55% of memory. If it and their shares fill 70%, blocks get `refused full`.
9. However often I rejoin a kept subscription, my lines make one feed, with none lost, repeated or
   changed, and every rule of a feed holds across it.
10. Someone who's away or doesn't confirm never pauses a station or delays another subscriber.
    Readers come first. So while a reader's stations are paused for very short memory, theirs carry
    on, and at 60% they're forgotten if they're over their share, even if not among the largest.
11. Once I've dropped a station, it never delays me again, and no line after `dropped` names it. My
    drop changes nothing for any other subscriber.

## Other rules

### Samples and promises
- If a station sends another value for a time that it has already sent, the first value stands.
- A block reaches the broker when it's accepted, which is after any pause. How far each of its
  samples is ahead of the broker's clock is measured then, to the microsecond. Setting the clock
  afterward doesn't move a wait.
- A block promises nothing, and a promise that's older than the station's latest changes nothing.
- A block that breaks its station's promise is still delivered. Its samples go to the main feed
  where they fit, and otherwise to the late one, even with no gap marked.

### Feeds
- I may choose a station that hasn't published yet. I'm owed the samples that the broker first
  accepts while I'm subscribed, so I get none from before, even if they're sent again.
- Samples of equal time that are released together come in the order that I listed their stations.
  A sample whose time equals the main feed's latest isn't late.
- A gap is only marked when there's a sample to send past it, so a feed whose stations are all
  silent says nothing. A station that's in a gap is still waited for, with my full patience.
- A `drop`, and whatever ends a subscription, counts once its whole line has reached the broker.
  Later samples are neither sent to me nor held for me.
- `dropped` lines come in the order of my drops, apart from any that follows samples I'm still owed.
  A drop never makes me fall too far behind, but until the feed gets to it, it takes 64 bytes.
- Any line from a plain subscriber but a valid `drop` ends its subscription, with an error unless
  it's `unsubscribe`. Closing the sending side partway through a line counts as `unsubscribe`.

### Kept subscriptions
- Any word may be given as a key. A line counts as sent once the broker has begun to write it, on
  any connection.
- A `got` never makes a connection skip lines that its `rejoin` asked for. If my feed is ending, the
  broker takes no more `got` on a connection after a line that's too long or never ends.
- The subscription ends at the first block that comes with more than `--backlog-mb` of unconfirmed
  lines piled up, and that block is the first that I miss. Samples that waited for a slow station
  keep the room that they had, so their release never ends it, and up to twice `--backlog-mb` may be
  unconfirmed afterward.
- What comes while I'm away or not reading is held as it is for a plain subscriber that isn't
  reading, where a block takes 128 bytes more and a promise 64. The subscription also ends if that's
  over `--backlog-mb`, and all that it holds is over twice as much.
- I count as not confirming while my unconfirmed lines are over 4 MB or half of `--backlog-mb`, or
  over my share while memory is short.
- An ended subscription counts among the 1,000 until it's forgotten. I'm away from when my system
  has received its last line. A `got` is still taken after that, until I've confirmed nothing new
  for a minute.

### Pausing
- If the broker can't send as fast as a station publishes, it pauses that station, and not those
  that send little beside it. That holds up all of its subscribers, and other stations on the same
  link, even if the broker is busy with a backlog that a slow station caused.
- A subscriber that reads slowly never pauses a station. Once a tenth of memory is in use, it only
  counts as slow after the broker has waited 250 ms for it, which it earns back while it isn't
  waited for.
- From a tenth of memory on, links take turns with blocks whose lines are over 1 KB, and the one
  that has sent least goes first. One that's paused, or whose line is slow to come, holds up no
  other.
- In deciding whether to pause, a block's line of over 32 KB may count as 10,000 samples, and in a
  shorter one, an extra space may count as a sample. Past 65% of memory, a line of over 32 KB may
  wait for the largest backlogs to give way, whoever chose its station. If there are none, it gets
  `refused full`, even if it's malformed.

### Memory
- The blocks that wait for me while I'm not reading count, toward the percentages of memory, as what
  they'll take when I catch up. So if I haven't been evicted by then, there's room to send them.
- Once memory has been over half full, each station's record of the samples behind its promise is
  kept to an equal part of an eighth of memory, until a restart. It always covers the latest 16
  runs of evenly spaced samples.
- At 60%, those who are away, or aren't confirming and have confirmed nothing for a second, are
  evicted before anyone else.
- Once I've dropped a station, my unconfirmed lines don't count toward the percentages at which
  anyone gives way or is paused. If they take memory past 60% and are over my share, I'm evicted
  instead. Of several such subscribers, those with the most go first.
- `keep` is refused for memory at 70%, or at 50% if no subscriber holds more than its share.

### Closing
- After a feed's last line, the broker closes its sending side. It closes the rest when I do, or a
  minute after my system has received that line and any `got` is over.
- Once a stop has begun, a command gets `error shutting down` and isn't carried out. A client that
  isn't a subscriber is closed 14 s into the stop, or when the last subscriber is done if that's
  later. It loses any replies that it hasn't received by then.
- A connection is closed after a silence of a minute before its first command, ten minutes within a
  line, or an hour between a station's commands. A line has at most 256 KiB.
