# Reviews

The five bugs below have since been fixed, and so have the gaps about a plain subscriber's drop and
a 30 ms stall. The owner has settled the one about a late `dropped`.

## 2027-01-09, at cb06e2b

I read the code, and ran the built broker over loopback on Linux. These showed nothing wrong:
- 300 random runs of overlapping blocks, promises, drops, resets and rejoins, with six subscribers
  each, checked for order and for every sample once.
- Odd numbers, spaces and line endings, lines cut short, and a stop among pipelined blocks.
- A drop while a station floods, a flood of drops, and a drop that releases 16 million samples.
- 3,000 subscribers, and 3.5 million promises waiting for one that had stalled.

### Bugs, worst first
In each, A's samples are in blocks of 10,000, from time 1700000000000000000 with step 1 and value 7.
DEAD is silent. Each bug was seen more than once.

**1. A `drop` near the end of a plain feed resets the connection, and the rest is lost.**
- Input: on a default broker, `subscribe 600000 A DEAD`. A sends one block. Then comes SIGTERM, or I
  send `unsubscribe`. I wait 3 s, send `drop DEAD`, and read.
- Right answer: all 10,000 samples, and `end shutdown` or `end unsubscribed`, as I get without the
  drop. The ticket says that a drop changes nothing after `unsubscribe` or once a stop has begun.
- What it did: about 4,100 samples and a reset, with no `end`. At SIGTERM the broker had already
  exited with 0.
- A steady reader is hit too, against rule 7. Reading 30 KB a second and dropping 5 s after the
  signal, I got 5,219 samples. I couldn't have known that a stop had begun.
- So is one that has fallen behind. With `--backlog-mb 1`, I chose A and B, which had promised far
  ahead, and read 40 KB a second. A sent 30 blocks, each with a promise. A `drop B` after 73,000
  lines got a reset at 73,895. Without it I got 80,000 samples and `error fell too far behind`.
- A kept subscription lost nothing at SIGTERM or after `unsubscribe`.

**2. Samples that come after a plain `unsubscribe` can cost me the ones that I'm owed.**
- Input: with `STET_MEMORY=256M`, `subscribe 600000 A DEAD`. A sends 100 blocks. I send
  `unsubscribe`, and read steadily at 1 MB a second. Five seconds later, A sends 1,200 more.
- Right answer: the million samples and `end unsubscribed`, as README.md says of leaving. They take
  16 MB, which is within my share of 32 MB, and I'm not owed the later ones. I do get that if A
  sends no more, or with `keep`.
- What it did: about 175,000 samples and a reset.
- A milder form needs no short memory. With `--backlog-mb 1`, A sends 6 blocks. Reading 200 KB a
  second, I send `drop DEAD`, and `unsubscribe` 0.3 s later. After 3 s more, A sends 10 blocks with
  promises. I should get 60,000 samples and `end unsubscribed`, as I do with `keep`. I got 120,000
  and `error fell too far behind`.

**3. A kept subscriber's drop can give another subscriber a gap, and make its samples late.**
- Input: with `STET_MEMORY=256M`, I send `keep 60000 600000 A DEAD`, and another sends
  `subscribe 600000 A DEAD`. A sends 600 blocks and promises past them, and neither of us gets
  anything. I send `drop DEAD` and read at full speed, confirming once a second or never. Four
  seconds later, DEAD sends a block for the same times as A's first, and promises as far as A.
- Right answer: the other gets nothing until that promise, and then every sample in its main feed,
  as it does without my drop. That's rule 13, which the ticket says must hold. README.md does let
  patience run out early in short memory. But here only my drop made memory short, and rule 11 says
  that readers come before those who don't confirm.
- What it did: the other got a `gap` for DEAD and 760,000 samples on my drop, ten minutes early. All
  of DEAD's 10,000 then came as `late`. My own connection ended after 5.6 million lines.
- It didn't happen with 400 blocks, with a plain subscriber's drop, or if I confirmed after each
  read.

### For the owner to decide
README.md or NOTES.md names each of these. I tried them, and they could hurt a user.
- **`dropped` can take my whole patience.** After `subscribe 3000 A B` and `block B 10 10 1`, a
  `drop B` got nothing for 3 s, and then `gap 0 A`, `gap 0 B`, the sample and `dropped B`. A client
  that waits for `dropped` could wait a day. This is the open question in NOTES.md.
- **A plain subscriber's drop doesn't count while it isn't reading.** With `--backlog-mb 1`, I
  stalled and dropped my only station. What it sent afterward got me `error fell too far behind`.
- **Some holes have no mark.** When a block was `refused future` and its station promised past the
  block's start, the feed showed nothing of it. Nor did it for samples that were sent just before I
  subscribed and again after, though I got another station's for the same times.
- **One client can shut the others out.** 100,000 refused promises with new names got every new
  station `refused full`. So did 59 stations with uneven timing and no promises, in 64 MB. A
  thousand `keep`s that closed at once left no room for another. In 64 MB, the 46th subscription to
  5,000 stations was reset with no reason given.

## 2027-01-09, again, at 522a4de

The code is the same as above, so those bugs still stand. I looked where that review didn't: slow
readers, many links at once, small blocks in short memory, and long absences. These showed nothing
wrong, in the built broker over loopback on Linux:
- Plain and kept readers at 7 to 30 KB a second, for five to eight minutes, through `unsubscribe`
  and through a stop. Eleven minutes of silence, and of writes that each end partway through a line.
- Replays of up to 60 million samples to a fast reader, plain or kept, with `--backlog-mb` 1 to 256.
- 10,000 subscribers, a stop with 5,000, a second SIGTERM, and a new broker on the port meanwhile.
- A rejoin with 7.5 million promises held, which delayed a bystander by 0.1 s.
- Rule 3's limit: beside 60 busy stations in 256 MB, a quiet one waited 0.03 s at most.

I didn't try setting the clock, or a real network.

### Bugs, worst first
Both need a limit on memory, here `STET_MEMORY=256M`, and both came on every run. README.md warns
that the runtime may reset any connection if memory runs out. But here the clients keep within every
limit, and the broker has promised something else. Times start at 1700000000000000000, with step 1.

**1. A subscriber that's catching up on small blocks is reset, even during a stop.**
- Input: twenty send `subscribe 600000 A`, and read steadily at 100 KB a second. A sends 20 blocks
  of 10,000 samples, each with a promise. Then it sends 80,000 blocks of one sample, and promises
  past them. A second later, with all twenty still connected, comes SIGTERM, and they all start
  reading at full speed.
- Right answer: 280,000 samples and `end shutdown` for each. That's rule 7, and NOTES.md says that
  no subscriber is reset for memory once a stop has begun.
- What it did: two of them got 20,000 samples and a reset, with no `end`. The broker logged
  `task stopped: Memory` for each, and exited with 0.
- Without the signal, two are reset in the same way, just as they start reading fast.
- It also happened with 70,000 blocks of ten samples, with 300,000 blocks in 1 GB, and to a lone
  subscriber with 1,150,000 blocks in 280 MB. It didn't with 60,000 blocks, nor to kept subscribers
  with up to 75,000.

**2. When hundreds of links catch up at once, they're reset and not paused.**
- Input: one subscriber chooses 450 stations, with ten minutes' patience, and reads at full speed.
  Each station has a connection of its own, and promises the start time. They take turns to send a
  block of 10,000 samples of value 123456 and a promise, five times, and then read their replies.
- Right answer: `ok 10000` for all 2,250 blocks, as I get when they share ten connections. README.md
  says that busy stations are paused until there's room, and that a refused one is told.
- What it did: about 180 connections were reset, with no `refused` or `error`, and over 500 blocks
  weren't taken. The broker logged `task stopped: Memory`. The subscriber only got gaps for them.
- With two subscribers, about 30 of 300 links were reset. In 64 MB, with four, it was 40 of 100.
- Nothing that got `ok` was lost. Sending everything again gave each subscriber the right count.

### For the owner to decide
README.md or NOTES.md names each of these. I tried them, and they could hurt a user.
- **`refused fragmented` can leave a station no way to fill its hole.** A sent 30 samples a second,
  in one-second blocks with step 33333333, so each block is a break in its timing. It missed a
  minute, and rightly kept its promise there while it went on sending. After 32,768 blocks, or nine
  hours' worth, all were refused, the missing ones too. When it promised past its blocks, as
  README.md advises, the missing ones got `refused too-old`. So they can never be delivered.
- **At such a rate, an overlap may not be trimmed.** I sent the second half of one of those blocks
  again, from its true start at half a second. All 15 samples counted as new, 5 ns from the first
  copies, and the subscriber got both.
- **Promises alone can end a kept subscription.** I was away from `keep 86400000 600000` with 5,000
  stations, and owed only 2,000 lines. Each station sent 1,700 promises, which is 28 minutes at one
  a second. My rejoin ended with `error fell too far behind`. It didn't if I was owed 1,000 lines,
  or stayed connected and never confirmed.
- **In short memory, a 30 ms stall resets a fast reader.** With bug 2's stations on ten connections,
  I stopped the reader for 30 ms twice a second. It was reset after about 3 of 22.5 million samples,
  in four runs of four. Left alone, it got them all, and was idle over 90% of the time.
- **Someone who's away can make a reader's samples late, with no station in common.** In 256 MB, I
  had 8 million samples of A waiting for SLOW. Another, who was away, had chosen only X, which sent
  4 million. I got `gap 0 SLOW` ten minutes early, and SLOW's 10,000 as `late`, while the other was
  still kept. Without the other I got neither. This is close to bug 3 above, but needs no drop.
- **A finished `keep` can't be given back.** After 1,000 rounds of `keep 86400000 0 A`,
  `unsubscribe` and `end unsubscribed`, the next got `refused full`, though nobody was owed a line.
- **A `got` can fail during a stop.** I confirmed every 500 lines, 2.5 s apart, and the second `got`
  failed with a broken pipe. The rest could still be read, but a client that gives up then loses it.
