# Reviews

## 2027-01-09, at cb06e2b

I read the code, and ran the built broker over loopback on Linux. These showed nothing wrong:
- 300 random runs of overlapping blocks, promises, drops, resets and rejoins, with six subscribers
  each, checked for order and for every sample once.
- Odd numbers, spaces and line endings, lines cut short, and a stop among pipelined blocks.
- A drop while a station floods, a flood of drops, and a drop that releases 16 million samples.
- 3,000 subscribers, and 3.5 million promises waiting for one that had stalled.

### Bugs, worst first
In each, A's samples are in blocks of 10,000, from time 1700000000000000000 with step 1 and value 7.
DEAD is silent. Each bug was seen more than once.

**1. A `drop` near the end of a plain feed resets the connection, and the rest is lost.**
- Input: on a default broker, `subscribe 600000 A DEAD`. A sends one block. Then comes SIGTERM, or I
  send `unsubscribe`. I wait 3 s, send `drop DEAD`, and read.
- Right answer: all 10,000 samples, and `end shutdown` or `end unsubscribed`, as I get without the
  drop. The ticket says that a drop changes nothing after `unsubscribe` or once a stop has begun.
- What it did: about 4,100 samples and a reset, with no `end`. At SIGTERM the broker had already
  exited with 0.
- A steady reader is hit too, against rule 7. Reading 30 KB a second and dropping 5 s after the
  signal, I got 5,219 samples. I couldn't have known that a stop had begun.
- So is one that has fallen behind. With `--backlog-mb 1`, I chose A and B, which had promised far
  ahead, and read 40 KB a second. A sent 30 blocks, each with a promise. A `drop B` after 73,000
  lines got a reset at 73,895. Without it I got 80,000 samples and `error fell too far behind`.
- A kept subscription lost nothing at SIGTERM or after `unsubscribe`.

**2. Samples that come after a plain `unsubscribe` can cost me the ones that I'm owed.**
- Input: with `STET_MEMORY=256M`, `subscribe 600000 A DEAD`. A sends 100 blocks. I send
  `unsubscribe`, and read steadily at 1 MB a second. Five seconds later, A sends 1,200 more.
- Right answer: the million samples and `end unsubscribed`, as README.md says of leaving. They take
  16 MB, which is within my share of 32 MB, and I'm not owed the later ones. I do get that if A
  sends no more, or with `keep`.
- What it did: about 175,000 samples and a reset.
- A milder form needs no short memory. With `--backlog-mb 1`, A sends 6 blocks. Reading 200 KB a
  second, I send `drop DEAD`, and `unsubscribe` 0.3 s later. After 3 s more, A sends 10 blocks with
  promises. I should get 60,000 samples and `end unsubscribed`, as I do with `keep`. I got 120,000
  and `error fell too far behind`.

**3. A kept subscriber's drop can give another subscriber a gap, and make its samples late.**
- Input: with `STET_MEMORY=256M`, I send `keep 60000 600000 A DEAD`, and another sends
  `subscribe 600000 A DEAD`. A sends 600 blocks and promises past them, and neither of us gets
  anything. I send `drop DEAD` and read at full speed, confirming once a second or never. Four
  seconds later, DEAD sends a block for the same times as A's first, and promises as far as A.
- Right answer: the other gets nothing until that promise, and then every sample in its main feed,
  as it does without my drop. That's rule 13, which the ticket says must hold. README.md does let
  patience run out early in short memory. But here only my drop made memory short, and rule 11 says
  that readers come before those who don't confirm.
- What it did: the other got a `gap` for DEAD and 760,000 samples on my drop, ten minutes early. All
  of DEAD's 10,000 then came as `late`. My own connection ended after 5.6 million lines.
- It didn't happen with 400 blocks, with a plain subscriber's drop, or if I confirmed after each
  read.

### For the owner to decide
README.md or NOTES.md names each of these. I tried them, and they could hurt a user.
- **`dropped` can take my whole patience.** After `subscribe 3000 A B` and `block B 10 10 1`, a
  `drop B` got nothing for 3 s, and then `gap 0 A`, `gap 0 B`, the sample and `dropped B`. A client
  that waits for `dropped` could wait a day. This is the open question in NOTES.md.
- **A plain subscriber's drop doesn't count while it isn't reading.** With `--backlog-mb 1`, I
  stalled and dropped my only station. What it sent afterward got me `error fell too far behind`.
- **Some holes have no mark.** When a block was `refused future` and its station promised past the
  block's start, the feed showed nothing of it. Nor did it for samples that were sent just before I
  subscribed and again after, though I got another station's for the same times.
- **One client can shut the others out.** 100,000 refused promises with new names got every new
  station `refused full`. So did 59 stations with uneven timing and no promises, in 64 MB. A
  thousand `keep`s that closed at once left no room for another. In 64 MB, the 46th subscription to
  5,000 stations was reset with no reason given.
