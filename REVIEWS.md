# Reviews

## 2027-01-09, of ae876f5

### One bug

**Motion from while there was no arm is caught up, if the handle's samples were lost as the arm
dialed in.** With the default options, and all forces zero:

1. A plain handle sends sample 1 at (0, 0, 0), with grip 1. Its reply has feel 3, since there's no arm.
2. Over the next 100 ms the hand moves to (38000, 0, 0) and stops. Those 99 samples are lost.
3. Only then does the arm dial in. It reports (1000, 0, 0), and gets that as its target.
4. The handle's sample 101 arrives, at (38000, 0, 0) with grip 1, and the arm reports again.

The target should still be (1000, 0, 0). NOTES.md says that motion while there's no arm "is dropped,
and isn't caught up later", and the hand hasn't moved since the arm came. It was (39000, 0, 0), so an
arm that has just joined leaps 38 mm. The same happens to an arm that dials in again after its seat
has lapsed. With `--max-step 500` it goes just as far, over several replies.

The proofs don't rule this out. They ask for it, since they have the arm follow every step that *ends*
while it's there.

### Gaps for the owner to decide

README.md or NOTES.md allows each of these. I saw each one, and each could hurt a user.

- **A network outage ends a cut-out, though the hand never lets go.** After 600 ms of silence the
  handle gets `U`, dials in as README.md says to, and sends the same grip number. Its force came back,
  and with `--max-step 100` the arm made up 37.9 mm. Rule 7 says "until I grip again".
- **Gripping again after a cut-out moves the arm, with the hand still.** It made up 37.9 mm. And
  outside a cut-out, it went on as far after the hand had let go. Both are open questions in NOTES.md.
- **The target can leap just after a cut-out.** With no `--max-step`, a 38 mm step from between the
  arm's last reply and the cut-out was sent after the handle had been told feel 4.
- **An arm that misses replies still leaps.** With `--max-step 100` and 99 replies missed, it saw 10 mm.
- **Some shaking isn't stopped or cut out.** With 20 ms to the arm, sliding along a wall shook the hand
  by 5 mm (50 mm/s, friction 0.5) and by 10 mm (100 mm/s, friction 1). With both scales at 400 and
  50 ms to the arm, the bench swung by 15 mm.
- **Debt has no bound, and lasts until a restart.** Twenty grips ran up 4.8 J with no cut-out. One
  report from the arm ran up 1 J, and the next force that had a cost was softened to nothing.
- **A lost release can fill the balance.** A plain handle was repositioned by 100 mm in lost samples,
  and its next one reported 5 N against that motion. That was booked as 0.5 J received, or 250 times
  the allowance, which later forces may spend on shaking.
- **A silent arm's force stays on the hand** for the whole of `--stale-after`.

A steady grip against the wall was cut out after 41 minutes, which the owner has already accepted.

### What I tried

All of this was on the built relay, and found nothing else.

- 180,000 random datagrams against a separate model of README.md's rules, with both kinds of handle,
  120 mixes of options, extreme values, and lost and repeated samples. The replies, the totals in
  `status` and the rows of `records` agreed. A softened force was checked only for fitting its bounds.
- Odd datagrams, console lines and options, a flood, one core, and a terminal that's stalled or gone.
- A second relay on the same ports, the same data, or a link to that data. Each was refused.
- Stopping while busy, 32 times, and with a slow disk. No row was lost. A disk that failed and was
  mended lost only what NOTES.md says that it may.
- Each data file cut short, removed or with a bit flipped, and the folder moved or removed while in
  use. Every loss was reported. Data from before the `by` column was read correctly.
- A record of 3.6 million rows. It's exported in 16 s, and that holds up no force. An export is cut
  short if the relay stops or its reader pauses for a minute, and the only sign to the reader is a
  reset connection. That's the server library's way.
- README.md's runs of the bench, which gave its figures.

## 2027-01-09, of 2e57cff

The code is as it was for the review above, so its bug and gaps still stand. This one looked elsewhere.

### One bug

**With a budgeting handle, `status` gives the wrong `feel_lost_percent`.** README.md says that it's
"the share of all force that was lost to softening". With `--allowance 0`, a handle that dialed in
with `G`, grip 1, everything along x and no sample lost:

1. The arm reports position 0 and force 0. Sample 1 has position 0, and all else zero.
2. The arm reports force 1000. Sample 2 has position 10, and gets 1000 with budget 0.
3. The arm reports force 0. Sample 3 has position 20, force 0, `asked` 1000 and totals (0, 0, 1).

The only force that there ever was has been wholly lost, so the answer is 100.00. The record's one row
says so, and a plain handle making the same moves gets 100.00. `status` said 50.00.

It can be far too high as well. Have the arm report 10 in step 2, and -5000 in step 3, where `asked`
is then 10. Then it reports 0, and sample 4 has position 30, force and `asked` -5000, and totals
(50000, 0, 1). The hand lost 10 mN of 5010, which is 0.20. `status` said 50.00.

Ordinary use shows it. With the default options, the bench's hand and arm tapped the wall once a
second for 20 s, reaching for 6 mm, with 100 ms to the handle and 20 ms to the arm. By the handle's own
sums it lost 98.9% of the force, and `status` said 55.54, with `unreported` 0. Reaching for 15 mm, it
lost 99.4% and `status` said 73.77. So an engineer is told that much of the wall was felt, when almost
none was. The two figures are close with no delay to the handle, or in a steady press (61% and 58%).

### Gaps for the owner to decide

Each follows from a rule in README.md or NOTES.md, but neither warns of the result. The options are the
defaults. The first three use the bench's hand and arm, with 20 ms to the arm and none to the handle.

- **A handle with a coarse position sensor shakes.** With its position rounded to 55 µm, it shook by
  4 mm until it was cut out after 17 s, with either kind of handle. At 100 µm that was 10 mm and 8 s,
  and at 250 µm, 23 mm and 2 s. At 20 µm it was steady, as all of them were with no delay. To see it,
  round the handle's position in `Client.report`, in src/bench/rig.stet.
- **So does one that sends faster than it measures.** Sending each position twice at 1 kHz threw the
  hand through 35 mm, and it was cut out in its first second.
- **Sensor noise cuts a steady grip out far sooner than README.md's 40 minutes.** With a standard
  deviation of 5 µm it took 72 s, with 10 µm 34 s, and with 25 µm 13 s. Slow debt is an accepted
  limit, but perhaps not at this rate.
- **Old debt raises a grip's limit, even once it's repaid.** A grip began with 1 J of debt, repaid it
  all, and then ran up 1.26 J before it was cut out, which is five times `--debt-limit`.
- **The arm's lost samples can make a debt that never was.** It moved 30 mm through free space in 99
  lost samples, and then reported 20 N of contact. That left 0.6 J owed, and the next force with a cost
  was softened to nothing. NOTES.md gives such a rule only for a plain handle.
- **With a very distant arm, the bench looks steady because it never meets the wall.** The hand's
  reach is mostly over before the arm's first sample arrives. With `--arm-delay 400ms`, and a relay
  with `--stale-after 5s` and an allowance that never runs out, it ended at 0.00 mm and 0.00 N. With
  300 ms it swung by 800 mm.

### What I tried

All of this was on the built relay, and found nothing else.

- The bench with `--max-step` from 1 to 500, at four mixes of delay and handle. None was cut out, and
  each moved less than 1 mm in its fifth second.
- A budgeting handle at other scales, reserves and allowances. It was steady, except with both scales
  at 400 and 100 ms to the handle, where it swung by 26 mm. Large scales are a stated limit.
- A simulation of my own with a slow or noisy arm, a 4 kHz handle, a weight, drag and repeated presses.
- Eight exports of a million rows at once, which held up neither saves nor `status`. Odd run numbers,
  a reader that half closes or sends more, and 600 idle connections with 256 file descriptors.
- Syncs and writes that fail, for up to 70 s, and a stop just after they're mended. A full backlog.
  Stops with a long backlog on a slow disk, with a second signal, and with stuck console clients.
  Forty kills while busy. Nothing was lost beyond what NOTES.md allows.
- One relay's data inside another's, and a data folder that holds other files.

I didn't try listening on any address but the loopback.
