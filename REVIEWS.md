# Reviews

## 2027-01-09, of ae876f5

### One bug

**Motion from while there was no arm is caught up, if the handle's samples were lost as the arm
dialed in.** With the default options, and all forces zero:

1. A plain handle sends sample 1 at (0, 0, 0), with grip 1. Its reply has feel 3, since there's no arm.
2. Over the next 100 ms the hand moves to (38000, 0, 0) and stops. Those 99 samples are lost.
3. Only then does the arm dial in. It reports (1000, 0, 0), and gets that as its target.
4. The handle's sample 101 arrives, at (38000, 0, 0) with grip 1, and the arm reports again.

The target should still be (1000, 0, 0). NOTES.md says that motion while there's no arm "is dropped,
and isn't caught up later", and the hand hasn't moved since the arm came. It was (39000, 0, 0), so an
arm that has just joined leaps 38 mm. The same happens to an arm that dials in again after its seat
has lapsed. With `--max-step 500` it goes just as far, over several replies.

The proofs don't rule this out. They ask for it, since they have the arm follow every step that *ends*
while it's there.

### Gaps for the owner to decide

README.md or NOTES.md allows each of these. I saw each one, and each could hurt a user.

- **A network outage ends a cut-out, though the hand never lets go.** After 600 ms of silence the
  handle gets `U`, dials in as README.md says to, and sends the same grip number. Its force came back,
  and with `--max-step 100` the arm made up 37.9 mm. Rule 7 says "until I grip again".
- **Gripping again after a cut-out moves the arm, with the hand still.** It made up 37.9 mm. And
  outside a cut-out, it went on as far after the hand had let go. Both are open questions in NOTES.md.
- **The target can leap just after a cut-out.** With no `--max-step`, a 38 mm step from between the
  arm's last reply and the cut-out was sent after the handle had been told feel 4.
- **An arm that misses replies still leaps.** With `--max-step 100` and 99 replies missed, it saw 10 mm.
- **Some shaking isn't stopped or cut out.** With 20 ms to the arm, sliding along a wall shook the hand
  by 5 mm (50 mm/s, friction 0.5) and by 10 mm (100 mm/s, friction 1). With both scales at 400 and
  50 ms to the arm, the bench swung by 15 mm.
- **Debt has no bound, and lasts until a restart.** Twenty grips ran up 4.8 J with no cut-out. One
  report from the arm ran up 1 J, and the next force that had a cost was softened to nothing.
- **A lost release can fill the balance.** A plain handle was repositioned by 100 mm in lost samples,
  and its next one reported 5 N against that motion. That was booked as 0.5 J received, or 250 times
  the allowance, which later forces may spend on shaking.
- **A silent arm's force stays on the hand** for the whole of `--stale-after`.

A steady grip against the wall was cut out after 41 minutes, which the owner has already accepted.

### What I tried

All of this was on the built relay, and found nothing else.

- 180,000 random datagrams against a separate model of README.md's rules, with both kinds of handle,
  120 mixes of options, extreme values, and lost and repeated samples. The replies, the totals in
  `status` and the rows of `records` agreed. A softened force was checked only for fitting its bounds.
- Odd datagrams, console lines and options, a flood, one core, and a terminal that's stalled or gone.
- A second relay on the same ports, the same data, or a link to that data. Each was refused.
- Stopping while busy, 32 times, and with a slow disk. No row was lost. A disk that failed and was
  mended lost only what NOTES.md says that it may.
- Each data file cut short, removed or with a bit flipped, and the folder moved or removed while in
  use. Every loss was reported. Data from before the `by` column was read correctly.
- A record of 3.6 million rows. It's exported in 16 s, and that holds up no force. An export is cut
  short if the relay stops or its reader pauses for a minute, and the only sign to the reader is a
  reset connection. That's the server library's way.
- README.md's runs of the bench, which gave its figures.
