# Notes

## Open questions
- Should letting go stop the arm at once? Today, unless the grip was cut out, held-back motion is
  still made up while the handle is disengaged or absent, so that a move arrives whole.

## Rules that must always hold
1. In the relay's accounts, energy delivered never exceeds energy received plus the starting
   allowance.
2. I feel the arm's force unchanged, apart from its scale, whenever the accounts can pay for it,
   unless my grip is cut out. A budgeting handle is sent that force whole, and softens it itself when
   its budget is spent.
3. A softened force is never stronger than the real one, and never points the other way.
4. A duplicate or stale packet never moves the arm.
5. Repositioning a disengaged handle never moves the arm, even if the packets that said so were lost.
6. Every force that's softened or cut out is in the record, with how much feel it cost. The
   exceptions are a crash and a disk that stays broken, which are below, and the lost samples of a
   budgeting handle (rule 12).
7. Once a grip's debt has grown by more than the limit, I feel no force and my arm's target doesn't
   change at all until I grip again, even if my handle dials in again. No other grip is ever cut out.
8. While my device holds a seat, no hello from elsewhere is given its ticket.
9. A hangup loses no record.
10. Whatever budget I'm offered beyond what I've taken is already paid for. It's never offered twice,
    even if I dial in again.
11. However many samples are lost, repeated or reordered, my reports book exactly what my totals have
    grown by.
12. Every step that my `softened` total grows by is an intervention, or counted as unreported.
13. From one reply to the next under its ticket, my arm's target never changes by more than
    `--max-step` on any axis.
14. Making up motion never carries the target past where my hand has asked for it to be.
15. My arm never follows motion from before it joined. It follows a step only if both of its samples
    were accepted after the arm's first under its ticket.
16. My arm never follows motion that a cut-out dropped, which is all that it hadn't been sent.
17. `feel_lost_percent` counts each force once.

## Other rules
- One balance serves both directions and all three axes, since one for each axis would shake a hand
  that slides along a slanted wall. The shaking from sliding and from large scales is a stated limit.
- Energy that's heard of afterward is shown as owed, and counts as delivered once later receipts have
  paid for it. Only a restart forgives it. Apart from a cut-out, free forces pass and debt doesn't
  slow the arm.
- Debt that builds up slowly counts toward a cut-out, as does debt from a coarse, noisy or slow sensor.
  Those are stated limits.
- A sample that ends a grip is booked, but can't cut that grip out. An arm that dials in afresh
  during a cut-out starts from where it is, as at any other time.
- A cut-out outlasts any number of tickets, with no time limit, but not a restart of the relay. A grip
  that isn't cut out gets a new mark when its handle dials in again.
- Each start of the relay is a new run, with fresh accounts, and takes a number even if it then can't
  listen. Dialing in again doesn't refill the accounts.
- A repeated hello gets the same ticket, and doesn't keep a seat alive. Only accepted samples do.
  The same link-local address on another network interface counts as elsewhere.
- A device's first sample moves nothing and costs nothing. A step that spans the arm's joining is
  dropped whole, though it's booked and its force is priced like any other.
- While the handle is disengaged or absent, the arm's target moves only to make up held-back motion.
  The handle feels a silent arm's last force until the arm's seat lapses, and then none. A zero force
  for those reasons isn't an intervention.
- A step that would take the target outside an i32 is dropped, and so is an arm's sample whose scaled
  force wouldn't fit one.
- A plain handle is charged what its forces cost, topped up whenever it reports having taken more.
  Nothing is refunded if its motor couldn't produce a force.
- A plain handle's reported force is taken to have acted over all the motion since the last accepted
  sample.
- A budgeting handle's totals count from its ticket's first accepted sample to its last. That first
  sample is still an intervention if its force differs from `asked`, and withholds no energy.
- A sample whose force differs from `asked` is an intervention even if `softened` hasn't grown, and
  that isn't set against steps that are unreported later.
- Unspent budget outlasts a grip, but lapses with its ticket, and is neither refunded nor passed on.
  What was paid for a plain handle's forces never covers a budgeting one's, and is still there for
  the next plain one.
- Scaled forces round toward zero, and the arm's energy, which is worked out from them, rounds
  against the balance. An average step rounds away from zero.
- A reply never waits for the disk, though the console may. Interventions are saved every 100 ms, at
  a shutdown and if the socket fails, and `records` shows only the saved ones. A crash loses those
  that `status` counts as `unsaved`, and so does stopping while the disk is failing, which exits
  with 1.
- If it can't record, the relay carries on, and keeps up to 600,000 interventions in memory. Beyond
  that they're counted as `unrecorded`, and leave a gap in the record's numbers.
- Records are never changed or removed. To start afresh, stop the relay and delete its data folder.
