# Notes

These use README.md's words. The *goal* is where the hand has asked for the arm to be, and the
*target* is what a reply tells the arm.

## Rules that must always hold
1. In the relay's accounts, energy delivered never exceeds energy received plus the starting
   allowance.
2. I feel the arm's force unchanged, apart from its scale, whenever the accounts can pay for it,
   unless my grip is cut out. A budgeting handle is sent that force whole, and softens it itself when
   its budget is spent.
3. A softened force is never stronger than the real one, and never points the other way.
4. My arm never moves for a duplicate or stale packet, or because I reposition a disengaged handle,
   even if the packets that said so were lost. Nor does it follow motion from before it joined. Both
   samples of a step have to be accepted after the arm's first under its ticket.
5. From one reply to the next under its ticket, my arm's target never changes by more than
   `--max-step` on any axis, and never passes the goal.
6. Once a grip's debt has grown by more than the limit, I feel no force and my arm's target doesn't
   change at all until I grip again, even if my handle dials in again. The motion that the arm hadn't
   been sent never reaches it. No other grip is ever cut out.
7. Every force that's softened or cut out is in the record, with how much feel it cost, even after a
   hangup. Each step that my `softened` total grows by is such an intervention, or is counted as
   unreported. The only other exceptions are a crash and a disk that stays broken, which are below.
8. `feel_lost_percent` counts each force once.
9. While my device holds a seat, no hello from elsewhere is given its ticket.
10. Whatever budget I'm offered beyond what I've taken is already paid for. It's never offered twice,
    even if I dial in again.
11. However many samples are lost, repeated or reordered, my budgeting handle's reports book exactly
    what its totals have grown by.

## Other rules

### Runs and seats
- Each start of the relay is a new run, and takes a number even if it then can't listen. Only that
  refills the accounts, forgives what's owed, or ends a cut-out with no new grip number.
- A repeated hello doesn't keep a seat alive. Only accepted samples do.
- The same link-local address on another network interface counts as elsewhere.

### Motion and forces
- A device's first sample moves nothing and costs nothing.
- A step that spans the arm's joining is dropped whole, though it's booked and its force is priced like
  any other.
- A step that would take the goal outside an i32 is dropped, and so is an arm's sample whose scaled
  force wouldn't fit one.
- The handle feels a silent arm's last force until the arm's seat lapses, and then none. A zero force
  for a disengaged handle, or for one with no arm, isn't an intervention.
- A sample that ends a grip is booked, but can't cut that grip out.

### The accounts
- One balance serves both directions, as well as all three axes. One for each axis would shake a hand
  that slides along a slanted wall.
- What's owed counts as delivered once later receipts have paid for it.
- Nothing is refunded if a plain handle's motor couldn't produce a force. What was paid is set against
  later reports, even those of the next plain handle, and even if a budgeting one comes between them.
- Scaled forces round toward zero, and the arm's energy, which is worked out from them, rounds
  against the balance. An average step rounds away from zero.

### The record
- A budgeting handle's sample whose force differs from `asked` is an intervention even if `softened`
  hasn't grown, and that isn't set against steps that are unreported later. If it's the first under its
  ticket, it withholds no energy.
- A reply never waits for the disk, though the console may. `records` shows only the interventions that
  are saved, and a socket that fails has them saved as a shutdown does.
- A crash loses those that `status` counts as `unsaved`, and so does stopping while the disk is
  failing, which exits with 1.
- If it can't record, the relay carries on. Interventions that are counted as `unrecorded` leave a gap
  in the record's numbers.
- To start the record afresh, stop the relay and delete its data folder.
