# Notes

## Open questions
- **Should each axis have its own balance?** There's one for all three, and a force is priced as a
  whole. So while the hand slides along a wall, the friction that resists it makes the whole force
  free, and the part that bounces it off the wall goes unchecked. With the default options, 20 ms to
  the arm and a friction of 0.5 at 10 cm/s, a simulated hand keeps shaking by 9 mm, and 1.2 J is owed
  after ten seconds. A balance for each axis brought that to 0.1 mm in a model whose wall faced along
  an axis. But it would bend forces, and soften some that the whole allowance can pay for, against
  rule 2.
- **What about energy that the relay only hears of afterward?** The spec has it reduce forces, and
  leave motions alone. So it can't stop the arm from doing work, or call back a force that's already
  on its way to the handle. When a device reports taking more than the accounts hold, the rest is
  shown as *owed*, and counts as delivered only once later receipts have paid for it. Until then, no
  force that costs energy is sent. There's no limit to the debt, and only a restart forgives it, so
  rule 1 doesn't bound the energy that really comes out. To hold the arm back as well would shrink
  that debt, but the arm would no longer be where the hand put it.
- **Is there one allowance, or one for each direction?** One. Each direction has its own totals, and
  both draw on the same balance, so what a hand pushes into a wall can come back out of it.
- **May a force that costs nothing be softened too?** Not here, since the spec has forces pass
  whenever the allowance permits. Doing so is what it would take to calm a handle that's far from
  the relay, where a force that resisted its last known motion can be helping it by the time it
  arrives. It's also what would calm a very stiff link, as with both scales at 400 and 50 ms to the
  arm. There a free force turns the handle round within one sample, again and again, while energy is
  owed.
- **Should the relay stop if it can't record?** It doesn't, since that would drop the force in
  someone's hand. So rule 6 has two exceptions, a crash and a disk that stays broken, which are
  below.

## Rules that must always hold
1. In the relay's accounts, energy delivered never exceeds energy received plus the starting
   allowance.
2. I feel the arm's force unchanged, apart from its scale, whenever the accounts can pay for it.
3. A softened force is never stronger than the real one, and never points the other way.
4. A duplicate or stale packet never moves the arm.
5. Repositioning a disengaged handle never moves the arm, even if the packets that said so were lost.
6. Every softened force is in the record, with how much feel it cost.

## Other rules
- Each start of the relay is a new run, with fresh accounts, and takes a number even if it then can't
  listen. Dialing in again doesn't refill the accounts.
- A repeated hello gets the same ticket, and doesn't keep a seat alive. Only accepted samples do.
- A device's first sample moves nothing and costs nothing. Motion of the handle while there's no arm
  is dropped, and isn't caught up later.
- While the handle is disengaged or absent, the arm keeps its target. The handle feels a silent arm's
  last force until the arm's seat lapses, and then none. A zero force for those reasons isn't an
  intervention.
- A step that would take the target outside an i32 is dropped, and so is an arm's sample whose scaled
  force wouldn't fit one.
- The handle is charged what its forces cost, topped up whenever it reports having taken more.
  Nothing is refunded if its motor couldn't produce a force.
- A reported force is taken to have acted over all the motion since the last accepted sample.
- Scaled forces round toward zero, and the arm's energy, which is worked out from them, rounds
  against the balance. An average step rounds away from zero.
- A reply never waits for the disk, though the console may. Interventions are saved every 100 ms, at
  a shutdown and if the socket fails, and `records` shows only the saved ones. A crash or a hangup
  loses those that `status` counts as `unsaved`, and so does stopping while the disk is failing,
  which exits with 1.
- If the disk fails, the relay carries on, and keeps up to 600,000 interventions in memory. Beyond
  that they're counted as `unrecorded`, and leave a gap in the record's numbers.
- Records are never changed or removed. To start afresh, stop the relay and delete its data folder.
