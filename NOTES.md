# Notes

## Open questions
- **What about energy that the relay only hears of afterward?** The spec has it reduce forces, and
  leave motions alone. So it can't stop the arm from doing work, or call back a force that's already
  on its way to the handle. When a device reports taking more than the accounts hold, the rest is
  shown as *owed*, and counts as delivered only once later receipts have paid for it. Until then, no
  force that costs energy is sent. To hold the arm back as well would shrink that debt, but the arm
  would no longer be where the hand put it.
- **Is there one allowance, or one for each direction?** One. Each direction has its own totals, and
  both draw on the same balance, so what a hand pushes into a wall can come back out of it.

## Rules that must always hold
1. In the relay's accounts, energy delivered never exceeds energy received plus the starting
   allowance.
2. I feel the arm's force unchanged, apart from its scale, whenever the accounts can pay for it.
3. A softened force is never stronger than the real one, and never points the other way.
4. A duplicate or stale packet never moves the arm.
5. Repositioning a disengaged handle never moves the arm, even if the packets that said so were lost.
6. Every softened force is in the record, with how much feel it cost.
