# Force feedback without shaking

A UDP relay between a force-feedback handle and a simulated robot arm. Delay can make such a link
give out more energy than it was given, and then the handle shakes. The relay totals the energy that
enters and leaves at each end, softens a force that would return too much, and records each time
that it does. A distant handle can soften its own forces instead, within a budget that the relay
grants. If the handle runs away even so, the relay cuts out.

## Try it

    stet build -o tmp/relay
    stet build src/bench/main.stet -o tmp/bench
    tmp/relay --listen 127.0.0.1:9000 --console 127.0.0.1:9001

In another terminal, have a simulated hand press a simulated arm against a wall, 20 ms away:

    tmp/bench --relay 127.0.0.1:9000 --arm-delay 20ms

The handle settles to within a tenth of a millimeter. To see it swing by half a meter instead, start
the relay with `--allowance 1000000000000000`, which is too much ever to run out.

| Option | Default | |
|-|-|-|
| `--motion-percent` | 100 | How far the arm moves, for each 100 that the handle does. From 1 to 10,000 |
| `--force-percent` | 100 | The force on the handle, for each 100 on the arm. From 1 to 10,000 |
| `--max-step` | no limit | [How far one reply may move the arm's target](#limiting-the-arms-step) on each axis, in the arm's micrometers. From 1 to 4,294,967,295 |
| `--allowance` | 2000000 | The energy that the accounts start with, in nanojoules |
| `--reserve` | 50000000 | How much unspent budget a budgeting handle may hold, in nanojoules |
| `--debt-limit` | 250000000 | How much the handle's debt may grow in one grip, in nanojoules |
| `--stale-after` | 500ms | How old a sample may be, and how long a device may be silent |
| `--data` | data | The folder that holds the record |

**Run the relay close to the handle, or use a [budgeting handle](#a-budgeting-handle).** The relay
prices a plain handle's force by its latest motion, which has to be recent. The bench is steady with
100 ms each way to the arm, or 10 ms each way to the handle. With 15 ms to the handle it swings by
25 mm until it's cut out in its fourth second, and with 30 ms by 125 mm, in the second that it's cut
out. Losing 100 ms of the handle's packets at a time shakes it too. And while the balance is empty,
the force comes and goes as the hand changes direction, which may be felt as a buzz.

**The handle needs a fine, quiet position sensor, and a new reading for each sample.** Either kind of
handle has its forces priced by its latest step, so a step that's measured badly is priced badly. On
the bench, with the default options and 20 ms to the arm:

- A handle that measures in 55 µm steps shakes by 4 mm, and is cut out after 17 s. With 20 µm steps
  it's steady, though a plain one is still cut out after about 20 minutes.
- One that sends each position twice is cut out in its first second. So don't send faster than you
  measure.
- Noise with a standard deviation of 10 µm cuts a steady grip out after about 33 s.

**Sliding along a wall can still shake.** All three axes share one balance, so a force whose friction
resists the motion is free, even while it bounces the hand off the wall. With 20 ms to the arm, that
kept up a shake of 1 to 10 mm, depending on the speed and the friction. A cut-out doesn't catch it.

**Large scales need a shorter delay.** They make the wall stiffer, until a force that resists the
motion, and so is free, can throw the handle back within one sample. With both scales at 400, the
bench is steady with 20 ms to the arm, but swings by 16 mm with 50 ms. A cut-out doesn't catch that
either, since the handle's debt doesn't build up.

**Keep `--stale-after` above four times the delay to either device.** A sample's age includes the trip
of the reply that it echoes, and at first it takes two round trips for a newer one to count. With
less, samples are ignored, and the bench stops with `NotSeated`.

SIGINT and SIGTERM save the record and stop the relay. After a hangup it carries on relaying and
recording, even with its terminal gone.

There's no sign-in, so listen only on a network that you trust.

## The accounts and the record

The console takes one line over TCP, answers it and closes.

    echo status | nc 127.0.0.1 9001
    echo records | nc 127.0.0.1 9001 > interventions.csv

`status` gives this run's energy in each direction (`from_handle` and `to_arm`, `from_arm` and
`to_handle`), the balance, and the share of all force that was lost to softening or a cut-out
(`feel_lost_percent`). Energy is force times motion, in nanojoules at the handle's scale.

- Energy is received when a device reports a motion in which it worked against the link.
- A force for a plain handle is paid for before it's sent. It costs the work that it would do over the
  handle's latest step, so one that resists the motion is free. If the balance can't cover it, the
  whole force is scaled down until it can. A step is one sample's motion, or after lost samples their
  average.
- The arm's work, and any that the handle took beyond what was paid, is known only afterward. What
  the balance can't cover is `owed`, and later receipts go to that before any force.

`records` gives a CSV row for each force that was softened or cut out, and `records 3` just those of
the third run. A row has the time, the handle's sequence number, the force that was asked for and the
one that was sent, the feel that was lost (`lost_mn` and `lost_percent`), the energy that was
withheld, and who withheld it (`by`), which is `relay` or `handle`. Rows that were saved before there
was such a column say `relay`. A release from before then won't start on data that has a row by a
handle.

## Limiting the arm's step

When the handle's packets are lost for a moment, the arm gets all the missed motion in one reply.
With `--max-step`, each target differs from the one before it under the same ticket by at most that
much on each axis, for either kind of handle. The limit is for each reply, however many of the arm's
samples were lost, so at 1 kHz `--max-step 500` allows 0.5 m/s.

- Motion that doesn't fit is *held back*. The replies that follow move each axis by the limit, or by
  what's left if that's less, so a quick move arrives late but whole.
- New motion adds to what's held back, so moving back cancels it. Scaling, rounding and dropping a
  step that's out of range go by the whole motion.
- An arm that dials in again starts from where it is, with nothing held back.
- Holding back isn't an intervention, and forces and accounts are worked out as without it.
- `status` ends with `held_back_um`, the most that the latest `T` held back on any axis, or 0 if
  there's no arm.

**An arm that misses replies can still see a larger step,** since each reply counts whether or not it
arrives. After missing nine, the arm may see ten times the limit.

**The arm may still be moving after you let go,** until it has made up what was held back. A
[cut-out](#cut-outs) does stop it, and drops the rest.

## Cut-outs

The handle's *debt* is the part of `owed` that it took, and receipts pay that before the arm's part.
A grip begins with an accepted, engaged sample that has a different grip number from the last, or is
the first under its ticket and doesn't carry on a cut-out. Its *mark* is the debt once that sample is
booked. If a later sample leaves the debt more than `--debt-limit` above the mark, the grip is cut out.

- From that sample on, the grip gets a zero force with feel 4, arm or no arm, and doesn't move the
  target. Its reports are still booked.
- Paying the debt doesn't end a cut-out. Grip again to carry on. No debt is forgiven, and no motion
  that was made during the cut-out is caught up.
- Dialing in again doesn't end one either. If the last accepted sample of any handle was cut out, and
  a new ticket's first has the same grip number, it's the same grip, whichever kind of handle sends
  it. So **a handle that restarts with that number has to grip again.** The bench picks a random
  number for each run.
- All earlier motion that the arm hasn't been sent is dropped, with or without `--max-step`. The next
  grip starts from the last target that was sent, and `held_back_um` is 0 from the arm's next reply.
- Each nonzero force that's withheld is an intervention, with all its feel lost. Its withheld energy
  is what it would have cost, or 0 if it was free.
- `status` has the debt as `owed_for_handle_nj`, and counts this run's grips that were cut out as
  `cut_outs`. No reply with feel 4 counts among its `unchanged_forces`.

**Forces that are already on their way can take the debt past the limit.** With 30 ms to the handle,
the bench is cut out at 0.25 J, and its debt ends at about 1 J. And each grip has a mark of its own,
so gripping again and again can build up any debt.

**A long, steady grip can be cut out too.** A force is free after a step with no motion, so a hand that
trembles by a micrometer slowly runs up a debt. Held against the wall, the bench is cut out after
about 40 minutes, with either kind of handle, or 20 with a plain one that's 10 ms away. That's with a
sensor that's exact to the micrometer. [A real one](#try-it) can bring it down to seconds.

## A budgeting handle

Such a handle is sent the arm's force whole, with a budget of energy that's already paid for, and
softens the force itself by its own latest motion. With the default options, the bench is then steady
with 100 ms each way to the handle, and feels 1.5 N while the wall pushes with about 2.3 N:

    tmp/bench --relay 127.0.0.1:9000 --handle-delay 100ms --budgeting

To write one, dial in with `G`, start with no force and no budget, and do this at every tick.
src/bench/spender.stet does it in Stet. It needs [as good a sensor](#try-it) as a plain handle does.

    step = position - last_position
    work = dot(applied, step)                # what the hand took, in nanojoules
    if work > 0: taken += work
    else:        given -= work
    if applied != asked: softened += 1
    send g with position, applied, grip, asked, given, taken and softened

    if a newer E has come: force, budget = its force and its budget

    asked = force
    remaining = max(budget - taken, 0)
    applied = the largest share of asked for which dot(applied, step) <= remaining
    put applied on the hand

**The handle must keep to its budget itself.** The relay can't soften its forces, and can only cut it
out once it has run up too much debt. Drop the budget when you dial in again, since it lapses with its
ticket.

**It gets at most one reserve per round trip,** since a budget is only topped up for what the relay
has heard was taken. The default 50 mJ, with 100 ms each way, is a quarter of a watt.

- The relay books what the totals have grown by since the last accepted sample, so a lost one loses
  no energy. A ticket's first accepted sample only sets the starting totals.
- Growth in `taken` comes out of the unspent budget, then the balance, and the rest is the handle's
  debt. Then growth in `given` is received. Cut-outs are as for a plain handle.
- Where a plain handle would get feel 0 or 1, this one gets feel 0, and its unspent budget is topped
  up to `--reserve`, as far as the balance goes and `budget` fits a u64. That counts as delivered at
  once. Other replies have a zero force and no top-up.
- `budget` is the sample's `taken` plus what's unspent, which `status` shows as `unspent_nj`. That
  outlasts a grip, but isn't refunded when the ticket lapses, since the handle may have spent it.
- An accepted sample whose force differs from `asked` is an intervention by the handle, and its reply
  isn't among the `unchanged_forces`. Its withheld energy is over that sample's step, or 0 if that's
  negative. If a cut-out withholds the reply's force, that's a second row.
- Any other growth in `softened` was in lost samples, and `status` counts it as `unreported`.
- `feel_lost_percent` counts each accepted sample's `asked` once, and its difference from the sample's
  force as lost. A force that's sent counts for nothing, and nor does a lost sample. One that a
  cut-out withholds counts as asked for and wholly lost.

## The protocol

A datagram is `FFR`, a letter, and its fields. Numbers are big-endian, and are u64 unless the table
says otherwise. A position (in micrometers) or a force (in millinewtons) is three i32s: x, y and z.

| A device sends | Fields | The relay answers |
|-|-|-|
| `H`, `G` or `A`, to dial in as a plain handle, a budgeting one or the arm | nonce, 16 bytes of padding | `W` nonce, ticket, time. Or `B` nonce, if another device has the seat |
| `h`, a sample of a plain handle | ticket, sequence, echo, position, force, grip (u32) | `F` ticket, sequence, time, force, feel (u8) |
| `g`, a sample of a budgeting handle | those of `h`, then asked (a force), given, taken, softened | `E` those of `F`, then budget |
| `a`, a sample of the arm | ticket, sequence, echo, position, force | `T` ticket, sequence, time, target position |

- Pick a new **nonce** for each dial-in, and repeat the hello until it's answered. It counts as the
  holder's only if its letter, nonce, address and port all match. Then send samples steadily, as at
  1 kHz, even while disengaged. They go by their ticket, wherever they come from. The answer `U`
  ticket means that the ticket is void, so dial in again.
- **sequence** counts up from 1, and **echo** is the latest time that the relay has sent you. A sample
  gets no answer if its sequence isn't the highest so far, or its echo is older than `--stale-after`.
- **force** is what the handle really put on the hand during the step, or what the world puts on the
  arm. The position is the measured one, and a handle's has to be [fine, quiet and new](#try-it).
- **asked** is the step's force before the handle softened it. **given** and **taken** are running
  totals of the energy that the hand gave and took, and **softened** counts the softened steps.
  **budget** is what `taken` may rise to.
- A handle's sample is *unsound*, and ignored like a stale one, if it's the wrong kind for its hello,
  if a total is below the last accepted one, or if its force is stronger than `asked` or opposite to
  it on any axis.
- **grip** is 0 while the handle is disengaged, and a new number each time that it's engaged. Keep
  the number when you dial in again, if the hand hasn't let go.
- **feel** is 0 for an unchanged force, 1 for a softened one, 2 if disengaged, 3 if there's no arm and
  4 if the grip is cut out.
- Replies can be reordered and lost too. So ignore one for another ticket, or whose sequence isn't
  the highest so far, and have the handle drop its force if they stop.

src/bench/rig.stet has a small client.

## What's proved, and what's tested

These are proved for every request, on all three axes and at every scale.

**Energy**
- In the accounts, energy delivered never exceeds energy received plus the allowance. That leaves
  out what's `owed`, which has no limit. While anything is owed, no budget is topped up, and a plain
  handle is sent no force that costs energy. Apart from a cut-out, it gets free ones, and the arm
  still moves.
- The accounts hold the work that each accepted sample reports, the cost of each force that's sent to
  a plain handle and each top-up, and nothing else. What a plain handle reports taking is set against
  what its forces have cost. A hello or an ignored sample books nothing. Whether a device reports
  truly is up to the device.
- A force is priced over the handle's latest step, or after lost samples over their average step.

**Forces**
- While the arm is there, an engaged handle that isn't cut out gets its scaled force unchanged
  exactly when the balance covers it, or always if it's a budgeting one. A disengaged handle, or one
  with no arm, gets none. `feel` says which it was.
- A force that the relay softens is the same share of the real one on every axis, rounded toward zero,
  so no part is stronger or reversed. What it leaves of the balance is at most the cost of a
  ten-thousandth of the force, and of a millinewton on each axis.

**Budgets**
- Whatever a budget offers beyond what the handle has taken is already paid for. None is offered
  twice, even after dialing in again, and none comes out of what was paid for a plain handle.
- Each budget and each top-up is just as large as described above. Keeping to it is up to the handle.
- However many samples are lost, repeated or reordered, a handle's reports book exactly what its totals
  have grown by, from its ticket's first accepted sample to its latest.
- Each step that `softened` grows by over those samples is an intervention, or counted as unreported.

**Seats and samples**
- A hello takes a free seat, and can't disturb one that's held. It's given a held seat's ticket
  exactly when it has the letter, nonce, address and port that the holder dialed in with.
- A duplicate, overtaken, old or unsound sample gets no force or target, and has no effect on the
  seats, the accounts or any later reply.
- Every other sample with a held seat's ticket is answered, except an arm's whose force is too large
  to scale. That a new ticket differs from the old ones rests on its being random, and is only tested.

**Motion.** The *goal* is where the hand has asked for the arm to be, less any motion that was dropped,
and the *target* is what a reply tells the arm. With no `--max-step`, every target is the goal.
- The goal starts where the arm is. Apart from a cut-out, it moves only by the handle's motion between
  two accepted samples of the same engaged grip. So repositioning never moves it, as long as the
  handle gives each grip a new number.
- It follows a step only if both samples were accepted after the arm's first under its ticket. That
  goes by when they reach the relay, so a distant handle may have made them a little earlier.
- While the arm is there, the goal follows every such step at the scale that was set, unless the grip
  is cut out or that would take it out of range.
- From one reply to the next under its ticket, the target changes by at most `--max-step` on each
  axis. An arm that misses replies can see more.
- The target only moves toward the goal, and never past it. Each reply moves each axis by the limit,
  or by what's left if that's less, even after the hand has let go.
- `held_back_um` is the most that the latest reply held back on any axis, or 0 with no arm.

**Cut-outs**
- Once a sample leaves its grip's debt more than the limit above the mark, the handle is sent no force.
  No other grip is cut out, and each that is counts once. That doesn't bound the debt, or how far the
  hand swings.
- From that sample on, the goal is exactly the last target that was sent, and each reply repeats that
  target with nothing held back. An arm that dials in afresh is told to stay where it is. One that
  missed replies may still be on its way to that target.
- A cut-out lasts until a sample with another grip number is accepted, however often either kind of
  handle dials in meanwhile.

**The record**
- Each force that the relay softens makes one intervention, with its sequence, both forces and the
  energy withheld. So does each nonzero force that a cut-out withholds, and each accepted sample
  whose force differs from `asked`. That's numbered and queued with who made it, the handle's first,
  or counted as `unrecorded` if 600,000 are already waiting.
- A record leaves the queue only after a save of its batch has succeeded. Adding a batch to the
  table leaves none of its keys without a record. That a save does add its batch, that it outlasts a
  power cut, and that saves happen every 100 ms and at the end, are only tested.
- No change to the store alters or removes a saved record, or lowers the count of runs. Both are
  checked at each change too. These proofs take the store's own code on trust.

**Between the socket and the rules**
- The rules above get the scales and limits in the parsed options, and only requests that were
  decoded. The only replies that are sent are theirs, to whoever asked. That every request reaches
  them, and that every reply is sent, are only tested.
- Decoding a datagram can't panic.

The rest is only tested: parsing the options, the datagrams' layout, the feel that was lost
(`lost_mn` and the percentages), what `status` and `records` print, that a slow disk holds up no force
(if strace is installed), and that a hangup loses no record. Overflow is checked at run time, and the
accounts' totals have 128 bits.

**That the shaking stops is only tested too.** It's tried on the simulated bench, along one axis, with
delays, and with scattered packets lost, reordered and repeated, and for a plain handle at several
scales. No test tries it with `--max-step`. The limits on a sensor are tested with a plain handle, and
were measured once with a budgeting one.
