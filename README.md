# Force feedback without shaking

This is a UDP relay for a robot developer's test bench. It passes motions from a force-feedback
*handle*, which a person holds, to a simulated robot *arm*, and passes the arm's forces back.

Network delay can make such a link give out more energy than it was given, and then the handle
shakes. So the relay keeps accounts of the energy that enters and leaves at each end, and weakens,
or *softens*, a force that would return too much. It records each time that it does, and how much of
the force was lost. If the handle runs away even so, the relay stops both force and motion.

Read [the limits](#limits) before you connect a real handle.

## Try it

Build the relay and the *bench*, which simulates a hand and an arm. Then start the relay:

    stet build -o tmp/relay
    stet build src/bench/main.stet -o tmp/bench
    tmp/relay --listen 127.0.0.1:9000 --console 127.0.0.1:9001

It logs a few notices about its new data folder and backups, and then prints:

    relaying on 127.0.0.1:9000, console on 127.0.0.1:9001

In another terminal, have the hand press the arm against a wall, with the arm 20 ms away:

    tmp/bench --relay 127.0.0.1:9000 --arm-delay 20ms

The handle settles to within a tenth of a millimeter, and the hand still feels the wall:

    second 1: moved 10.96 mm, felt -1.01 N
    second 2: moved 0.04 mm, felt -1.59 N
    second 3: moved 0.05 mm, felt -1.59 N
    second 4: moved 0.08 mm, felt -1.58 N
    second 5: moved 0.04 mm, felt -1.56 N

Now ask the relay's console for the forces that it softened. Netcat will do in place of curl.

    echo records | curl -s telnet://127.0.0.1:9001 | head -3

Apart from the times, you'll see this. The first force was softened from 3,038 mN to 1,206.

    run,number,time,sequence,asked_x,asked_y,asked_z,sent_x,sent_y,sent_z,lost_mn,lost_percent,withheld_nj,by
    1,1,2027-01-09T03:18:50.905927Z,324,-3038,0,0,-1206,0,0,1832.0,60.30,117248,relay
    1,2,2027-01-09T03:18:50.907084Z,325,-3042,0,0,0,0,0,3042.0,100.00,200772,relay

To see the handle swing by half a meter instead, stop the relay with Ctrl-C and start it again with
`--allowance 1000000000000000`, which is too much energy ever to run out.

## Words

- A *run* lasts from one start of the relay until it stops. Runs are numbered from 1.
- The relay has one *seat* for a handle and one for an arm. A device *dials in* by sending a
  *hello*, and is given a *ticket* for its seat.
- A *sample* is a device's numbered report of its position and force. A *step* is one sample's
  motion, or after lost samples their average.
- A *grip* is one spell of holding the handle *engaged*, so that it drives the arm. The handle
  numbers its grips. Between them it's *disengaged*, and can be repositioned.
- The *goal* is where the hand has asked for the arm to be, less any motion that was dropped. The
  *target* is where a reply tells the arm to go.
- *Energy* is force times motion, in nanojoules at the handle's scale. It's *booked* when it's
  entered in the accounts. The *balance* is the starting *allowance*, plus the energy that the link
  has received, less what it has delivered. The handle's *debt* is what it has taken that the
  balance couldn't cover.
- A *plain* handle has its forces softened by the relay. A *budgeting* handle softens its own,
  within a *budget* of energy that the relay grants.
- A *cut-out* stops the force and the motion of a grip whose debt has grown too far.
- An *intervention* is a force that was softened or cut out. The *feel* that it lost is the part of
  the force that the hand didn't get. A reply to the handle also has a code called `feel`, which
  says why it has the force that it does.

## Running the relay

`--listen` is the UDP address for the devices, and `--console` is the TCP address for engineers. The
other options can be left out.

| Option | Default | What it sets |
|-|-|-|
| `--motion-percent` | 100 | How far the arm moves, for each 100 that the handle does. From 1 to 10,000 |
| `--force-percent` | 100 | The force on the handle, for each 100 on the arm. From 1 to 10,000 |
| `--max-step` | no limit | How far one reply may move the target on each axis, in the arm's micrometers. From 1 to 4,294,967,295 |
| `--allowance` | 2000000 | The energy that the accounts start with, in nanojoules |
| `--reserve` | 50000000 | How much unspent budget a budgeting handle may hold, in nanojoules |
| `--debt-limit` | 250000000 | How much the handle's debt may grow in one grip, in nanojoules |
| `--stale-after` | 500ms | How old a sample may be, and how long a device may be silent. From 1ms to 1h |
| `--data` | data | The folder that holds the record |

SIGINT and SIGTERM save the record and stop the relay. After a hangup it carries on relaying and
recording, even with its terminal gone. It exits with 2 for a bad option, 3 if its data is in use, 4
if that's damaged, and 1 for any other failure.

### The console

The console takes one line, answers it and closes.

`records` gives a CSV row for each intervention, and `records 3` just those of the third run. A row
has the time, the sample's sequence number, the force that was asked for and the one that was sent,
the feel that was lost (`lost_mn` and `lost_percent`), the energy that was withheld, and who
withheld it (`by`), which is `relay` or `handle`. Rows that were saved before there was such a
column say `relay`.

`status` gives this run's figures, one to a line. These are the ones whose names don't say it all:

| Line | What it shows |
|-|-|
| `from_handle_nj`, `to_arm_nj`, `from_arm_nj`, `to_handle_nj` | The energy received and delivered in each direction |
| `owed_nj`, `owed_for_handle_nj` | What the balance couldn't cover, and the part that's the handle's debt |
| `unchanged_forces` | The replies with `feel` 0, apart from those to a sample that the handle had softened |
| `feel_lost_percent` | The share of all force that was lost to interventions |
| `unsaved`, `unrecorded` | The interventions that are waiting to be saved, and those that found no room to wait |
| `unreported` | The steps that a budgeting handle softened in samples that were lost |
| `unspent_nj` | What's left of a budgeting handle's budget |
| `held_back_um` | How far the latest target fell short of the goal on its worst axis, or 0 with no arm. It's the last line |

With a budgeting handle, `feel_lost_percent` goes by the force that each accepted sample says was
asked for, and the one that it applied. A force that's sent counts for nothing, and nor does a lost
sample. One that a cut-out withholds counts as asked for and wholly lost.

## The rules

### Seats and samples

- A hello takes a free seat, and can't disturb one that's held. It's given a held seat's ticket
  exactly when it has the [letter and nonce](#the-protocol), address and port that the holder dialed
  in with. A seat *lapses* once its device has been silent for longer than `--stale-after`.
- A sample with a held seat's ticket is *accepted* and answered, wherever it comes from, unless it's
  a duplicate, overtaken, stale or [unsound](#the-protocol), or has an arm's force that's too large
  to scale. Those get no answer, and have no effect on the seats, the accounts or any later reply.

### Motion

- The goal starts where the arm is, under each new ticket. It follows the handle's motion between
  two accepted samples of the same grip, at the scale that was set, unless that would take it out of
  range. Apart from a cut-out nothing else moves it, so repositioning never does.
- It follows that motion only while the arm is there, and only if both samples were accepted after
  the arm's first under its ticket.
- Each reply moves the target toward the goal on each axis, by `--max-step`, or by what's left if
  that's less. So with no limit every target is the goal, and at 1 kHz `--max-step 500` allows
  0.5 m/s. The limit is for each reply, however many of the arm's samples were lost.
- Motion that doesn't fit is *held back*, so a quick move arrives late but whole, and moving back
  cancels it. That isn't an intervention, and changes neither the forces nor the accounts.

### Energy and forces

- In the accounts, energy delivered never exceeds energy received plus the allowance. That leaves
  out what's still *owed*, as below.
- Energy is received when a device reports a motion in which it worked against the link.
- The arm's work, and any that the handle took beyond what was paid, is known only afterward. What
  the balance can't cover is owed. Later receipts pay the handle's debt first, then the arm's part,
  and only then a force or a budget. Owing doesn't stop the arm.
- A force for a plain handle is paid for before it's sent. It costs the work that it would do over
  the handle's latest step, so one that resists the motion is free. What the handle later reports
  taking is set against those costs.
- The accounts hold that work, those costs and the budgets that are granted, and nothing else.
- Apart from a cut-out, a plain handle gets the arm's scaled force unchanged exactly when the
  balance covers it. A disengaged handle of either kind, or one with no arm, gets no force.
- The relay softens a force by the same share on every axis, rounded toward zero, so no part is
  stronger or reversed. What that leaves of the balance is at most the cost of a ten-thousandth of
  the force, and of a millinewton on each axis.

### Budgets

- Wherever a plain handle would get the arm's force, softened or not, a budgeting one gets it whole.
  Its unspent budget is then topped up to `--reserve`, as far as the balance goes and `budget` fits
  a u64. That counts as delivered at once. Other replies have no top-up.
- The handle reports running totals of the energy that the hand has `given` and `taken`, and of the
  steps that it has `softened`. A ticket's first accepted sample only sets the starting totals. Each
  later one books exactly what they've grown by, so a lost sample loses no energy.
- Growth in `taken` comes out of the unspent budget, then the balance, and the rest is debt. None
  comes out of what was paid for a plain handle. Then growth in `given` is received.
- A reply's `budget` is the sample's `taken` plus what's unspent. What's unspent outlasts a grip,
  but lapses with its ticket. It isn't refunded or offered again, since the handle may have spent
  it.

### Cut-outs

- A grip begins with an accepted, engaged sample that has a different grip number from the last, or
  is the first under its ticket and doesn't carry on a cut-out. Its *mark* is the debt once that
  sample is booked. It's cut out exactly when a later sample leaves the debt more than
  `--debt-limit` above the mark, and `status` counts it once in `cut_outs`.
- From that sample on, either kind of handle gets a zero force, arm or no arm. Its reports are still
  booked, and no debt is forgiven.
- The goal goes back to the last target that was sent, and stays there. So all motion that the arm
  hasn't been sent is dropped, with or without `--max-step`, and each reply repeats that target with
  nothing held back. An arm that dials in afresh is told to stay where it is.
- The cut-out lasts until a sample with another grip number is accepted, so grip again to carry on.
  Paying the debt doesn't end it. Nor does dialing in again as either kind of handle, since a new
  ticket's first sample with the same number carries on the grip that was cut out.

### The record

- Each force that the relay softens is an intervention, and so is each nonzero force that a cut-out
  withholds. So is each accepted sample of a budgeting handle whose force differs from the one that
  was `asked`. Any other growth in `softened` is counted as `unreported`.
- An intervention has its sample's sequence number, both forces, and the energy that was withheld.
  That's how much less work the force does over the step, or 0 if it does no less.
- Each is numbered and queued with who made it, the handle's first if a sample has two. If 600,000
  are already waiting, it's only counted as `unrecorded`.
- The queue is saved every 100 ms, and a saved record is never changed or removed.

## Writing a device

src/bench/rig.stet has a small client.

### The protocol

A datagram is `FFR`, a letter, and its fields. Numbers are big-endian, and are u64 unless the table
says otherwise. A position (in micrometers) or a force (in millinewtons) is three i32s: x, y and z.

| A device sends | Fields | The relay answers |
|-|-|-|
| `H`, `G` or `A`, a hello from a plain handle, a budgeting one or the arm | nonce, 16 bytes of padding | `W` nonce, ticket, time. Or `B` nonce, if another device has the seat |
| `h`, a sample of a plain handle | ticket, sequence, echo, position, force, grip (u32) | `F` ticket, sequence, time, force, feel (u8) |
| `g`, a sample of a budgeting handle | those of `h`, then asked (a force), given, taken, softened | `E` those of `F`, then budget |
| `a`, a sample of the arm | ticket, sequence, echo, position, force | `T` ticket, sequence, time, target |

- Pick a new **nonce** for each dial-in, and repeat the hello until it's answered. Then send samples
  steadily, as at 1 kHz, even while disengaged. The answer `U` ticket means that the ticket is void,
  so dial in again.
- **sequence** counts up from 1, and a sample is a duplicate or overtaken unless its sequence is the
  highest so far. **echo** is the latest time that the relay has sent you, and a sample is stale if
  that's older than `--stale-after`.
- **position** is the measured one. **force** is what the handle really put on the hand during the
  step, or what the world puts on the arm. **asked** is the step's force before the handle softened
  it.
- A handle's sample is *unsound* if it's the wrong kind for its hello, if a total is below the last
  accepted one, or if its force is stronger than `asked` or opposite to it on any axis.
- **grip** is 0 while the handle is disengaged, and a new number each time that it's engaged. Keep
  the number when you dial in again, if the hand hasn't let go.
- **feel** is 0 for an unchanged force, 1 for a softened one, 2 if disengaged, 3 if there's no arm
  and 4 if the grip is cut out.
- **budget** is what `taken` may rise to.
- Replies can be reordered and lost too. So ignore one for another ticket, or whose sequence isn't
  the highest so far, and have the handle drop its force if they stop.

### A budgeting handle

A handle that's far from the relay should budget, since only it knows its latest motion. With the
default options, the bench is then steady with 100 ms each way to the handle, and feels 1.5 N while
the wall pushes with about 2.3 N:

    tmp/bench --relay 127.0.0.1:9000 --handle-delay 100ms --budgeting

To write one, dial in with `G`, and start with no force and no budget each time that you do. Then do
this at every tick, as src/bench/spender.stet does in Stet:

    step = position - last_position
    work = dot(applied, step)                # what the hand took, in nanojoules
    if work > 0: taken += work
    else:        given -= work
    if applied != asked: softened += 1
    send g with position, applied, grip, asked, given, taken and softened

    if a newer E has come: force, budget = its force and its budget

    asked = force
    remaining = max(budget - taken, 0)
    applied = the largest share of asked for which dot(applied, step) <= remaining
    put applied on the hand

## Limits

The figures are from the bench, with the default options and 20 ms to the arm unless they say
otherwise. Delays are each way.

### Setting up

- **There's no sign-in,** so listen only on a network that you trust. The relay also takes a
  device's word for its forces, its motions and its grips.
- **A plain handle has to be close to the relay,** since its force is priced by its latest step. The
  bench is steady with 100 ms to the arm, or 10 ms to the handle. With 15 ms to the handle it swings
  by 25 mm until it's cut out in its fourth second, and with 30 ms by 125 mm, in the second that
  it's cut out. Losing 100 ms of the handle's packets at a time shakes it too.
- **Either kind of handle needs a fine, quiet position sensor, and a new reading for each sample.**
  One that measures in 55 µm steps shakes by 4 mm, and is cut out after 17 s. With 20 µm steps it's
  steady, though a plain one is still cut out after about 20 minutes. Noise with a standard
  deviation of 10 µm cuts a steady grip out after about 33 s. One that sends each position twice is
  cut out in its first second, so don't send faster than you measure.
- **Keep `--stale-after` above four times the delay to either device.** A sample's age includes the
  trip of the reply that it echoes, and at first it takes two round trips for a newer one to count.
  With less, samples are ignored, and the bench stops with `NotSeated`.
- **With 400 ms to the arm, the bench looks steady only because it never meets the wall.** The
  hand's reach is mostly over before the arm has joined.
- **A release from before the record's `by` column won't start** on data that has a row by a handle.

### Shaking that remains

- **Sliding along a wall can still shake.** All three axes share one balance, so a force whose
  friction resists the motion is free, even while it bounces the hand off the wall. That kept up a
  shake of 1 to 10 mm, depending on the speed and the friction. A cut-out doesn't catch it.
- **Large scales need a shorter delay.** They make the wall stiffer, until a free force can throw
  the handle back within one sample. With both scales at 400, the bench is steady with 20 ms to the
  arm, but swings by 16 mm with 50 ms. A cut-out doesn't catch that either, since no debt builds up.
- **An empty balance may be felt as a buzz,** as the force comes and goes with the hand's direction.

### The accounts and cut-outs

- **What's owed has no limit.** Forces that are already on their way can take the debt past
  `--debt-limit`, so with 30 ms to the handle the bench is cut out at 0.25 J and ends at about 1 J.
  And each grip has a mark of its own, so gripping again and again can build up any debt.
- **A grip that repays old debt can run it up again, on top of the limit,** since its mark stays
  where it was.
- **Lost samples of a plain handle or the arm can book energy that never was, either way.** The next
  sample's force is taken to have acted over all the missed motion, which can fill the balance or
  leave energy owed.
- **A long, steady grip can be cut out.** A force is free after a step with no motion, so a hand
  that trembles by a micrometer slowly runs up a debt. Even with a sensor that's exact to the
  micrometer, the bench is cut out after about 40 minutes against the wall, with either kind of
  handle, or 20 with a plain one that's 10 ms away.
- **A handle that restarts with the grip number that was cut out has to grip again.** The bench
  picks a random number each time.
- **A budgeting handle must keep to its budget itself.** The relay can't soften its forces, and can
  only cut it out once it has run up too much debt.
- **It gets at most one reserve per round trip,** since a budget is only topped up for what the
  relay has heard was taken. The default 50 mJ, with 100 ms each way, is a quarter of a watt.

### The arm's motion

- **Without `--max-step`, the arm can leap.** When the handle's packets are lost for a moment, the
  arm gets all the missed motion in one reply.
- **An arm that misses replies can still see a larger step,** since each reply counts whether or not
  it arrives. After missing nine, it may see ten times the limit. After a cut-out, such an arm may
  still be on its way to the last target.
- **The arm may still be moving after you let go,** or after the handle has fallen silent. Outside a
  cut-out, a move that was held back is made up to its end.
- **An arm that has just joined may follow motion from a moment before,** since the rule goes by
  when a distant handle's samples reach the relay.

## What's proved, and what's only tested

`stet prove --thorough` checks the proofs, and `stet test --thorough --scripts` runs the tests. Most
of the claims are in src/link_claims.stet.

**These are proved,** for every request, on all three axes and at every scale:

- The rules on [seats and samples](#seats-and-samples), [motion](#motion), [energy and
  forces](#energy-and-forces), [budgets](#budgets) and [cut-outs](#cut-outs) hold, and each reply
  has the right `feel`. The figure behind `held_back_um` is right too.
- Interventions are made, numbered and queued as [the record's rules](#the-record) say. One leaves
  the queue only after a save of its batch has succeeded, and adding a batch to the table leaves
  none of its keys without a record.
- No change to the store alters or removes a saved record, or lowers the count of runs. Both are
  checked at each change too. These proofs take the store's own code on trust.
- The rules get the scales and limits in the parsed options, and only requests that were decoded.
  The only replies that are sent are theirs, to whoever asked. Decoding a datagram can't panic.

**These are only tested:**

- **That the shaking stops is only tested.** It's tried on the bench, along one axis, with delays,
  and with scattered packets lost, reordered and repeated, and for a plain handle at several scales.
  No test tries it with `--max-step`. The limits on a sensor are tested with a plain handle, and
  were measured once with a budgeting one.
- Tests show that a save does add its batch, that it outlasts a power cut, that saves happen every
  100 ms and at the end, and that a hangup loses no record. If strace is installed, they also show
  that a slow disk holds up no force.
- Tests show that every request reaches the rules, that every reply is sent, and that a new ticket,
  which is random, differs from the old ones.
- Tests also cover parsing the options, the datagrams' layout, the feel that was lost (`lost_mn` and
  the percentages), and what `status` and `records` print.

Overflow is checked at run time, and the accounts' totals have 128 bits.
