# Grocery Bucket Brigade

This program simulates a shift in a grocery warehouse, so that a manager can see when the orders
would be finished, and in what order the pickers should stand.

The pickers work as a *bucket brigade*. They push their carts along one line of shelves to packing,
and never pass each other. Whoever finishes an order walks back and takes over the previous picker's
cart, and so on down the line, until the first picker starts a new order. Each picker has a
handheld, and the handhelds pass the pick lists to each other over an unreliable radio. They also
time their pickers, and propose a better *lineup*, which is the pickers' order along the line.

## Run a shift
You give the program a *plan*, which lists the shelves, the pickers and the orders, and it prints a
report. In this plan, Ann starts behind Bo, though she's twice as fast, and there are only two
milks.

```sh
stet build
tmp/main - <<'PLAN'
{
  "line_metres": 30,
  "shelves": [{"item": "eggs", "at": 6}, {"item": "milk", "at": 21, "stock": 2}],
  "pickers": [{"name": "Ann", "speed": 1}, {"name": "Bo", "speed": 0.5}],
  "orders": [
    {"name": "A", "items": {"milk": 1, "eggs": 2}},
    {"name": "B", "items": {"milk": 3}},
    {"name": "C", "items": {"eggs": 1}}
  ]
}
PLAN
```

This is the whole report.

```text
Finished 3 orders in 0:02:35.
Units: 5 picked, 2 missing, 0 to recount.
Messages: 471 sent, 0 lost.

Finished orders
Order  Started  Finished  By  Picked  Missing  Recount
A      0:00:00   0:01:17  Bo       3        0        0
B      0:00:04   0:01:23  Bo       1        2        0
C      0:01:32   0:02:35  Bo       1        0        0

Units to follow up
Order  Item  Missing  Recount  Of those, in the cart
B      milk        2        0

Handovers
   Time  Order      At  From  To  Why
0:01:18  B      28.6 m  Ann   Bo  met
0:01:46  C       6.9 m  Ann   Bo  met

Handover points
From  To  Count  Nearest  Median  Farthest
Ann   Bo      2    6.9 m  17.8 m    28.6 m

Pickers' time
Picker  Working  Blocked  Walking  Handover    Radio     Away     Idle
Ann     0:00:50  0:00:37  0:00:14   0:00:04  0:00:00  0:00:00  0:00:48
Bo      0:02:04  0:00:00  0:00:24   0:00:06  0:00:00  0:00:00  0:00:00

Proposed lineup, from the start of the line
Picker  Pace for an average order
Bo                         71.7 s
Ann                        41.7 s
With that lineup the shift takes 0:01:58 instead of 0:02:35,
and pickers are blocked for 0:00:05 instead of 0:00:37.
```

The `-` reads the plan from standard input. You can name a file instead, such as this longer plan,
which has a break, a dead battery and a bad radio.

```sh
tmp/main examples/morning.json
tmp/main examples/morning.json --seed 7
```

The seed chooses which messages are lost, repeated or delayed, and is 1 unless you give another. The
same plan and seed always give the same report. The exit code is 2 for a wrong plan or option, and 3
if the report can't be written.

## Read the report
Times are hours, minutes and seconds, and places are metres from the start of the line. A table that
would have no rows is left out.

- **Finished orders** says when each order started and finished, and who brought it to packing. Each
  unit is picked, or missing because its item ran out, or flagged for recount because a fault left
  it unknown whether it's in the cart.
- **Units to follow up** lists the units that are missing or flagged. Here, A took one of the two
  milks, so B is two short. The last column says how many flagged units a recount would find.
- **Handovers** lists each time that a cart changed hands, and why. At 0:01:18, Bo had finished A
  and walked back, so he met Ann and took B from her.
- **Handover points** shows where each pair of pickers tends to meet. It leaves out carts that were
  taken while parked.
- **Pickers' time** says where each picker's shift went. Ann was *Blocked* for 37 s, which means
  that the cart ahead was in her way. *Working* is pushing or picking, *Walking* is going without a
  cart, and *Handover* is taking one. *Radio* is waiting for a handheld, *Away* is a break or a dead
  battery, and *Idle* is having nothing to take.
- **Proposed lineup** runs from the slowest picker to the fastest, by pace. A *pace* is the time
  that a picker would need for an average order alone, from their measured walking and picking. It
  leaves out time spent blocked.

The lineup is only proposed, so a shift keeps the one that it began with. If the two differ, the
last lines give a *rerun*, which is the same shift with the proposed lineup. Here it would take
0:01:58 instead of 0:02:35. If the plan has vans, the report also says which orders miss them.

A picker who never pushed a cart is taken to walk at their speed in the plan. One who never picked
is given the team's average time for a pick, so they may be ranked wrongly. Either way, one line
under the proposed lineup says that their pace is a guess.

## Write a plan
A plan is JSON. The aisles are one path that runs one way, and a place is given in metres from its
start. Packing is at the end. Times are seconds into the shift. This plan uses more of the fields.

```json
{
  "line_metres": 60,
  "shelves": [
    {"item": "eggs", "at": 12},
    {"item": "milk", "at": 41.5, "stock": 2},
    {"item": "milk", "at": 3, "stock": 1}
  ],
  "pickers": [
    {"name": "Ann", "speed": 1.2, "breaks": [{"at": 40, "seconds": 60}]},
    {"name": "Bo", "speed": 0.7, "pick_seconds": 8, "dead_batteries": [{"at": 25, "seconds": 90}]}
  ],
  "vans": [{"name": "North", "leaves": 300}],
  "orders": [
    {"name": "A", "items": {"eggs": 2, "milk": 1}},
    {"name": "B", "items": {"milk": 2}, "van": "North", "arrives": 30}
  ],
  "radio": {"loss_percent": 20, "outages": [{"at": 10, "seconds": 15, "picker": "Bo"}]}
}
```

| Field | Meaning | Default |
|-|-|-|
| `line_metres` | the length of the line | |
| `shelves` | each shelf's `item`, and the place that it's `at` | |
| `orders` | each order's `name`, and how many units of its `items` it wants | |
| `cart_metres` | how close two carts can get | 1 |
| `pick_seconds` | the time to pick a unit, which a picker can override | 5 |
| `handover_seconds` | the time to take a cart | 2 |
| a shelf's `stock` | how many units it has | it never runs out |
| `pickers` | the lineup, from the start of the line | |
| a picker's `speed` | metres a second with a cart. They walk twice as fast without one | |
| a picker's `breaks`, `dead_batteries` | when they leave, and for how long | none |
| `vans` | each van's `name`, and when it `leaves` | none |
| an order's `van` | the name of one of those | none |
| an order's `arrives` | the earliest that it may start, which can be after its van leaves | 0 |
| `start_orders` | `"as_listed"` or `"by_urgency"` | `"as_listed"` |
| `radio.loss_percent`, `radio.repeat_percent` | 0 to 99 | 0 |
| `radio.max_delay_seconds` | each message is delayed at random by up to this | 0 |
| `radio.outages` | when one picker's radio is silent, or with no `picker`, everyone's | none |

A picker's breaks that overlap in the plan, even through a chain, are one break, from the earliest
start to the latest end. If it has to wait, it still lasts that long. A break that's due during a
dead battery follows it in full.

Metres and speeds can have two decimal places, and seconds one. No number can be over a million, and
a plan that's over one of these limits is refused too.

| What | At most |
|-|-|
| `pick_seconds`, the plan's or a picker's | 600 |
| `radio.max_delay_seconds` | 600 |
| `line_metres` | 10000 |
| the units of all orders together | 1000000 |

A day with 20 pickers and 1,000 orders takes a few seconds to simulate. Very heavy loss is slow to
simulate: at 99%, a large shift can take minutes. Waiting for orders is simulated too, so with 20
pickers, arrivals that are spread over the full million seconds take about ten seconds. Very long
delays, and orders of many thousands of different items, are slow to simulate too, and can take
minutes.

For a radio that's broken for good, give it a very long outage. How long that outlasts the shift and
its reruns changes neither the report nor the time that it takes.

## Items on several shelves
`shelves` can list an item any number of times, in any order, each with its own `at` and `stock`.
Two shelves of one item at the same place make a plan wrong. So do two shelves whose item names
differ only in the capitals A to Z, in spaces at either end, or both. Other near misses, such as
accents, make separate items.
- A picker takes an item from the first of its shelves that the cart reaches. If that turns out to
  be empty, what's still needed is picked at the next, and so on. Other items are picked on the way.
- Finding a shelf empty takes one pick's time, and is timed as a pick. Each order finds out for
  itself, even if an earlier one emptied the shelf.
- What's still needed is missing once the item's last shelf is found empty.
- Items at one place are picked in the order that the order names them.

"Units to follow up" has at most one row for an order's item, which counts all of its shelves. An
order's rows go by each item's first shelf.

## Orders and vans
An order is *waiting* from when it arrives until it starts. A cart gets one of the waiting orders as
it enters the line, and keeps it. Choosing takes no time and sends no messages.
- `as_listed` takes the first that's listed.
- `by_urgency` takes the one whose van leaves first, even if that time has passed, and orders with
  no van come last. Ties go to the fewest units, and then to the first listed.

Urgency is a simple rule, which may not give the fewest late orders.

A picker who's at the start with no order waiting stays there, and that counts as Idle, even if
there's no room. They still take their breaks, and everyone who's idle goes for a parked cart.
Waiting for orders doesn't affect a pace. In any plan, if several stand at the start, the last in
the lineup goes first.

An order is *late* if it's finished after its van leaves, even by 0.1 s. It's still picked in full.
Missing or flagged units don't make it late, and an order with no van never is.

For its van, an order is finished when the desk records it, whenever its picker hears of that. So a
slow radio can make it late. The report's first line gives when the last cart leaves the line, which
can be later than the last order's finish.

The report lists orders in the order that they started. If the plan has a van, it says more.
- It counts the vans' orders that were on time, and those that were late.
- It has a table "Vans", by leaving time, and a table "Late orders", with "Late by" rounded up to a
  second.
- If the proposed lineup differs, it says how many are late with that. The rerun keeps
  `start_orders`, and chooses its orders afresh.
- If orders start as listed, it says how the shift goes with the proposed lineup and `by_urgency`,
  even when that's no better. That's one more run, with the same seed.

An unknown van, two vans with one name or any other `start_orders` makes a plan wrong.

## How the handhelds and the desk work
A picker is *responsible* for a cart while their handheld has its list and a lease that hasn't run
out. A dispatch desk gives out new orders, and renews each lease for 30 s whenever it hears a
report. A picker who takes a cart scans it, and their handheld asks for the list until it comes. The
handheld that has it gives it up and sends it straight over. If that one is dead or out of reach,
the desk waits for the lease to run out and sends its own copy, with each open unit up to the cart's
place flagged for recount. A unit is *open* until it's picked, missing or flagged. An item's open
units count as being at the first of its shelves that the desk hasn't heard is empty. Once flagged,
they're never picked, even at a later shelf, since they may be in the cart already. The desk and the
handhelds all read the same clock.

Within one unbroken wait for their handheld, all the time that an outage names a picker is added up.
When that reaches 30 s, they park their cart and leave the line. A gap between outages only pauses
the count, which starts afresh when the wait ends. A teammate takes the cart, and the report gives
the reason as `no radio`. They come back in at packing once no outage names them, and their time off
the line counts as Radio. Nobody leaves for an outage that names no picker, or for lost or slow
messages.

## What's proved, and what's tested
These are proved for any plan that the command accepts, however messages are lost, repeated or
delayed, and whenever people take breaks or batteries die.
- **One responsible picker.** A cart never has two responsible pickers, or two people holding it,
  though it can have none for a while. It's moved or filled only while the picker who holds it is
  responsible for it, and leaves the line only once the desk has finished its order.
- **Every unit is accounted for.** When a shift ends, every order is finished, and each unit that
  was ordered is counted once, as picked, missing or flagged for recount. No cart has an item that
  its own order didn't ask for.
- **Picked means in the cart.** A finished cart has every unit that's called picked, and never more
  than was ordered. Any other unit in it is flagged for recount. A flagged unit may not be there.
- **A recovery spares the items ahead.** When the desk sends its own copy of a list, it flags no
  item whose shelf is still ahead of the cart. For an item on several shelves, only the first that
  the desk hasn't heard is empty counts, so it can be flagged though a later shelf has it.
- **Missing means sold out.** A unit is called missing only if every shelf of its item has run out.
- **No shelf gives more than its stock.** Each unit in a cart came off a shelf of that item, with
  the cart at that shelf's place, and a shelf loses just those units.
- **No passing.** Each cart, and whoever holds it, stays at least a cart's length behind every cart
  that entered the line before it.
- **Orders start in their turn.** Each starts once, never before it arrives, and never while the
  plan's rule puts another waiting order first. That it starts as soon as it can is only tested.
- **Late means late.** The late orders are just those whose recorded finish is after their van
  leaves. Each is listed once, in the order that they started. How late they are is only tested.
- **The lineup.** It has each picker once, from slowest to fastest, by the final timings on each
  picker's own handheld. If there are any orders, everyone has a pace.
- **Blocked time is left out.** Each pace is just what that picker's speed and pick time in the plan
  give, rounded to 0.1 s, unless it's called a guess.
- **Guesses are owned up to.** A pace is called a guess just if its picker's handheld timed no
  pushing, or timed no pick though units were ordered. Their speed in the plan stands in for the
  first, and the team's time for a pick for the second.
- **No pace is cut short.** The plan's limits keep each pace, even a guess, small enough for the
  program to work out in full.
- **Outages are silent.** The radio drops each message whose sender is in an outage, or that's due
  to arrive in its receiver's. That the radio is told the right sender, and hands each message over
  when it's due, is only tested.
- **A silent handheld doesn't hold a cart.** A picker lets go of their cart once outages that name
  them have taken up 30 s of one wait for their handheld, whatever gaps there are between those.
  That they leave no sooner, and when they come back, are only tested.

The main claims are on `Shift`, `run`, `Shift.tick` and `Shift.take_turn` in src/shift.stet, and on
`Shift.proposal`, `Backlog`, `late_orders`, `Desk.receive` and `Radio`.

The proofs stop short in these ways.
- They don't say that a shift ends, that anyone makes progress, or that nothing panics. Indexes,
  overflow and a few conditions, such as that only the front cart leaves, are checked at run time.
- They take each order's recorded start and finish on trust. It's only tested that those times are
  right, and that an order isn't finished before its cart reaches packing.
- They don't limit how often a list is recovered, and so how many units are flagged.
- They begin with the plan as it was read, and end with the finished shift, its proposal and its
  late orders. Nothing is proved about the report, or that the plan is what its JSON says, which
  includes gathering each item's shelves.
- The rules on paces leave out a shift with 36,000 years of picking in it, or of one person's
  pushing. That's far too long to simulate.

These are only tested, on random shifts with all kinds of faults.
- A shift ends, and the handhelds then agree on the timings.
- How long an outage outlasts a shift doesn't change its report.
- Without dead batteries or radio faults, nothing is flagged for recount.
- A unit is picked only once its item's earlier shelves have run out.
- Without dead batteries or radio faults, each order gets what a walk down its items' shelves would
  give, and the shift has as many picks.
- Nobody starts an order while someone later in the lineup stands at the start for one.
- The records of handovers, their reasons, each order's start and finish, each picker's time and who
  is off the line for an outage fit what an onlooker sees on every tick (src/records.tests).
- Each cell of the report says what those records and the lists do, and each guess has its line
  (src/report.tests).

One plan is tested with random breaks, to see that a picker is away for as long as their breaks
cover, and that a break within another changes nothing in the report. Which shelves' names are too
alike is tested on random names.

The rest is tested by examples. That covers reading the plan, the radio's other faults and its
counts, the report's layout, the exit codes, that ties keep their order, that each rerun has the
right lineup, rule and seed, that the desk hears of an empty shelf, that handover points settle, and
how long large plans take (test/scaling.py).

## Find your way around the code
`stet prove` proves the claims, and `stet test --scripts` runs the tests. NOTES.md has the rules
that must always hold, and the finer ones that this page leaves out.

| Files in src/ | What's there |
|-|-|
| main, report | the command, and the report that it prints |
| plan, plan_file | a plan, and how it's read from JSON |
| shift, lane, timesheet | the people and the carts. shift's parts have walking, picking, absences and the proposal |
| handheld, desk, messages, pick_list | the rules that the handhelds and the desk follow, and what they send |
| network, radio, airwaves | the simulated network |
| backlog, lateness, pace | which order starts, which are late, and the paces and the lineup |
| custody, ledger, freshness, true_pace, shift_terms | the reasons and terms for the proofs, which never run |

A module's tests are beside it, and rules.tests and records.tests watch random shifts. The tests in
src/end_to_end/ run the command, with a file for each subject, and the scripts in test/ run the
built program on large plans.
