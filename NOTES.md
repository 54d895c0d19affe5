# Notes

## Open questions about the spec
None.

## Rules that must always hold
These hold through any breaks, dead batteries, outages and lost messages, and whoever leaves the
line.
1. Two pickers are never responsible for one cart, and only the responsible one moves or fills it.
2. Every order is finished in the end, with just its own units. Each unit that was ordered ends up
   picked, declared missing or flagged for recount, and only one of those.
3. The list tells the truth: a unit called picked is in the cart, one is called missing only if
   every shelf of its item has run out, and no customer gets a unit twice.
4. No shelf gives more units than its stock.
5. Pickers never pass one another with carts.
6. A proposed lineup has every picker once, from slowest to fastest by pace. No pace is cut short,
   one that isn't called a guess is wholly measured, and time spent blocked counts neither for nor
   against anyone.
7. In one wait for their handheld, nobody holds a cart through over 30 s of their own outages.
8. Each order starts once, never before it arrives, and never while the chosen rule puts another
   waiting order first.
9. An order is called late exactly when it's finished after its van leaves.
10. A break that lies within another of the same picker's changes nothing.
11. How long an outage outlasts the shift and its reruns changes neither the report nor the time
    that it takes.

## Other rules that a user would notice
- Time moves in steps of 0.1 s.
- An order can start in the very step that it arrives. Urgency counts the units that were ordered,
  whatever is in stock.
- No shelf is restocked.
- An order has to spell an item exactly as its shelves do.
- A picker who walks back takes the first cart that's parked or held by someone earlier in the
  lineup. That person first finishes the unit in hand, and any wait for their handheld.
- A break waits for the same things, so a radio outage can put it off until its picker leaves the
  line. It then lasts its full length.
- Breaks that only touch aren't joined, and nor are those that overlap only because one had to wait.
  Each is taken in full. A dead battery that begins during a break runs alongside it.
- The 30 s before someone leaves for an outage begin once they have hold of the cart. Time that two
  of their outages share counts once. A pick that's half done is begun again.
- A break or dead battery can run while someone is off the line for an outage, and counts as Away.
  They come back when all are over. Anyone who left for a break or a battery comes back when that's
  over, even during an outage.
- A message that would arrive during an outage is counted as lost when it's due, so not at all if
  the shift has ended by then.
- A dead battery stops its picker at once. It wipes the handheld's lists, but not its timings.
- Someone who leaves parks their cart where it stands, and comes back in at packing. Unless their
  battery died, their handheld keeps the cart's list until someone takes it.
- A picker who's held up by a parked cart leaves their own and takes that one.
- Taking a shelf's last unit doesn't show that it's empty. That takes one more reach, if the order
  still needs a unit.
- In "Units to follow up", items whose first shelves are at one place go as the order names them.
- A picker waits at packing until the desk has confirmed the order.
- Waiting at the start for room counts as Blocked if an order is waiting, and waiting for one's
  handheld as Radio.
- Someone who has set off for a parked cart doesn't turn back for an order that arrives.
- Waiting for a teammate's cart counts as Radio while they wait for their handheld, whatever the
  cause, and as Handover while they finish a pick or take hold of the cart.
- In "Handover points", the median of an even count is halfway between the middle two.
- Pickers who tie on pace keep their order. With no orders, every pace is "not measured", and none
  is called a guess.
- Someone who held a cart but never moved it counts as never having pushed one.
- The proposal is made after the shift, once every handheld has heard every other's timings. No
  outage affects those last messages, and they aren't in the report's count.
- Each rerun with the proposed lineup has the same seed, and each picker keeps their breaks and
  faults.
