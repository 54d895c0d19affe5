# Reviews

## 2027-01-09, of 1185823
No bug was found.

### What was tried
- 120,000 random plans through the built program, with up to four shelves for an item, breaks, dead
  batteries, each radio fault, vans, arrivals, and extreme speeds and lengths. None panicked or hung.
  A separate checker read each report for units that add up, stock, units called missing too soon,
  the order of rows, handovers, timesheets, paces and late orders. It also ran each proposed lineup
  as a plan of its own, and got the same as the report's reruns.
- 10,000 plans with one shelf for each item. Each got the same report as at 73d29e5, before an item
  could have more.
- About 80 odd inputs: repeated keys, numbers at and over their limits, misspelt fields, names in
  other scripts, other encodings, extreme seeds, and a plan that's cut short or given twice. Also a
  link, a folder, a full disk, and a report piped back in. Each was read rightly, or refused with
  the right exit code.
- Large plans. 20 pickers and 1,000 orders take 1 to 3 s, 960,000 units 17 s, and 300 pickers 28 s.

### For the owner to decide
None of these breaks a written rule, but each could hurt a user. The likeliest is first.

1. **A short dead battery can send an order out empty, though a later shelf has the item.** Ann's
   battery dies for 5 s as she reaches for the empty display. All 6 milks are flagged for recount,
   none is in the cart, and she walks past the full shelf at 40 m. The order counts as on time.
   README.md and NOTES.md say so. But the recount rule was settled before an item could have a
   second shelf, and the ticket for that doesn't mention it. Should she count the cart and carry on?

       {"line_metres": 60, "vans": [{"name": "N", "leaves": 300}],
        "shelves": [{"item": "milk", "at": 3, "stock": 0}, {"item": "milk", "at": 40}],
        "pickers": [{"name": "Ann", "speed": 1, "dead_batteries": [{"at": 7, "seconds": 5}]}],
        "orders": [{"name": "A", "items": {"milk": 6}, "van": "N"}]}

2. **A break that's due while someone is already away is added on the end.** No page says so. With
   breaks of 3600 s at 0 and 600 s at 1800, as for someone who starts late, Away is 1:10:00 and not
   1:00:00. A 60 s break that's listed twice gives 0:02:00, and one within a 300 s dead battery
   gives 0:06:00. Dead batteries that overlap count once. Should breaks too?
3. **An order that's at packing in time can be called late.** A cart reaches packing at 17 s, for a
   van at 60 s, but everyone's radio is out from 15 s to 135 s. It's late by 0:01:16, since it's
   finished only when the desk confirms it. NOTES.md says so, but the report doesn't show the cause.
4. **A guessed pace can make the proposed lineup worse.** On a 100 m line with its one shelf at the
   end, Ann (1.1 m/s, 30 s a pick) is behind Bo (1 m/s, 5 s), and there are two orders of one unit.
   She never picks, so she gets 95.9 s where she'd need 120.9 s, and is proposed for the front. The
   report owns up to the guess, and says 0:02:36 instead of 0:01:55. The owner chose this before.
5. **A radio that flickers can still stop the whole line.** Each gap between outages starts the 30 s
   again, even if no message gets through in it. Give Ann, who's ahead of Bo, an outage of 29.5 s
   every 30 s from 5 s, 60 times. With two empty orders, a 100 m line and both at 1 m/s, she keeps
   her cart, and the shift takes 0:31:16. With outages of 28 s, it takes 0:02:33.
6. **Two kinds of plan within the limits take minutes, and README.md warns of neither.** No real
   warehouse is likely to have them. With `max_delay_seconds` of 600, 20 pickers and 1,000 orders
   take 114 s. One order of 20,000 different items takes 68 s, and one of 50,000 was stopped after
   200 s.

## 2027-01-09, a second review, of 0ed29f5
One bug was found, which is slowness with a large team. No wrong answer was found.

### What was tried
The review above checked each report against the rules. This one looked at the times, and at what
people do on the floor.
- 10,000 one-picker plans against times and units that were worked out separately. Three pickers'
  handover points settle at 50 m and 150 m of 300 m, as a bucket brigade's should.
- 30,000 pairs of plans that should agree: lists shuffled, outages split in two and dead batteries
  listed twice; lengths and speeds ten times as great; and the same day an hour later. All did.
- 10,000 plans in which some pickers are gone for good, by a break, a battery or their radio. The
  rest always finished without them. In 10,000 more, with breaks and a mildly faulty radio, nothing
  was flagged for recount.
- Hundreds of ties among vans, urgent orders and shelves, and 70 pickers with two speeds. All kept
  their order.
- Invisible characters and terminal escapes in names, exponents, deep nesting, no orders, a slow
  pipe, odd file names, closed input and output, and 100,000 orders (22 s).

### The bug
**A radio that stays out after the shift has ended costs minutes, and changes nothing.** A plan can
only say that a handheld's radio breaks for good by giving it a very long outage. Here the last of
100 pickers loses theirs ten minutes into a shift of 0:32:32.

    python3 -c 'import json; team = range(1, 101); print(json.dumps({
      "line_metres": 1000, "shelves": [{"item": "milk", "at": 500}],
      "pickers": [{"name": f"P{i}", "speed": 1} for i in team],
      "orders": [{"name": f"O{i}", "items": {"milk": 1}} for i in team],
      "radio": {"outages": [{"at": 600, "seconds": 999999, "picker": "P100"}]}}))' | tmp/main -

It should take about a second, as it does with `seconds` of 7200, since both outages outlast the
shift and the two reports are the same, byte for byte. It takes over two minutes, and prints nothing
meanwhile. README.md doesn't warn of this. A smaller team suffers less:

| Pickers, and as many orders | `seconds` of 7200 | 86400 | 999999 |
|-|-|-|-|
| 20 | 0.1 s | 0.6 s | 8 s |
| 50 | 0.3 s | 4 s | 36 s |
| 100 | 0.9 s | 11 s | 143 s |

### For the owner to decide
These are beside the six above. None clearly breaks a written rule. The likeliest is first.

1. **On a quiet day, the slowest picker can get every order, and the report keeps that lineup.** Bo
   is last, so he takes both orders, and both are late. Ann is three times as fast, but never pushes
   a cart, so she's "not measured" and stays first: "That's the lineup that was used." With the two
   swapped, neither order is late. Each rule is written down, but the one that puts an unmeasured
   picker first was settled before orders could arrive during a shift.

       {"line_metres": 100, "shelves": [{"item": "milk", "at": 50}],
        "pickers": [{"name": "Ann", "speed": 1.5}, {"name": "Bo", "speed": 0.5}],
        "vans": [{"name": "N", "leaves": 120}, {"name": "S", "leaves": 720}],
        "orders": [{"name": "A", "items": {"milk": 1}, "van": "N"},
                   {"name": "B", "items": {"milk": 1}, "van": "S", "arrives": 600}]}

2. **A slip in a second shelf's name makes it another item, with no warning.** With an empty shelf
   of `milk` and a full one of `Milk`, or of `milk` and a space, an order's milk is called missing.
   So it is with two spellings of `crème` that look alike, one with a combining accent. Should
   names that are so alike be refused?
3. **Everyone who's idle goes for one parked cart, and nobody is left for a new order.** Four
   pickers at 1 m/s have a 200 m line and two empty orders, and the last of them takes a 900 s break
   at 200 s. If the second order arrives at 200 s, it starts at 0:03:20. If at 201 s, it starts at
   0:06:38, as all three have walked 198 m and back. NOTES.md says that they don't turn back.
4. **An order can be finished and on time while its cart is still held.** The desk has the list, but
   its answer is lost. Here the order is finished at 0:00:22, yet the first line says "Finished 1
   order in 0:01:04", and Bo hands the cart to Ann at 0:01:02, after its van has left. If the outage
   names nobody, that line says 0:10:23. NOTES.md says that an order is finished, and that its
   picker stops waiting, when the desk confirms it. Those are two moments. Which counts for the van?

       {"line_metres": 20, "shelves": [], "vans": [{"name": "N", "leaves": 30}],
        "pickers": [{"name": "Ann", "speed": 1}, {"name": "Bo", "speed": 1}],
        "orders": [{"name": "A", "items": {}, "van": "N"}],
        "radio": {"outages": [{"at": 22.2, "seconds": 600, "picker": "Bo"}]}}
