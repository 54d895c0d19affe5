# Reviews

## 2027-01-09, of 1185823
No bug was found.

### What was tried
- 120,000 random plans through the built program, with up to four shelves for an item, breaks, dead
  batteries, each radio fault, vans, arrivals, and extreme speeds and lengths. None panicked or hung.
  A separate checker read each report for units that add up, stock, units called missing too soon,
  the order of rows, handovers, timesheets, paces and late orders. It also ran each proposed lineup
  as a plan of its own, and got the same as the report's reruns.
- 10,000 plans with one shelf for each item. Each got the same report as at 73d29e5, before an item
  could have more.
- About 80 odd inputs: repeated keys, numbers at and over their limits, misspelt fields, names in
  other scripts, other encodings, extreme seeds, and a plan that's cut short or given twice. Also a
  link, a folder, a full disk, and a report piped back in. Each was read rightly, or refused with
  the right exit code.
- Large plans. 20 pickers and 1,000 orders take 1 to 3 s, 960,000 units 17 s, and 300 pickers 28 s.

### For the owner to decide
None of these breaks a written rule, but each could hurt a user. The likeliest is first.

1. **A short dead battery can send an order out empty, though a later shelf has the item.** Ann's
   battery dies for 5 s as she reaches for the empty display. All 6 milks are flagged for recount,
   none is in the cart, and she walks past the full shelf at 40 m. The order counts as on time.
   README.md and NOTES.md say so. But the recount rule was settled before an item could have a
   second shelf, and the ticket for that doesn't mention it. Should she count the cart and carry on?

       {"line_metres": 60, "vans": [{"name": "N", "leaves": 300}],
        "shelves": [{"item": "milk", "at": 3, "stock": 0}, {"item": "milk", "at": 40}],
        "pickers": [{"name": "Ann", "speed": 1, "dead_batteries": [{"at": 7, "seconds": 5}]}],
        "orders": [{"name": "A", "items": {"milk": 6}, "van": "N"}]}

2. **A break that's due while someone is already away is added on the end.** No page says so. With
   breaks of 3600 s at 0 and 600 s at 1800, as for someone who starts late, Away is 1:10:00 and not
   1:00:00. A 60 s break that's listed twice gives 0:02:00, and one within a 300 s dead battery
   gives 0:06:00. Dead batteries that overlap count once. Should breaks too?
3. **An order that's at packing in time can be called late.** A cart reaches packing at 17 s, for a
   van at 60 s, but everyone's radio is out from 15 s to 135 s. It's late by 0:01:16, since it's
   finished only when the desk confirms it. NOTES.md says so, but the report doesn't show the cause.
4. **A guessed pace can make the proposed lineup worse.** On a 100 m line with its one shelf at the
   end, Ann (1.1 m/s, 30 s a pick) is behind Bo (1 m/s, 5 s), and there are two orders of one unit.
   She never picks, so she gets 95.9 s where she'd need 120.9 s, and is proposed for the front. The
   report owns up to the guess, and says 0:02:36 instead of 0:01:55. The owner chose this before.
5. **A radio that flickers can still stop the whole line.** Each gap between outages starts the 30 s
   again, even if no message gets through in it. Give Ann, who's ahead of Bo, an outage of 29.5 s
   every 30 s from 5 s, 60 times. With two empty orders, a 100 m line and both at 1 m/s, she keeps
   her cart, and the shift takes 0:31:16. With outages of 28 s, it takes 0:02:33.
6. **Two kinds of plan within the limits take minutes, and README.md warns of neither.** No real
   warehouse is likely to have them. With `max_delay_seconds` of 600, 20 pickers and 1,000 orders
   take 114 s. One order of 20,000 different items takes 68 s, and one of 50,000 was stopped after
   200 s.
