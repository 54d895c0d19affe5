# Notes

## Open questions about the spec
- **Who is responsible for a cart while its pick list is in the air, or on a dead handheld?** No
  protocol can move a list over a lossy radio with neither a gap nor an overlap. We chose the gap:
  two pickers are never responsible at once, and a cart stands still until somebody is.
- **What is "pace"?** The ends of the line may have more picks or more walking than each other, so
  raw metres a minute would rank the zones and not the people. We take it as the time that a picker
  would need for an average order alone, from their measured walking and picking.
- **Is a proposed lineup put to use?** The spec only says "propose", so a shift keeps its lineup.

## Rules that must always hold
1. Two pickers are never responsible for one cart, and only the responsible one moves or fills it.
2. Each ordered unit ends up picked, declared missing or flagged for recount, and only one of those.
3. The list tells the truth: a unit called picked is in the cart, one called missing wasn't on the
   shelf, and no customer gets a unit twice.
4. Pickers never pass one another with carts.
5. A proposed lineup has every picker once, from slowest to fastest by measured pace, and time spent
   blocked doesn't count against anyone.
6. Breaks, dead batteries and lost messages only delay orders. Every order is finished in the end.
