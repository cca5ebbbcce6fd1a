# Notes

## Open questions about the spec
- **What happens to portions that are set aside?** The spec doesn't say. Here they wait in a bowl,
  and then get the rest of the recipe in a pot of their own. Bowls are assumed never to run out.
- **Who decides which cook gets an order?** Here the coordinator does.
- **May orders change once cooking has begun?** Here they may not, since food that's in a pot can't
  be divided again. The pickup time may.

## Rules that must always hold
1. No burner, pot or pair of hands is given two tasks at once.
2. No batch is larger than its pot.
3. A portion that was ordered without an ingredient is set aside before that goes in, and every
   other portion gets it.
4. The batches add up to exactly the portions ordered, tin by tin.
5. If the work that's left won't be done by pickup, the cook is told now.
6. A cook sees and changes only her own kitchen and days, and only the coordinator enters recipes
   and orders.
