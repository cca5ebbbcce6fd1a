# Notes

## Open questions about the spec
- **When does a delay that she reports the evening before begin?** Here it begins now if a running task
  takes hands. Otherwise it puts off the day's `start`, as it does before her first task.
- **Has a cook who works past midnight begun her morning?** Here she has. If she reports a task at 00:05
  she's expected to go straight on, so her warning comes only as the night passes.
- **Does her own delay cover her other days?** Here it's only for the day that she reports it on, since
  being held up tomorrow says nothing of today. A day that's waiting for that one moves with it.
- **Should wrong join codes be slowed down?** Here they aren't, and each gets 403, so a code as short as
  "tiffin-4821" could be guessed. Anyone who has the code can still take any name that's free.

## Rules that must always hold
1. No burner, pot or pair of hands is given two tasks at once.
2. No batch is larger than its pot.
3. A portion that was ordered without an ingredient is set aside before that goes in, and every
   other portion gets it.
4. The batches add up to exactly the portions ordered, tin by tin. Each portion goes through every
   step once and in order, with its share of each amount.
5. If the work that's left won't be done by pickup, the cook is told now. The forecast gives each task
   its full time, and starts none before now or during a delay that she reported. It counts on no
   work by hand while she has said that she's away.
6. A cook sees and changes only her own kitchen and days, and only the coordinator enters or
   deletes recipes and orders.
7. No order or recipe change is accepted that newly gives a tin an ingredient similar to one that it
   was ordered without.
8. If `JOIN_CODE` is set, nobody joins without it. It's never shown or logged.

## Other rules
- The coordinator decides which cook gets an order.
- Orders are fixed once cooking begins, since food that's in a pot can't be divided again. The day's
  times may still change.
- An order's `without` covers every dish in its tin. It's refused if one of those dishes can't do
  without the ingredient, or if no recipe at all has it, which is likely a misspelling.
- Only an ingredient whose whole name is in `without` is left out, ignoring case, spacing and invisible
  characters. Names are split into words at spaces and hyphens, and any dash counts as a hyphen. Two
  words are alike if they're equal, or one is the other plus "s" or "es". Two different names are
  similar if every word of one is alike to some word of the other. One with no words is similar to none.
- An order gets `similar_ingredient` if a dish in its tin has an ingredient that's similar to a name in
  its `without`, and isn't listed there itself. So does a recipe that gains such an ingredient for an
  order of today or later, begun or not. Every other refusal comes first, whichever day it's about.
- Stored orders are planned even if they have a similar ingredient. They have to be mended when their
  day is sent again, unless it has begun.
- A day's start and pickup are both on its date. Orders that the cook's kitchen can't make are
  refused, but orders that would only be late are accepted, with a warning.
- Until her first task starts, a day follows the current recipes and kitchen, so its tasks' ids may
  change. After that it keeps the ones that it began with, unless she resets it.
- A recipe can't be deleted, or an ingredient made compulsory, while orders for today or later that
  haven't been begun need it otherwise. A change of kitchen is always accepted, and a day that it
  makes impossible shows why, to the cook and in the overview.
- A change to a recipe may leave a day impossible too, if a portion outgrows her pots, and so may a
  reset, if a recipe was deleted after she began. The reason is shown in the same way.
- While an order for today or later goes without an ingredient, begun or not, a change to its recipe
  can't both take that out of a step and give the tin a new one. To rename it, save the new recipe under
  a spare name, add the new ingredient to those orders' `without`, and then change the real one.
- A recipe may gain an unrelated ingredient after orders are in. So if "garlic" is removed in one
  change and "lasun" is added in another, an order without garlic gets lasun.
- Amounts are rounded up to a hundredth.
- A dish is divided evenly, into batches of whichever pot's size gets the tins ready soonest.
- Any pot that's large enough will do. A griddle or a pressure cooker can't be told apart.
- A batch takes the smallest empty pot that fits, and keeps it until its tins are filled.
- Portions that are set aside wait in a bowl, and then get the rest of the recipe in a pot of their
  own. Bowls never run out.
- Portions that differ in a recipe's first step start as separate batches, with no setting aside.
- A step is never skipped, even if all that it adds is left out.
- If a task's `leave_out` isn't empty, its `text` begins with those names in that order, as in "Leave
  out garlic, chilli. Fry the garlic". The recipe itself reads back as it was written.
- Simmering takes no hands, even to put the pot on or turn it off. A recipe should give anything that
  takes real time a `mix` or `stir` step of its own.
- Setting aside takes a minute. Filling takes ten seconds a portion, and a minute to rinse the pot.
- The cook may start any task that's ready and has its equipment free, even early, and not only the
  one that's offered. Doing so ends any delay that she reported for herself.
- Until she reports a task's start, end or delay on the day's own date or later, no waiting task is
  forecast before the day's `start`. After that she's expected to go straight on.
- A task keeps its equipment until it's reported done. If it's overdue, the forecast expects it to end
  at any moment, and a delay is counted from now.
- Her own delay also delays every running task that takes hands, in any pair, as if she had reported
  those minutes for each. Simmering and resting go on. Coming back early doesn't take those minutes off.
- Finishing exactly at pickup isn't late.
- A cook has to finish or reset one day before she starts another. Until then, her other days are
  forecast from when that one is expected to end.
- The coordinator may delete a day at any time. She can't remove herself, or a cook who has orders for
  today or later. Removing a cook deletes her kitchen and past days, which are otherwise kept.
