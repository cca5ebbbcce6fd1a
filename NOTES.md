# Notes

## Open questions about the spec
- **Should a start be refused while the pot that it was offered isn't yet reported empty?** Here it isn't, if
  another will do, since she may start any task that has its equipment. But that isn't the start that she
  was offered, so rule 13 doesn't cover it. She has to report that pot's filling or emptying first.
- **Should `optional`, `without`, `leave_out` and a task's `text` show an ingredient's joiners too?** Here they
  don't, since the ticket names only `adds` and `add`. So "Leave out …" can still misspell a Marathi name.

## Rules that must always hold
1. No burner, pot or pair of hands is given two tasks at once.
2. No step is done, or forecast, in a pot of the wrong kind or one that's too small for its batch.
3. A portion that was ordered without an ingredient is set aside before that goes in, and every
   other portion gets it.
4. The batches add up to exactly the portions ordered, tin by tin. Each portion goes through every
   step once and in order, with its share of each amount.
5. If the work that's left won't be done by pickup, the cook is told now. The forecast gives each task
   its full time, and starts none before now or during a delay that she reported. It counts on no
   work by hand while she has said that she's away.
6. A cook sees and changes only her own kitchen and days, and only the coordinator enters or
   deletes recipes and orders.
7. No order or recipe change is accepted that newly gives a tin an ingredient similar to one that it
   was ordered without, whatever punctuation either name has.
8. If `JOIN_CODE` is set, nobody joins without it. It's never shown or logged.
9. No batch is given a pot until the last one in it has been emptied out or filled into tins.
10. In whatever order she takes the tasks that she may start, the day can still be finished.
11. Taking back a "done" changes no other task's status, and no time that she reported for another task.
12. Only the cook herself can take back her report.
13. A cook who starts each offer on time, and ends each task when it's due or sooner, finishes no later
    than she was told.
14. A coordinator who has been removed can read and change nothing.

## Other rules
- The coordinator decides which cook gets an order.
- Orders are fixed once cooking begins, since food that's in a pot can't be divided again. The day's
  times may still change.
- An order's `without` covers every dish in its tin. It's refused if one of those dishes can't do
  without the ingredient, or if no recipe at all has it, which is likely a misspelling.
- Only an ingredient whose whole name is in `without` is left out, ignoring case, spacing and invisible
  characters. Names are split into words at spaces, punctuation and symbols, including every ASCII
  character that isn't a letter or a digit, and never at a vowel sign or an accent. Two words are alike
  if they're equal, or one is the other plus "s" or "es". Two different names are similar if every word
  of one is alike to some word of the other. One with no words is similar to none.
- An order gets `similar_ingredient` if a dish in its tin has an ingredient that's similar to a name in
  its `without`, and isn't listed there itself. So does a recipe that gains such an ingredient for an
  order of today or later, begun or not. Every other refusal comes first, whichever day it's about.
- Stored orders are planned even if they have a similar ingredient. They have to be mended when their
  day is sent again, unless it has begun.
- A day's start and pickup are both on its date. Orders that the cook's kitchen can't make are
  refused, but orders that would only be late are accepted, with a warning.
- Until her first task starts, a day follows the current recipes and kitchen, so its tasks' ids may
  change. After that it keeps the ones that it began with, unless she resets it.
- A recipe can't be deleted, or an ingredient made compulsory, while orders for today or later that
  haven't been begun need it otherwise. A change of kitchen is always accepted, and a day that it
  makes impossible shows why, to the cook and in the overview.
- A change to a recipe may leave a day impossible too, if a portion outgrows her pots or needs a kind
  that she lacks, and so may a reset, if a recipe was deleted after she began. The reason is shown in
  the same way.
- While an order for today or later goes without an ingredient, begun or not, a change to its recipe
  can't both take that out of a step and give the tin a new one. To rename it, save the new recipe under
  a spare name, add the new ingredient to those orders' `without`, and then change the real one.
- A recipe may gain an unrelated ingredient after orders are in. So if "garlic" is removed in one
  change and "lasun" is added in another, an order without garlic gets lasun.
- A recipe's `adds` and a task's `add` keep each zero-width joiner or non-joiner that's inside a word, and not one
  at either end of it. Joiners don't count toward a name's 100 bytes. Anywhere else a name is shown without them.
- Amounts are rounded up to a hundredth.
- Kinds match as ingredient names do, and only whole. They read back in lower case with
  single spaces, and a pot or a step that was given none reads back with none.
- A pot of kind "bowl" gets 400. So does a `stir` or `simmer` step in a bowl, even one carried on from the
  step before, and a `prep` step that names any kind but "bowl". The reply names the field.
- Each dish is divided evenly, into batches of one pot's size. Each batch has to fit some pot of every kind
  that its recipe uses. A dish that uses no pot is one batch, apart from diets.
- A day gets the combination of batch sizes that's ready soonest if it has at most 81 combinations, as with
  four dishes and three sizes of pot, at most 360 portions, and at most 100 `adds` in each recipe. Sizes that
  give the same batches count as one. **Beyond that limit it gets the best of those that there's time to try.**
- The order in which a tin lists its dishes makes no difference to the plan. Ties between dishes go by the
  first tin that has each, and then by name.
- At a given batch size, a name in `without` that a dish doesn't have makes no difference to how it's divided.
- Every pot's size is tried as a batch size, even that of a pot that the dish can't use.
- A recipe uses only the kinds of its steps that need a pot. So beginning with `prep` doesn't take a "pot".
- If a dish uses a kind of which she has no pot that holds a portion, its orders get `no_pot`, and the
  message names the dish and the first such kind.
- Of the empty pots that are of the right kind and large enough, a batch takes one with the fewest kinds,
  then the smallest, then the first listed. It keeps that until it's emptied out or its tins are filled.
  The task that's offered takes the pot that it was offered with, which differs only as below.
- A batch that's in a pot is emptied into a bowl if its next step's kind differs from its last step's,
  even if the pot is of both kinds. That comes before any setting aside for the step, and the pot is
  free only once it's done. The batch then waits in the bowl until a step needs a pot.
- Portions that are set aside wait in a bowl, and then get each remaining step in that step's kind, apart
  from the others. Bowls never run out and hold any amount, so a task in one shows no pot.
- Portions that differ in a recipe's first step start as separate batches, with no setting aside.
- A step is never skipped, even if all that it adds is left out.
- If a task's `leave_out` isn't empty, its `text` begins with those names in that order, as in "Leave
  out garlic, chilli. Fry the garlic". The recipe itself reads back as it was written.
- Simmering takes no hands, even to put the pot on or turn it off. A recipe should give anything that
  takes real time a `mix` or `stir` step of its own.
- Setting aside takes a minute. Emptying a pot takes two, a pair of hands and that pot, and counts
  toward the day's tasks. Filling takes ten seconds a portion, and a minute to rinse any pot that it's in.
- The cook may start any task that's ready and has its equipment free, even early, and not only the
  one that's offered. Doing so ends any delay that she reported for herself.
- While she starts each offer at its time, a task that's done early or on time never makes `ready_at` later,
  in whatever order she reports, even across a restart. A late start, a late end or a delay costs at most
  its own length. While a task is due or overdue, `ready_at` may show one second more.
- Each report plans the rest afresh, starting every task as soon as it can be. Only if that would break the
  rule above may she be told to wait though a task could start, or be offered an unusual pot. Each task that
  could start is tried first, up to 5,000 divided by the number of the day's tasks.
- Between reports the work keeps its order, so an overdue task holds up all that's behind it until she reports.
- Starting a task that wasn't offered, or taking back a "done", may make her later. It costs no more than
  keeping the rest in its order would.
- Until she reports a task's start, end or delay on the day's own date or later, no waiting task is
  forecast before the day's `start`. After that she's expected to go straight on, even from 00:05.
- A task keeps its equipment until it's reported done. If it's overdue, the forecast expects it to end
  at any moment, and a delay is counted from now.
- Her own delay also delays every running task that takes hands, in any pair, as if she had reported
  those minutes for each. Simmering and resting go on. Coming back early doesn't take those minutes off.
- Her own delay the evening before begins now if a running task takes hands. Otherwise it puts off the
  day's `start`, as it does before her first task.
- Her own delay is only for the day that she reports it on. A day that's waiting for that one moves with it.
- A task whose "done" is taken back is running again, with the start and equipment that it had, and is due
  when it was before. One that an older build saved as done is due its usual length after its start.
- Taking back gets `not_done` for any id if the day hasn't begun. `moved_on` comes next, then `in_use`, and
  then `other_day`.
- A "done" can't be taken back once its burner, pot or hands have gone to another task, even one that's done.
- A finished day can't be reopened once she has started another, even one that's finished, unless that one
  is reset or deleted.
- Taking back ends no delay of her own. If she's still away and the task takes hands, it also gets each such
  delay that she reported while it showed as done, and isn't due before she's back. Once she's back, it's
  due when it was before.
- Taking back isn't a start, an end or a delay, so it doesn't change whether she's expected to go straight on.
- Finishing exactly at pickup isn't late.
- A cook has to finish or reset one day before she starts another. Until then, her other days are
  forecast from when that one is expected to end.
- The coordinator may delete a day at any time. She can't remove herself, or a cook who has orders for
  today or later. Removing a cook deletes her kitchen and past days, which are otherwise kept.
- Any coordinator may do all that "the coordinator" may. One who's added by a new `COORDINATOR_NAME` may
  remove any earlier one as she would a cook, and gets 403 for herself or a later one. Those that an older
  build added can't remove each other. Recipes and the cooks' days are kept.
- The `role` in a login's reply is 0 for a cook and 1 for the first coordinator, and goes up for each later one.
- Wrong join codes aren't slowed down, and each gets 403. Anyone who has the code can take any free name.
