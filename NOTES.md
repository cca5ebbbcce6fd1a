# Notes

## Rules that must always hold
1. No burner, pot or pair of hands is given two tasks at once.
2. No step is done, or forecast, in a pot of the wrong kind or one that's too small for its batch.
3. A portion that was ordered without an ingredient is set aside before that goes in, and every
   other portion gets it.
4. The batches add up to exactly the portions ordered, tin by tin. Each portion goes through every
   step once and in order, with its share of each amount.
5. If the work that's left won't be done by pickup, the cook is told now. The forecast gives each task
   its full time, and starts none before now or during a delay that she reported. It counts on no
   work by hand while she has said that she's away.
6. A cook sees and changes only her own kitchen and days, and only the coordinator enters or
   deletes recipes and orders.
7. No order or recipe change is accepted that newly gives a tin an ingredient similar to one that it
   was ordered without, whatever punctuation either name has.
8. If `JOIN_CODE` is set, nobody joins without it. It's never shown or logged.
9. No batch is given a pot until the last one in it has been emptied out or filled into tins.
10. In whatever order she takes the tasks that she may start, the day can still be finished.
11. Taking back a "done" changes no other task's status, and no time that she reported for another task.
12. Only the cook herself can take back her report.
13. A cook who starts each offer on time, ends each task when it's due or sooner, and reports a pot's filling
    or emptying before she starts the next task in it, finishes no later than she was told.
14. A coordinator who has been removed can read and change nothing.

## Other rules
These are the ones that neither SPEC.md nor README.md gives.

### Accounts
- Anyone who has the join code can take any free name.
- Any coordinator may do all that "the coordinator" may. She gets 403 for removing herself or a later
  coordinator, and those that an older build added can't remove each other.
- The `role` in a login's reply is 0 for a cook and 1 for the first coordinator, and goes up for each later one.
- Nobody can be removed while she has orders for today or later. Removing her deletes her kitchen and past
  days, which are otherwise kept.

### Names
- Names of dishes, ingredients and kinds match only whole, ignoring case, spacing and invisible characters.
  They read back in lower case with single spaces.
- A recipe's `adds` and a task's `add` keep each zero-width joiner or non-joiner that's inside a word, and not one
  at either end of it. Everywhere else, including `optional`, `without`, `leave_out` and a task's "Leave out …",
  a name is shown without them. They don't count toward a name's 100 bytes.
- Two different names are similar if every word of one is alike to some word of the other, and one with no words
  is similar to none. Two words are alike if they're equal, or one is the other plus "s" or "es". Names are split
  into words at spaces, punctuation and symbols, including every ASCII character that isn't a letter or a digit,
  and never at a vowel sign or an accent.

### Orders
- A day's start and pickup are both on its date. The coordinator may delete a day at any time.
- Orders that would only be late are accepted, with a warning, but those that the cook's kitchen can't make are
  refused. If a dish uses a kind of which she has no pot that holds a portion, they get `no_pot`, and the
  message names the dish and the first such kind.
- An order's `without` covers every dish in its tin. It's refused if one of those dishes can't do
  without the ingredient, or if no recipe at all has it, which is likely a misspelling.
- `similar_ingredient` comes after every other refusal, whichever day that's about. Stored orders that have such
  an ingredient are still planned. They have to be mended when their day is sent again, unless it has begun.
- Until her first task starts, a day follows the current recipes and kitchen, so its tasks' ids may change.
  From then until she resets it, its orders are fixed too, and only its times may change.

### Changing a recipe or a kitchen
- A pot of kind "bowl" gets 400. So does a `stir` or `simmer` step in a bowl, even one carried on from the
  step before, and a `prep` step that names any kind but "bowl". The reply names the field.
- A pot or a step that was given no kind reads back with none.
- A recipe can't be deleted, or an ingredient made compulsory, while orders for today or later that
  haven't been begun need it otherwise.
- While an order for today or later goes without an ingredient, begun or not, its recipe can't gain a similar
  one, or in one change both take that out of a step and give the tin a new one. So if "garlic" is removed in one
  change and "lasun" is added in another, the tin gets lasun. To rename it safely, save the new recipe under a spare
  name, add the new ingredient to those orders' `without`, and then change the real one.
- A change of kitchen is always accepted. It may make a day impossible, and so may a recipe whose portion outgrows
  her pots or needs a kind that she lacks, or a reset after a recipe was deleted. Such a day shows why, to the cook
  and in the overview.

### Batches and pots
- Each dish is divided evenly, into batches of one pot's size that fit some pot of every kind that its steps need.
  A `prep` step needs none, and a dish that needs no pot is one batch, apart from diets. Every pot's size is tried,
  even that of a pot that the dish can't use, and sizes that give the same batches count as one.
- At a given batch size, a name in `without` that a dish doesn't have makes no difference to how it's divided.
- The order in which a tin lists its dishes makes no difference to the plan. Ties between dishes go by the
  first tin that has each, and then by name.
- Of the empty pots that are of the right kind and large enough, a batch takes the one that its task was offered
  with, or else one with the fewest kinds, then the smallest, then the first listed.
- When its next step is of another kind, a batch is emptied into a bowl, even if its pot is of both kinds. That
  comes before any setting aside for the step. It then waits in the bowl until a step needs a pot.
- Portions that are set aside wait in a bowl, and then get each remaining step in that step's kind, apart
  from the others. Those that differ in a recipe's first step start as separate batches instead.

### Tasks
- A step is never skipped, even if all that it adds is left out.
- If a task's `leave_out` isn't empty, its `text` begins with those names in that order, as in "Leave
  out garlic, chilli. Fry the garlic".
- Simmering takes no hands, even to put the pot on or turn it off. A recipe should give anything that
  takes real time a `mix` or `stir` step of its own.
- Setting aside takes a minute. Emptying a pot takes two, a pair of hands and that pot, and counts
  toward the day's tasks. Filling takes ten seconds a portion, and a minute to rinse any pot that it's in.
- A task keeps its equipment until it's reported done. If it's overdue, the forecast expects it to end
  in a second, and a delay is counted from now.

### Reports and the forecast
- The cook may start any task that's ready and has its equipment free, even early. So if she starts an offer
  whose pot she hasn't yet reported filled or emptied, she gets another pot if one will do. Such a start, one of
  a task that wasn't offered, or taking back a "done" may make her later, though by no more than keeping the rest
  in its sequence would.
- Rule 13 holds in whatever order she reports tasks that end together, and across a restart. While a task is due
  or overdue, `ready_at` may show one second more.
- Each report plans the rest afresh, starting every task as soon as it can be. Only if that would make her later
  than she was told, plus any time that she has lost, may she be told to wait or be offered an unusual pot. Each
  task that could start is tried first, up to 5,000 divided by the number of the day's tasks. Between reports the
  work keeps its sequence, so an overdue task holds up all that's behind it.
- Until she reports a task's start, end or delay on the day's own date or later, no waiting task is
  forecast before the day's `start`. After that she's expected to go straight on, even from 00:05.
- Her own delay holds up every running task that takes hands, in any pair, as if she had reported those minutes
  for each. Simmering and resting go on. Before her first task, or the evening before, it puts off the day's
  `start`, unless a running task takes hands, and then it begins now. Starting any task ends it, but takes no
  minutes off those tasks. It's only for the day that she reports it on.
- Taking back a "done" has the task running again, with the start and equipment that it had. It's due when it was
  before, or if an older build saved it as done, its usual length after its start. If it takes hands and she's still
  away, it also gets each delay of her own since the "done", and isn't due before she's back. Taking back ends no
  such delay, and doesn't change whether she's expected to go straight on. It gets the first of these refusals
  that applies:
  1. `not_done` if the task isn't done, or for any id if the day hasn't begun.
  2. `moved_on` if a task that waits for it has been started.
  3. `in_use` if its burner, pot or hands have since gone to another task, even one that's done.
  4. `other_day` if the day is finished and she has since started another, even one that's finished too, unless
     that one was reset or deleted.
- A cook has to finish or reset one day before she starts another. Until then, her other days are
  forecast from when that one is expected to end.
- Finishing exactly at pickup isn't late.
