# Reviews

## 2027-01-08, at 1fa925d

One bug, in the choice of batch sizes. Nothing was found that books equipment twice, loses a report, or lets
a cook reach what isn't hers.

### Bug: the batches aren't the size that gets the tins ready soonest
- **Input.** The kitchen has two burners, one pair of hands, and pots of 2,000, 2,000 and 3,000 ml. A portion
  is 200 ml. Rice is a 20-minute `simmer`. Dal is a 20-minute `simmer` and a 5-minute `stir`. Tomorrow's `start`
  is 07:00 and pickup 08:15. There are thirty tins, each with `"portions": {"dal": 1, "rice": 1}`.
- **Right answer.** `on_time`, and ready by 08:02:40. NOTES.md says that a dish goes "into batches of whichever
  pot's size gets the tins ready soonest". The program gives that answer itself if each order is written
  `{"rice": 1, "dal": 1}`: two batches of 15 dal, and three of 10 rice.
- **What it did.** It made three batches of 10 dal, with the same rice, and is ready at 08:23:00. It says
  "Running 8 minutes late: 10 tins will miss the pickup." A begun day keeps its batches.
- **How often.** Swapping the two dishes in each order changed the finish on 558 of 1,500 such mornings, by up
  to 21 minutes, and all but two of those had different batches. With four dishes it was up to 37 minutes.
  README.md allows that a schedule "may not be the shortest possible", but NOTES.md's rule has no such limit.

### For the owner to decide
Each of these follows NOTES.md, and could still hurt someone. Each was seen, and the worst come first.

1. **A comma hides an ingredient.** The salad has "onion" and the dal "onion, sliced", both optional. An order
   for both without onion is accepted, and its dal gets the onion. So it is with "garlic, crushed",
   "ginger/garlic paste" and "masala (garlic)" for garlic, and a recipe may gain "garlic, crushed" after the
   order is in. Should all punctuation split words? No such rule would catch "chillies" for "chilly", or "lasun".
2. **Taking back a "done" doesn't bring back the warning.** A 4-hour soak is followed by a 90-minute boil, for
   six portions, with `start` 07:00 and pickup 08:00. She starts the soak at 23:00, and is `late` by 32 minutes.
   At 00:05 she reports it done by mistake, and at 00:06 takes that back. She's now `on_time`, with the boil at
   03:00, and still is at 06:00. At 07:00 she's 33 minutes late. Should a report that's taken back still count?
3. **Starting the evening's soak drops her delay for the morning.** It's the same day with a 40-minute boil. At
   20:00 she reports a delay of 60 minutes, which puts off `start`, and then starts the soak. She's `on_time`, with
   the boil at 07:00. With those two reports the other way round, she's `late` by 42 minutes.
4. **Following the next offer makes a mistaken "done" final** (NOTES.md's first question). She reports the dal's
   simmer done, and is offered the rice on the dal's burner, though the other is free. Once she starts that,
   taking back gets `in_use`, and her only remedy is a reset.
5. **A burner that fails during the morning stays in the timetable.** She starts the dal, and then takes her
   second burner out of her kitchen. That gets 200, and the rice is still forecast on it, with no warning.
6. **Her first start may be of another task than the one that she was offered.** She's offered task 0, the dal's
   simmer. The coordinator puts a tin of rice first in the orders. Starting task 0 then starts the rice.
7. **A reset can leave her with no plan.** Once she has begun, garlic may be made compulsory though a tin goes
   without it. After a reset her day gets `not_optional` until the coordinator mends it.
8. **The first build's data may not carry over if a name has an invisible character** (3462079 says so, and
   README.md doesn't). With two dishes that differ only by one, the server won't start. In a begun day whose
   garlic had one, a tin that was ordered with garlic got none.

### What was tried
- About 3,700 random days through the built server, against a separate check of equipment, pots, portions,
  amounts and taking back. Each was cooked at random, killed midway, and finished. About 2,800 of them were
  saved by one of three older builds (0447a6e, 272ba0b and 0d4d17a).
- Repeated and misspelled fields, odd amounts, times and ids, the calendar's ends, and odd names for dishes and cooks.
- Strangers, another cook, a removed cook's token and name, odd join codes, retries with one key across a restart,
  and twenty reports at once.
- A second server on the same data, which is refused, and a journal cut short, which loses only the cut report and logs it.
- 45 cooks with 90 days each, paging, 1,200 recipes, and an overview of twenty days of 300 tins, which took 0.5 s.
- Evening and midnight reports, on a simulated clock.
