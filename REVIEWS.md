# Reviews

## 2027-01-08, at 1fa925d

One bug, in the choice of batch sizes. Nothing was found that books equipment twice, loses a report, or lets
a cook reach what isn't hers.

### Bug: the batches aren't the size that gets the tins ready soonest
- **Input.** The kitchen has two burners, one pair of hands, and pots of 2,000, 2,000 and 3,000 ml. A portion
  is 200 ml. Rice is a 20-minute `simmer`. Dal is a 20-minute `simmer` and a 5-minute `stir`. Tomorrow's `start`
  is 07:00 and pickup 08:15. There are thirty tins, each with `"portions": {"dal": 1, "rice": 1}`.
- **Right answer.** `on_time`, and ready by 08:02:40. NOTES.md says that a dish goes "into batches of whichever
  pot's size gets the tins ready soonest". The program gives that answer itself if each order is written
  `{"rice": 1, "dal": 1}`: two batches of 15 dal, and three of 10 rice.
- **What it did.** It made three batches of 10 dal, with the same rice, and is ready at 08:23:00. It says
  "Running 8 minutes late: 10 tins will miss the pickup." A begun day keeps its batches.
- **How often.** Swapping the two dishes in each order changed the finish on 558 of 1,500 such mornings, by up
  to 21 minutes, and all but two of those had different batches. With four dishes it was up to 37 minutes.
  README.md allows that a schedule "may not be the shortest possible", but NOTES.md's rule has no such limit.

### For the owner to decide
Each of these follows NOTES.md, and could still hurt someone. Each was seen, and the worst come first.

1. **A comma hides an ingredient.** The salad has "onion" and the dal "onion, sliced", both optional. An order
   for both without onion is accepted, and its dal gets the onion. So it is with "garlic, crushed",
   "ginger/garlic paste" and "masala (garlic)" for garlic, and a recipe may gain "garlic, crushed" after the
   order is in. Should all punctuation split words? No such rule would catch "chillies" for "chilly", or "lasun".
2. **Taking back a "done" doesn't bring back the warning.** A 4-hour soak is followed by a 90-minute boil, for
   six portions, with `start` 07:00 and pickup 08:00. She starts the soak at 23:00, and is `late` by 32 minutes.
   At 00:05 she reports it done by mistake, and at 00:06 takes that back. She's now `on_time`, with the boil at
   03:00, and still is at 06:00. At 07:00 she's 33 minutes late. Should a report that's taken back still count?
3. **Starting the evening's soak drops her delay for the morning.** It's the same day with a 40-minute boil. At
   20:00 she reports a delay of 60 minutes, which puts off `start`, and then starts the soak. She's `on_time`, with
   the boil at 07:00. With those two reports the other way round, she's `late` by 42 minutes.
4. **Following the next offer makes a mistaken "done" final** (NOTES.md's first question). She reports the dal's
   simmer done, and is offered the rice on the dal's burner, though the other is free. Once she starts that,
   taking back gets `in_use`, and her only remedy is a reset.
5. **A burner that fails during the morning stays in the timetable.** She starts the dal, and then takes her
   second burner out of her kitchen. That gets 200, and the rice is still forecast on it, with no warning.
6. **Her first start may be of another task than the one that she was offered.** She's offered task 0, the dal's
   simmer. The coordinator puts a tin of rice first in the orders. Starting task 0 then starts the rice.
7. **A reset can leave her with no plan.** Once she has begun, garlic may be made compulsory though a tin goes
   without it. After a reset her day gets `not_optional` until the coordinator mends it.
8. **The first build's data may not carry over if a name has an invisible character** (3462079 says so, and
   README.md doesn't). With two dishes that differ only by one, the server won't start. In a begun day whose
   garlic had one, a tin that was ordered with garlic got none.

### What was tried
- About 3,700 random days through the built server, against a separate check of equipment, pots, portions,
  amounts and taking back. Each was cooked at random, killed midway, and finished. About 2,800 of them were
  saved by one of three older builds (0447a6e, 272ba0b and 0d4d17a).
- Repeated and misspelled fields, odd amounts, times and ids, the calendar's ends, and odd names for dishes and cooks.
- Strangers, another cook, a removed cook's token and name, odd join codes, retries with one key across a restart,
  and twenty reports at once.
- A second server on the same data, which is refused, and a journal cut short, which loses only the cut report and logs it.
- 45 cooks with 90 days each, paging, 1,200 recipes, and an overview of twenty days of 300 tins, which took 0.5 s.
- Evening and midnight reports, on a simulated clock.

## 2027-01-08, at 1d04cbe

A second look at the same code. Two more bugs, each of which makes a cook late who could have been on time.
Nothing was found that loses data. A portion is 200 ml below, and the kitchen has two burners and one pair of hands.

### Bug: a cook who takes each offer on time finishes later than she was told
- **Input.** The pots are 6,000, 6,000 and 3,000 ml. Dal is a 10-minute `simmer`. Rice is a 10-minute `prep` and
  a 25-minute `simmer`. Sabzi is a 15-minute `simmer` and a 10-minute `stir`. There are thirty tins of
  `{"dal": 1, "rice": 1, "sabzi": 1}`, with `start` 07:00 and pickup 07:55. At 07:00 she starts tasks 4, 7 and 0,
  as they're offered, and is `on_time` for 07:44:30. The dal (0) and the rice's prep (4) are both due at 07:10.
  At 07:10 she reports 0 done, starts what the reply offers for 07:10, and reports 4 done.
- **Right answer.** Ready by 07:44:30. README.md says that "one who takes each offer on time finishes no later
  than she was told". She does finish then if she reports 4 before 0.
- **What it did.** It offered the second batch of dal (2), on the burner and in the pot that its timetable had for
  the rice. She finishes at 08:02:00: "Running 7 minutes late: 30 tins will miss the pickup."
- **It doesn't take a tie.** If she reports the dal done a minute *early*, at 07:09, she gets the same offer and
  the same finish, though the timetable that she had still works. If she ignores that offer and reports 4 at
  07:10, she's `on_time` again. A one-minute delay of task 4 costs the same 17.5 minutes.
- **How often.** These counts are from a separate model of the forecast, whose first `ready_at` matched the
  server's on all of 2,500 such mornings. With every report on time, 15 finished later than she was told. On 295
  there was a task that made her later if it was done a minute early, by up to 33 minutes.

### Bug: leaving the onion out of one salad splits the dal into four batches
- **Input.** The pots are 3,000 and 3,000 ml. Dal is a 20-minute `simmer` that adds optional garlic, and has no
  onion. Salad is a 2-minute `prep` that adds optional onion. There are thirty tins of `{"dal": 1, "salad": 1}`,
  with `start` 07:00 and pickup 07:40. Tins 1 to 15 are without garlic, and tin 30 is without onion.
- **Right answer.** `on_time` at 07:27:00, with 15 portions of dal with garlic and 15 without. The program gives
  that if tin 30 has its onion. The dal that's ordered is the same either way, and both salads are in the tins by
  07:09, while it simmers. NOTES.md has a dish divided evenly, in the size that gets the tins ready soonest.
- **What it did.** It cooks the dal in batches of 14, 14, 1 and 1, and is ready at 07:47:50: "Running 8 minutes
  late: 2 tins will miss the pickup."
- **How often.** On 500 mornings of dal alone, adding "onion" to the `without` of about a quarter of the tins made
  102 later, by up to 21 minutes, and none sooner. With the garlic in a last step it was 172, by up to 6 minutes.

### For the owner to decide
Each was seen, and none goes against NOTES.md. The worst come first.

1. **A coordinator who has left can't be shut out.** Restarting with `COORDINATOR_NAME=nita` adds a second one.
   Her `DELETE /cooks/meera` gets 403 `outranked`. Meera can still log in, read the orders and delete a day. No
   route changes a password, so the same goes for one that has leaked.
2. **An allergy can't be recorded until some recipe has the ingredient.** An order without "peanuts" gets
   `unknown_ingredient`, so it has to be entered plain. The dal may then gain peanuts, and that tin gets them.
   Also, once the last recipe with garlic drops it, a stored day that goes without garlic is refused when it's
   sent again with only a new pickup.
3. **Even batches can cost a whole round of cooking.** With the dal above and pots of 4,000 and 2,000 ml, thirty
   portions become three tens, ready at 07:45:20, though 20 and 10 would cook at once. With two pots of 3,000 ml,
   15 with garlic and 10 without become 13, 2 and 10, ready at 07:44:30.
4. **A recipe change can take away a cook's plan, and its reply doesn't say so.** Naming a kind that she lacks gets
   200. Her day then gets `no_pot`, and so does a delay that she reports. Should the reply name such days?
5. **A delay stays tied to the old `start`.** She reports ten minutes ahead of a 07:00 start. The coordinator then
   moves the day to 05:00, with pickup at 06:30. Her 26 minutes of work still begin at 07:10, and she's 66 minutes
   `late`.
6. **Orders for a past date are accepted,** as with last year's date typed in January. The reply says "Running
   524,193 minutes late", and the cook's `GET /days` doesn't list the day.
7. **A day's orders can't be sent back as they were read.** `GET` gives `start` and `pickup` with their date, and
   `PUT` answers those with 400.

### What was tried
- Tasks that end together, early or a minute late. The first bug's replies were seen on the built server with the
  real clock, and each of its mornings was followed to the end on a simulated one.
- Diets that concern another dish, names that are repeated in another case, and a begun day's orders sent again
  with their dishes and `without` in another order.
- A year of thirty-tin days for three cooks at once, about 119,000 reports, and then a kill. It restarted in 0.1 s,
  and every day, timetable and filling list read back the same.
- A disk that refuses a write. The report got 507 and changed nothing, and reads went on.
- Twenty cooks reading days of 30, 100 and 300 tins without pause, beside the overview. None was refused, and the
  slowest overview took 1.5 s.
- Replacing the coordinator, giving her a cook's name (which doesn't promote the cook), and a logout across a restart.
