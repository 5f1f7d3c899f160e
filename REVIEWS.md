# Reviews

## 2027-01-08, at 104f285

**No bug found.** Five cases that could hurt a user are listed below for the owner.

### What was tried
Everything ran against the released crate, from a Rust caller that isn't committed.

- 600,000 random cities of 2 to 7 stations, on mixed terms and four kinds of model. Each sheet was worked down one trip at a time, and checked against rules 2, 11 and 12 of NOTES.md. 2,735 of them had further lines. No question was asked twice.
- 20,000 cities of up to 7 stations that replay riders, a third of them with stations that share their demand, against an exact optimum at budgets 0 to 8. `plan` always met it, and a smaller budget gave the start of the same list.
- 250 cities of 1,000 stations with a depot: at most 0.2 s for the plan and 0.06 s for the sheet. 100,000 stations that tie: at most 6 s.
- No stations, no docks, counts at the top of a u32, the largest total, and answers of -0, NaN, infinity and just over a billion. A model that panics, or calls the library itself. Plans edited by hand. 480,000 plans and sheets from eight threads, with the same answers and steady memory.
- The small caller on the ticket's two sheets, on 30 odd or bad sets of arguments, and on 384 sets of terms, whose sheets all had the printed plan's jobs.

### For the owner to decide
Each of these follows from a rule or a gap in README.md or NOTES.md, or needs a city larger than any real one. Stations are written as in the ticket: docks/bikes, site limits, and what each wants. Its failures are the wanted bikes and free docks that it lacks, times its weight.

1. **Should a least saving be able to spend the budget on docks that end where they began?** A is 9/9, limits 6 to 9, and wants 6 free docks. B is 9/0, limits 9 to 12, and wants 6 bikes. Both have weight 0.1. Modules of 3, budget 12.
   - With the default least saving, six bikes move and save 1.2. No dock moves.
   - With a least saving of 0.25, a bike's 0.2 is too little. So a module goes from A to B full and comes back empty, twice. That uses all 12 docks and opens both sites, for just the same layout. The curve credits the 1.2 to the docks, and shows 0 for bikes alone.
2. **Should a plan whose steps were cut short get a sheet?** It's safe to stop after any step, so a caller may well cut the list. A is 4/3, limits 2 to 13, and wants 9 free docks, at weight 4. B is 9/4, limits 1 to 17, and wants 10 bikes and 7 free docks, at weight 1. C is 7/5, limits 3 to 13, and wants 1 bike, at weight 4. Modules of 3, budget 6.
   - After `plan.steps.truncate(5)`, `sheet()` succeeds, and starts with 4 times a bike from A to B. **A has only 3 bikes.** Budget 3 gives the same five steps, and a sheet that can be done.
   - Some cut gave an impossible sheet in 144 of 200,000 random cities. A step that's edited to carry 3 bikes in a module of 2 docks can get a sheet too.
3. **May a crew that stops partway down a sheet leave riders worse off than today?** A is 9/6, limits 4 to 17, and wants 6 bikes and 9 free docks, at weight 5. B is 9/7, limits 2 to 11, and wants 4 free docks, at weight 6. C is 0/0, limits 0 to 6, and wants 3 free docks, at weight 9. Modules of 6, budget 6. Failures go from 69 to **72** after the first line (3 times a bike from B to A), and to 57 after the second. This is NOTES.md's second open question.
4. **Are further lines acceptable, given that they aren't rare?** The small caller's own city had them on 44 of the 384 sets of terms. `12 --module-size 12 --sheet` has "bike from Universidad to Polígono" on two lines, and doesn't say why. A crew that did both in one trip would be short of bikes. This is NOTES.md's first open question.
5. **Does the sheet have to be fast for a huge city with a depot?** Take stations of 10 to 34 docks, one depot with 60 docks and 5 bikes for each of them, modules of 2 and no limit on docks. The sheets had further lines, and took 0.08 s for 1,000 stations, 2 s for 10,000 and **190 s for 100,000**, whose plan took 11 s. README.md gave 50 ms for 100,000. The ticket's limit, for 1,000 stations, is met.

One more named gap was tried: an answer of -1e-17, which a model's float error could give, fails the whole plan with a clear message.

## 2027-01-08, at 3f0daf4

**No bug found.** This review looked where the one above didn't. It adds four cases for the owner.

### What was tried
Everything ran against the released crate, from the small caller or from Rust callers that aren't committed.

- 300,000 random cities on mixed terms, changing one thing at a time: a smaller budget, a limit on sites that the plan keeps anyway, answers and least saving 1,000 times as large, and planning the rest of a budget from where a smaller one ended. The plans always agreed, and no sheet broke a station's limits or had a further line that could be moved up.
- `plan` against an exact optimum, at larger sizes: 3,000 cities of up to 14 stations with many ties at budgets 0 to 25, and 30 cities of 25 stations with the sample model at budgets 0 to 40. It was never more than a millionth of a rider short.
- `plan_with_terms` against an exact optimum, on 30 cities of 20 stations with the sample model. With modules of 3, 6 or 12 and no limit on sites, it got at least 87% of what moving docks could save. For a limit on sites, see case 1.
- 1.5 million plans, each with a separate district added by hand that needs a further line. That changed the rest of the sheet just once, by two lines that rule 12 allows.
- A model that returns an error, gives a bad answer or panics, at each of a plan's 829 questions. Nothing more was asked, the failure reached the caller, the next plan was right, and memory didn't grow. A model that takes 65 s over an answer, or has a large stack frame, gets the same plan.
- Memory limits up to 2 MB, and stacks of 16 to 196 KB. Each call gave the right answer or a clear error.
- 1,000 stations in eight shapes, on 45 sets of terms each: at most 0.12 s for the plan and its sheet. The sample model at just 60 riders an hour. README.md's three Rust examples, which compile and run.

### For the owner to decide
The first three follow from README.md's "With these terms, a better layout may exist", and the last from NOTES.md's "The list follows the benefit, and not a van's route". Stations are written as above, and have weight 1 unless it's given.

1. **May a limit on sites lose most of the benefit, with most of the budget unused?** The sites go to the best single jobs, however few docks those stations can spare or take.
   - The small caller's `24 --most-sites 4` moves 6 docks, and leaves **53.31** riders turned away. Adding `--module-size 3`, which only narrows the choice of layouts, moves 18 docks at four sites and leaves **41.37**.
   - A is 11/0, limits 10 to 11. B is 30/0, limits 10 to 30. Neither wants anything. C is 10/0, limits 10 to 30, and wants 30 free docks. Modules of 1, at most 2 sites, budget 20. The plan saves **1** rider. With B listed before A, it saves **20**.
   - In the cities of 20 stations, with 2 or 4 sites, the middle plan got about 90% of what moving docks could save, and the worst got 10%.
   - One more site can even give a worse plan, though that's rare. A is 11/4, limits 9 to 25, and wants nothing. B is 19/14, limits 5 to 29, and wants 30 bikes and 10 free docks. C is 30/26, limits 8 to 54, and wants 6 bikes and 3 free docks. D is 5/5, limits 5 to 34, and wants 19 bikes and 7 free docks, at weight 2. Modules of 5, budget 20. Two sites save 40, and three save 35.
2. **May a plan be empty where a module and a few bikes would end every failure?** A is 9/0, limits 6 to 9. B is 6/6, limits 6 to 6. Neither wants anything. C is 6/6, limits 6 to 9, and wants 9 bikes. Budget 3. Modules of 1 save all 3 riders. **Modules of 3 give no jobs,** though an empty module from A and then three bikes from B reach the same layout. The module alone saves nothing, so SPEC.md rules it out, but a city would read this as "nothing helps".
3. **May a module be installed and then taken out again, on the default least saving?** A is 4/3, limits 2 to 8, and wants 4 bikes, at weight 2. B is 1/0, limits 0 to 5, and wants 3 bikes and 3 free docks, at weight 3. C is 1/0, limits 1 to 3, and wants 4 free docks, at weight 4. Modules of 2, budget 4. A module goes from A to B with a bike, and on to C empty, so **B is opened and ends with today's docks.** A bike from A to B and then an empty module from A to C reach that layout with half the budget. With the sample model it's rare: 3 such sites in 50 plans by modules, each of 200 stations.
4. **Should the crew carry more bikes than the layout needs?** Ten cities of 200 stations, with the sample model and a budget of 300, had 7,811 bikes carried where their final layouts differ from today's by 6,677. That's 17% more, and 26% more with modules of 3. The sheet keeps all those jobs, as the ticket asks.
