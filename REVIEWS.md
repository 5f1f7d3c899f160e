# Reviews

## 2027-01-08, at 104f285

**No bug found.** Five cases that could hurt a user are listed below for the owner.

### What was tried
Everything ran against the released crate, from a Rust caller that isn't committed.

- 600,000 random cities of 2 to 7 stations, on mixed terms and four kinds of model. Each sheet was worked down one trip at a time, and checked against rules 2, 11 and 12 of NOTES.md. 2,735 of them had further lines. No question was asked twice.
- 20,000 cities of up to 7 stations that replay riders, a third of them with stations that share their demand, against an exact optimum at budgets 0 to 8. `plan` always met it, and a smaller budget gave the start of the same list.
- 250 cities of 1,000 stations with a depot: at most 0.2 s for the plan and 0.06 s for the sheet. 100,000 stations that tie: at most 6 s.
- No stations, no docks, counts at the top of a u32, the largest total, and answers of -0, NaN, infinity and just over a billion. A model that panics, or calls the library itself. Plans edited by hand. 480,000 plans and sheets from eight threads, with the same answers and steady memory.
- The small caller on the ticket's two sheets, on 30 odd or bad sets of arguments, and on 384 sets of terms, whose sheets all had the printed plan's jobs.

### For the owner to decide
Each of these follows from a rule or a gap in README.md or NOTES.md, or needs a city larger than any real one. Stations are written as in the ticket: docks/bikes, site limits, and what each wants. Its failures are the wanted bikes and free docks that it lacks, times its weight.

1. **Should a least saving be able to spend the budget on docks that end where they began?** A is 9/9, limits 6 to 9, and wants 6 free docks. B is 9/0, limits 9 to 12, and wants 6 bikes. Both have weight 0.1. Modules of 3, budget 12.
   - With the default least saving, six bikes move and save 1.2. No dock moves.
   - With a least saving of 0.25, a bike's 0.2 is too little. So a module goes from A to B full and comes back empty, twice. That uses all 12 docks and opens both sites, for just the same layout. The curve credits the 1.2 to the docks, and shows 0 for bikes alone.
2. **Should a plan whose steps were cut short get a sheet?** It's safe to stop after any step, so a caller may well cut the list. A is 4/3, limits 2 to 13, and wants 9 free docks, at weight 4. B is 9/4, limits 1 to 17, and wants 10 bikes and 7 free docks, at weight 1. C is 7/5, limits 3 to 13, and wants 1 bike, at weight 4. Modules of 3, budget 6.
   - After `plan.steps.truncate(5)`, `sheet()` succeeds, and starts with 4 times a bike from A to B. **A has only 3 bikes.** Budget 3 gives the same five steps, and a sheet that can be done.
   - Some cut gave an impossible sheet in 144 of 200,000 random cities. A step that's edited to carry 3 bikes in a module of 2 docks can get a sheet too.
3. **May a crew that stops partway down a sheet leave riders worse off than today?** A is 9/6, limits 4 to 17, and wants 6 bikes and 9 free docks, at weight 5. B is 9/7, limits 2 to 11, and wants 4 free docks, at weight 6. C is 0/0, limits 0 to 6, and wants 3 free docks, at weight 9. Modules of 6, budget 6. Failures go from 69 to **72** after the first line (3 times a bike from B to A), and to 57 after the second. This is NOTES.md's second open question.
4. **Are further lines acceptable, given that they aren't rare?** The small caller's own city had them on 44 of the 384 sets of terms. `12 --module-size 12 --sheet` has "bike from Universidad to Polígono" on two lines, and doesn't say why. A crew that did both in one trip would be short of bikes. This is NOTES.md's first open question.
5. **Does the sheet have to be fast for a huge city with a depot?** Take stations of 10 to 34 docks, one depot with 60 docks and 5 bikes for each of them, modules of 2 and no limit on docks. The sheets had further lines, and took 0.08 s for 1,000 stations, 2 s for 10,000 and **190 s for 100,000**, whose plan took 11 s. README.md gave 50 ms for 100,000. The ticket's limit, for 1,000 stations, is met.

One more named gap was tried: an answer of -1e-17, which a model's float error could give, fails the whole plan with a clear message.
