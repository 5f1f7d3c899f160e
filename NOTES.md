# Notes

## Rules that must always hold
README.md says what jobs, steps, terms and sheets are. Rules 3, 5 and 6 are about a plan's steps, and not its sheet.

1. No dock and no bike is ever added or lost.
2. After every trip, each station is within its site limits, and has no more bikes than docks. That holds from the plan's starting stations, whether the crew follows the steps as they were returned or any sheet, even an edited plan's.
3. Every step lowers the modeled number of failures by at least the least saving.
4. The crew never moves more docks, or opens more sites, than the city allowed. A site is opened when docks are first added or removed there, and it stays open.
5. The benefit shown beside a step is what the model says you get if you stop there.
6. Each step is the best job on offer, and the list doesn't end while one on offer would help. A job helps if it saves at least the least saving. A bike that helps comes before any dock, and then the largest saving wins. A tie goes to fewer stops, then to fewer bikes carried, then to the giver of docks that had most to spare at the start, and then to the taker of docks that had most room at the start.
7. The model is never asked the same thing twice. It's asked only about numbers that a station's site allows, and that are within one job of the station's own. After a job, it's asked only about the stations that the job touched.
8. Wherever the crew stops, each station's docks have changed by whole modules. A dock job moves just one module, and has three stations only with modules of one.
9. No station both gains and loses docks in one plan, so no opened site ends with the docks that it started with. A job that would do that isn't on offer. Bikes may go both ways.
10. Bad input is refused before the model is asked anything. The first fault in this order is reported: a module size outside 1 to 12, a least saving under four millionths, and the first station that's outside its limits.
11. Any sheet, even an edited plan's, has each job of the plan's steps just once and no other. It's refused just when those steps can't be done in their order, or a module carries more bikes than it has docks. Making it asks the model nothing, and doesn't change the plan.
12. Alike jobs share one line, which stands where the first of them does, unless that sheet would break rule 2. Then a job has a further line only if moving that line up into the earlier one would break rule 2.

## Other rules
- The same stations, terms and answers always give the same plan.
- A tie that rule 6 leaves doesn't favor a site that's already open.
- An answer's rentals and returns are added, multiplied by a million as floats, and rounded to the nearest whole number. A half goes to the even side.
- The model is asked about a station's next module even if the budget, the limit on sites or rule 9 would rule that job out.
- The list follows the benefit, and not a van's route. A station may get a bike early on and give it up later, once new docks have opened a better place for it.
- A bad answer or an error from the model fails the whole plan. No part of a list is returned.
- An edited plan's steps also can't be done if a job names one station twice or one that doesn't exist, or if any starting station breaks its limits. They aren't held to the budget, the terms or rule 9.
- The sample model in hosts/rust refuses a station whose rates are negative, or add up to more than 60 riders an hour in any period.
- The small caller prints the opened sites if it's given any term and no `--sheet`, and refuses an option that it doesn't know. If one is given twice, the last value counts.
- `--sheet` may stand anywhere after the budget, even between another option and its value. An empty sheet still has its heading.
