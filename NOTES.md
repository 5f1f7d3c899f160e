# Notes

## Open questions
- **Are bike moves limited too?** The spec limits only docks. Bikes are set out again each morning, so here they move freely.
- **Is a failed return as bad as a failed rental?** Here they count the same. A model can weight its answers.
- **What if a station is outside its site limits today?** It's refused, since the limits couldn't then hold at every step.
- **Does the city's model draw fresh random days for each question?** Here each answer is taken as exact, so such a model gets a poor plan with an overstated benefit. README.md says how to avoid that. The library could catch it by asking a question twice, and refuse.

## Rules that must always hold
1. No dock and no bike is ever added or lost.
2. After every exchange, and between its trips, each station is within its site limits, and has no more bikes than docks.
3. Every listed exchange lowers the modeled number of failures.
4. The crew never moves more docks than the city allowed.
5. The benefit shown beside an exchange is what the model says you get if you stop there.
6. Each exchange is the best one on offer, and the list doesn't end while an allowed one would help. An exchange helps if it saves at least four millionths of a rider, and a bike that helps comes before any dock.
7. After an exchange, the model is asked only about the stations that it touched, and it's never asked the same thing twice.
8. The model is asked only about numbers that a station's site allows.

## Other rules
- The same stations and answers always give the same plan. Of two equal exchanges, the one with fewer stops is chosen.
- An answer's rentals and returns are added, multiplied by a million as floats, and rounded to the nearest whole number. A half goes to the even side.
- The budget counts dock moves, so a dock that's moved twice counts twice.
- The list follows the benefit, and not a van's route. A station may get a bike early on and give it up later, once new docks have opened a better place for it.
- Stations are checked before the model is asked anything, and the first bad one is reported.
- A bad answer or an error from the model fails the whole plan. No part of a list is returned.
- The sample model in hosts/rust refuses a station whose rates are negative, or add up to more than 60 riders an hour in any period.
