# Notes

## Open questions
SPEC.md is silent on these. Each has the answer that the program gives today.

- **When does success "look unlikely"?** Under 30%, unless the club sets another figure.
- **Does a shared procedure have the same odds wherever it's called?** No. A battery is flat more
  often in a car that won't crank than in one that has stalled, so each place that calls a procedure
  has its own counts. The price is that a new guide learns nothing from the others.
- **Does a safety step stay done?** Until a check that lists it under `undoes`, as cranking the engine
  undoes "ignition off". The service can't tell if an editor forgets to list one.
- **May a guide loop?** No, so every job ends. "Try again" is written as a second check.
- **Does an open job get a corrected safety step?** No. It keeps its original guide, with the
  procedures and the safety steps as they were.

## Rules that must always hold
1. I'm never sent to a check before its safety steps are done.
2. A shared procedure always brings me back to the place that called it.
3. A finished job counts exactly once on each branch that it took, and on no other.
4. My open job keeps the guide that it began with, whatever the editors publish.
5. No guide leaves me stuck: every result leads somewhere, and every way comes to an end.
6. The estimate never counts on a check that my van has no tools for.
7. Nobody else records on my job, and only editors change a guide.
