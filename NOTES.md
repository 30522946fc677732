# Notes

## Open questions about the spec

1. **What does bringing a circuit forward cost?** The spec doesn't say. The circuit's trim would be
   paid for anyway, so only the part of its cycle that's lost is charged: the trim's cost, times the
   days gained, over the days in the cycle. The trim may move to any day on which a span is due,
   with isolated visits for the spans due before it, and the cheapest day wins.
2. **What form does the extra growth after pruning take?** Here it's a percentage on top of the
   monthly rates, for a number of months after a tree's latest cut. Both are set for each species.
3. **Should a refusal change the choice between visits and a circuit trim?** Here it doesn't. The
   span is planned and costed as usual, and is marked with who refused.
4. **What if there's no time left to give notice?** Here the work isn't put off. The deadline for
   the notice is shown as it falls, even if that's in the past.
5. **Who uses one server?** Here it's one contractor, whose staff may all read everything.

## Rules that must always hold

1. **A span is due on the day that its first tree reaches the limit,** no later and no sooner.
2. **A new measurement replaces the prediction.** An older one that's entered late doesn't.
3. **A landowner's refusal never hides an overdue span.**
4. **Every span due within the year appears exactly once in the plan.**
5. **The plan never leaves a span past its due date to save money.** Within that, it takes the
   cheapest choice.
6. **Every landowner of a span in the plan has a deadline for notice,** a full notice period before
   the work.
7. **What a crew recorded isn't lost,** by a crash, or by the removal of its span or circuit, and
   only the right staff can change it.
