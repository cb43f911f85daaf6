# Notes

## Open questions
- **Is a rung's cost its whole cost, or what it adds to the rung before?** SPEC.md only says "a cost for every rung". It's taken as the whole cost, and a rung that's cheaper than the one before it is refused.
- **What if no loosening reaches the requested count?** There's no offer, since every offer has to meet the count. The caller is told the most that can be reached, and can ask again for that many.
- **Which offers are "worthwhile"?** The cheapest few of those that can't be tightened. Nothing else is done to vary them, so two may loosen the same conditions by different amounts.
- **May `:at_most(80)` widen to `:between(0, 100)`?** It's refused with `NotLooser`, since it would lose a value below 0. That's so even if the type has no such value, as with a u32, or with floats when the end is an infinity, because `ranges` doesn't know a type's limits. `:at_most(100)` works. The alternative is to accept such a ladder, and only refuse it in `suggest` if it loses a real record.
- **Should a very hard search settle for less?** It always finds the cheapest offers, however long that takes (see Speed in README.md). The alternative is a limit on the work, after which it returns tight offers that may not be the cheapest, which would give up rule 7.

## Rules that must always hold
1. If I take an offer, I get exactly as many records as it promised, and that's at least as many as I asked for.
2. What I said is mandatory is never loosened.
3. I never give up more than I have to: no offer could be tightened by one rung and still have enough.
4. If my search already has enough results, it's left alone.
5. Taking an offer never loses me a result that I already had, and its near misses are just the records that are new.
6. I'm only told that nothing can be done when no loosening would be enough.
7. No cheaper offer is kept from me while a dearer one is shown.

## Other rules
- A search that wants no results always has enough.
- A search that has enough isn't refused for a bad ladder, since its looser rungs are never tried. Nor are a mandatory condition's.
- Records are named by their positions, and keep the caller's order. Equal records count separately.
- A cost is a whole number that fits in a u32, and a rung may be free.
- A range includes its ends, and one whose ends are the wrong way round, or that has a NaN end, is empty. Any range may follow an empty one. A range that doesn't contain the one before it is refused as the ladder is built, whatever the records are.
- A record with no value, a NaN or no category is only returned once that condition is dropped.
- A category has at most one parent, and can't be inside itself. Names are compared exactly, and one that the taxonomy doesn't know has no broader rungs.
- A category's ladder stops at the top of the taxonomy, and any costs that are left over aren't used.
