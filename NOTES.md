# Notes

## Open questions
- **Is it right that one kind of constant no longer builds?** The ticket asks that rungs share a lookup table, and that today's programs build unchanged. Stet can only share through a `Frozen`, which a constant can't hold. So sharing is kept to a range or a category that has two or more looser rungs, and whose function has stored arguments, as `price(_, prices)` has. Such a condition can't be in a `const`, or in the default of a slice parameter, and has to be made by a call as the program runs. The alternative is for the condition to hold the table, but then `rungs[i].matches` would build and no longer work.

## Rules that must always hold
A full offer has as many records as I asked for, and a partial one has fewer. `suggest` has no limits, and only makes full offers. Rules 2 and 8 are for full offers alone, and the other rules about offers hold for both kinds.

1. If I take an offer, I get exactly as many records as it promised.
2. A full offer has at least as many records as I asked for.
3. What I said is mandatory is never loosened.
4. I never give up more than I have to: tightened by one rung, a full offer wouldn't have enough, and a partial one would lose a record.
5. If my search already has enough results, it's left alone, whatever my limits are.
6. Taking an offer never loses me a result that I already had, and its near misses are just the records that are new.
7. I'm only told that the count is out of reach when no loosening would be enough, and only that there's nothing to offer when nothing within my limits would add a record.
8. No cheaper full offer within my limits is kept from me while a dearer one is shown.
9. I'm never offered more cost, or more loosened conditions, than I allowed.
10. I only get partial offers when nothing within my limits has enough, and never beside full ones. The first has as many records as my limits allow, and each shows me something new.
11. The package never blocks my release, whatever my records are, whatever my tests compute and whichever kinds of rung I use. If one of my tests stops the program, it stops with my own error. There are two exceptions. A program that says `must not panic` needn't release. And if one of my tests calls the package on the same type of record, the only rule of the package's that my claims are sure to be able to use is that I get at most `max_offers`. To use the others, I have that test call `condition.rungs[0].matches(record)`, or wrap the record in another type.
12. The featured records that an offer lists are just those of its near misses that I featured, each once.
13. If I feature nothing, I get the answer that I'd get if there were no featuring.
14. No test of mine is given a record that an earlier mandatory condition rejects.

## Other rules
- Featuring only reorders. It never brings in an offer that `max_offers` cut, even on a tie, and rule 10 comes before it.
- A hard search stays exact, however long it takes.
- A search that wants no results always has enough.
- A search that has enough isn't refused for a bad ladder, since its looser rungs are never tried. Nor are a mandatory condition's.
- Records are named by their positions, and keep the caller's order. Equal records count separately.
- A cost is a whole number that fits in a u32, and a rung may be free.
- A range includes its ends, and one whose ends are the wrong way round, or that has a NaN end, is empty. Any range may follow an empty one. A range that doesn't contain the one before it is refused as the ladder is built, whatever the records are.
- A record with no value, a NaN or no category is only returned once that condition is dropped.
- A category has at most one parent, and can't be inside itself. Names are compared exactly, and one that the taxonomy doesn't know has no broader rungs.
- A category's ladder stops at the top of the taxonomy, and any costs that are left over aren't used.
- More rungs don't take a range's or a category's lookup table again. It's held twice at most.
- A limit is any Int from 0 up, so a limit on cost may be more than one rung can cost.
