# Notes

## Rules that must always hold
A full offer has at least as many records as I asked for, and a partial one has fewer. `suggest` has no limits, and only makes full offers. A rule about offers holds for both kinds, unless it names one.

1. If I take an offer, I get exactly as many records as it promised. I lose no result that I already had, and its near misses are just the records that are new.
2. What I said is mandatory is never loosened.
3. I never give up more than I have to. A full offer has enough records, and wouldn't if it were tightened by one rung. A partial one would lose a record.
4. If my search already has enough results, it's left alone, whatever my limits are.
5. I'm only told that the count is out of reach when no loosening would be enough, and only that there's nothing to offer when nothing within my limits would add a record.
6. No cheaper full offer within my limits is kept from me while a dearer one is shown.
7. I'm never offered more cost, or more loosened conditions, than I allowed.
8. I only get partial offers when nothing within my limits has enough, and never beside full ones. The first has as many records as my limits allow, and each shows me something new.
9. Featuring only reorders my offers, and moves none if I feature nothing. It never brings in one that `max_offers` cut, even on a tie, and rule 8 comes before it. The featured records that an offer lists are just those of its near misses that I featured, each once.
10. No test of mine is given a record that an earlier mandatory condition rejects.
11. The package never blocks my release, whatever my records are, whatever my tests compute and whichever kinds of rung I use. If one of my tests stops the program, it stops with my own error. There are two exceptions. A program that says `must not panic` needn't release. And if one of my tests calls the package on the same type of record, the only rule of the package's that my claims are sure to be able to use is that I get at most `max_offers`.

## Other rules
- A search that wants no results always has enough.
- A search that has enough isn't refused for a bad ladder, since its looser rungs are never tried. Nor are a mandatory condition's.
- Records keep the caller's order, and equal records count separately.
- A cost is a whole number that fits in a u32, and a rung may be free. An offer's cost, or a limit on it, may be more than one rung can cost.
- A range includes its ends, and one whose ends are the wrong way round, or that has a NaN end, is empty. Any range may follow an empty one.
- A record with no value, a NaN or no category is only returned once that condition is dropped.
- A category has at most one parent, and can't be inside itself. Names are compared exactly, and one that the taxonomy doesn't know has no broader rungs.
- A category's ladder stops at the top of the taxonomy, and any costs that are left over aren't used.
- A range or a category holds its lookup table twice at most, however many rungs it has.
