# Reviews

## 2027-01-07, of ae144e8
I found no wrong answer and no panic of the package's own, and one bug of speed.

### Bug: a search with many offers of equal cost takes minutes
In each input, a record is a list of distances, one for each condition. Rung `r` accepts a distance of at most `r`, and costs `r`, as when a dollar over budget costs 1. Three offers are asked for, and nothing is featured. The times are from `stet build`, on a machine that takes 0.4 s for README.md's 0.3 s row of five ladders of 1,000 rungs.

| | Conditions | Rungs each | Records | Wanted | It took | With uneven costs |
|-|-:|-:|-|-:|-:|-:|
| a | 5 | 0 to 999 | 4,995 near, and 5,005 at distance 999 on every condition | 100 | 82 s | 0.7 s |
| b | 10 | 0 to 20 | 200 near | 20 | 65 s | 0.4 s |
| c | 30 | 0 and 1 | 30 near | 10 | 411 s | 0.3 s |

The near records are one for each looser rung of each condition, with that distance on that condition and 0 on the others. So each misses just one condition. For the last column, each rung costs a random 1 to 9 more than the one before it. Other runs shared the machine while c was timed.

- **The right answer** comes in seconds. Every rung adds one record for a cost of 1, so the first offer for a is the last condition on rung 100. Input a is just the size of which the ticket on limits (6f0d974) says "Five ladders of 1,000 rungs, with 10,000 records and 100 wanted, should take seconds at worst, for partial offers too". The worst that the owner accepted was 20 s (8cc6d55), and README.md gives 10 s as the worst for `suggest`. Inputs b and c are tiny, and neither has README.md's "15 conditions that nearly every record misses".
- **What it did:** `suggest` gave offers of the right cost and count, in the times above. Asking for one offer didn't help b (60 s). Partial offers are as slow: `suggest_within` took 83 s for a with `max_cost: 99`, and 384 s for c with `max_loosened: 10` and 11 wanted.
- The owner has settled that a hard search stays exact however long it takes. I still count this, because a breaks a stated time, and equal costs are the first that a caller would pick. It does need records that are spread evenly over the rungs: with five ladders of 1,000 rungs and random distances, the same costs took under a second.

### For the owner to decide
README.md or NOTES.md allows each of these. I tried them, and they could hurt a user.
- **A mandatory condition doesn't shield the later tests, but only when a search needs rescuing.** Take the color lists `["red"]`, `["blue"]` and `[]`, a mandatory "has a color", and then a droppable test that reads the first color. With one wanted it has enough. With two wanted, the program stops with an index out of range in that test.
- **Partial offers slow down suddenly past four combinations of rungs for each record.** Take a million random records, six conditions, uneven costs, `max_cost: 200` and more wanted than there are records. Ladders of 12 rungs take 1.2 s, and ladders of 13 take 56 s.
- **A featured record may not be shown at all, and nothing says so.** In the demo, with two wanted, at most two offers and Stride featured, neither offer has Stride. This is NOTES.md's first question.
- **A featured partial offer may stay last.** In the demo, with eight wanted, at most two conditions loosened and Bog featured, Bog's offer is still third of three. This is NOTES.md's second question.
- **A program that says `must not panic` can't be released** if it calls `suggest` or `suggest_within`, even with tests that can't panic. The refusal names the package's lines. One that says `must only panic explicitly` releases. Rule 11 doesn't make this exception.

### What else I tried
All of it was from projects of their own that add the package.
- No records, no conditions, the largest costs, limits, `wanted`, `max_offers` and featured positions, and `results` on a loosened mandatory condition.
- 300,000 small random searches with limits, featured records, free rungs and ties, looking for a panic, or a partial offer whose count `results` doesn't match.
- Ranges of decimals, F32s, durations, moments and text. Categories with empty and odd names, a taxonomy of a million, one 5,000 deep, and a ladder of 100,000 rungs.
- Releases with borrowed, unique and optional records, several types of record at once, a test that itself calls `suggest`, and a caller's claim about `featured_near_misses`.
- On the package before and after featuring: passing `suggest` as a function of four arguments, and a caller's claims about the order of offers. Both versions did the same.
- Featuring 100,000 of a million records, with 166 full offers and with 13 partial ones. It added under 1%.
