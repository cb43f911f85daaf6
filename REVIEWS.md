# Reviews

## 2027-01-07, of ae144e8
I found no wrong answer and no panic of the package's own, and one bug of speed.

### Bug: a search with many offers of equal cost takes minutes
In each input, a record is a list of distances, one for each condition. Rung `r` accepts a distance of at most `r`, and costs `r`, as when a dollar over budget costs 1. Three offers are asked for, and nothing is featured. The times are from `stet build`, on a machine that takes 0.4 s for README.md's 0.3 s row of five ladders of 1,000 rungs.

| | Conditions | Rungs each | Records | Wanted | It took | With uneven costs |
|-|-:|-:|-|-:|-:|-:|
| a | 5 | 0 to 999 | 4,995 near, and 5,005 at distance 999 on every condition | 100 | 82 s | 0.7 s |
| b | 10 | 0 to 20 | 200 near | 20 | 65 s | 0.4 s |
| c | 30 | 0 and 1 | 30 near | 10 | 411 s | 0.3 s |

The near records are one for each looser rung of each condition, with that distance on that condition and 0 on the others. So each misses just one condition. For the last column, each rung costs a random 1 to 9 more than the one before it. Other runs shared the machine while c was timed.

- **The right answer** comes in seconds. Every rung adds one record for a cost of 1, so the first offer for a is the last condition on rung 100. Input a is just the size of which the ticket on limits (6f0d974) says "Five ladders of 1,000 rungs, with 10,000 records and 100 wanted, should take seconds at worst, for partial offers too". The worst that the owner accepted was 20 s (8cc6d55), and README.md gives 10 s as the worst for `suggest`. Inputs b and c are tiny, and neither has README.md's "15 conditions that nearly every record misses".
- **What it did:** `suggest` gave offers of the right cost and count, in the times above. Asking for one offer didn't help b (60 s). Partial offers are as slow: `suggest_within` took 83 s for a with `max_cost: 99`, and 384 s for c with `max_loosened: 10` and 11 wanted.
- The owner has settled that a hard search stays exact however long it takes. I still count this, because a breaks a stated time, and equal costs are the first that a caller would pick. It does need records that are spread evenly over the rungs: with five ladders of 1,000 rungs and random distances, the same costs took under a second.

### For the owner to decide
README.md or NOTES.md allows each of these. I tried them, and they could hurt a user.
- **A mandatory condition doesn't shield the later tests, but only when a search needs rescuing.** Take the color lists `["red"]`, `["blue"]` and `[]`, a mandatory "has a color", and then a droppable test that reads the first color. With one wanted it has enough. With two wanted, the program stops with an index out of range in that test.
- **Partial offers slow down suddenly past four combinations of rungs for each record.** Take a million random records, six conditions, uneven costs, `max_cost: 200` and more wanted than there are records. Ladders of 12 rungs take 1.2 s, and ladders of 13 take 56 s.
- **A featured record may not be shown at all, and nothing says so.** In the demo, with two wanted, at most two offers and Stride featured, neither offer has Stride. This is NOTES.md's first question.
- **A featured partial offer may stay last.** In the demo, with eight wanted, at most two conditions loosened and Bog featured, Bog's offer is still third of three. This is NOTES.md's second question.
- **A program that says `must not panic` can't be released** if it calls `suggest` or `suggest_within`, even with tests that can't panic. The refusal names the package's lines. One that says `must only panic explicitly` releases. Rule 11 doesn't make this exception.

### What else I tried
All of it was from projects of their own that add the package.
- No records, no conditions, the largest costs, limits, `wanted`, `max_offers` and featured positions, and `results` on a loosened mandatory condition.
- 300,000 small random searches with limits, featured records, free rungs and ties, looking for a panic, or a partial offer whose count `results` doesn't match.
- Ranges of decimals, F32s, durations, moments and text. Categories with empty and odd names, a taxonomy of a million, one 5,000 deep, and a ladder of 100,000 rungs.
- Releases with borrowed, unique and optional records, several types of record at once, a test that itself calls `suggest`, and a caller's claim about `featured_near_misses`.
- On the package before and after featuring: passing `suggest` as a function of four arguments, and a caller's claims about the order of offers. Both versions did the same.
- Featuring 100,000 of a million records, with 166 full offers and with 13 partial ones. It added under 1%.

## 2027-01-07, of aaf1c95
This second review looked where the first didn't: at callers that have claims or `must` lines, at memory, and at other shapes of records and costs. I found no wrong answer and no panic, and two kinds of program that can't be released. Each program below is src/main.stet in a project of its own, after `stet add DIR shop/rescue`.

### Bug 1: a program that says `must only panic explicitly` is refused when it takes an offer
```stet
must only panic explicitly

import shop/rescue { Condition }

fn is_at_most(price: Int, most: Int) -> Bool { price <= most }

fn main() {
  prices = [95, 140]
  conditions = [
    Condition<Int>.new("price", "at most 80", is_at_most(_, 80))
      .or_else("at most 100", is_at_most(_, 100), cost: 2),
  ]

  :offers(offers) = rescue.suggest(prices, conditions) else panic("no offers")
  for offer in offers { Console.print("{rescue.results(prices, conditions, offer.rungs)}") }
}
```
- **The right answer** is a release that prints `[0]`, as `stet build`'s program does. The call of `results` is the one in README.md's table, and README.md says that a program with this `must` line can be released. So does rule 11. The ticket on releases (8cc6d55) names "taking an offer", and says "I shouldn't have to rewrite my tests, write a proof, or turn a check off".
- **What it did:** `stet release` and `stet prove --thorough` refuse it with "Can't prove `is_allowed(conditions, offer.rungs)`, which `rescue.results` requires". A release is refused for an offer from `suggest_within` too. It releases without the `must` line, or if it prints `offer.near_misses` in place of calling `results`. So what the first review says of this `must` line doesn't hold for every program.
- The caller can't call `is_allowed`, which is private. Copying its body into a function of my own, which panics or else calls `results`, did release. The same check written in the loop above didn't.
- With that `must` line, README.md's three examples are refused too, at `shoes[at]`, and so is `offers[0]`. Those are the caller's own indexes, but README.md calls it proved that a list of offers isn't empty and that near misses are records.

### Bug 2: a test that consults another condition blocks the release of a caller with a claim
```stet
import shop/rescue { Condition }
import shop/rescue/ranges

data Shoe { dollars: Int, on_sale: Bool }

fn price(shoe: Shoe) -> Int? { shoe.dollars }

fn is_on_sale_or(shoe: Shoe, budget: Condition<Shoe>) -> Bool {
  shoe.on_sale or (rescue.rungs_needed(shoe, [budget]) catch _ { none }) is not none
}

fn buttons(shoes: [Shoe], conditions: [Condition<Shoe>]) -> Size {
  claim if succeeds { result <= 3 }

  if rescue.suggest(shoes, conditions) is :offers(offers) { offers.size } else { 0 }
}

fn main() {
  budget = ranges.within("price", price, :at_most(80), [])
  deal = Condition<Shoe>.new("deal", "cheap or on sale", is_on_sale_or(_, budget)).or_drop(cost: 2)
  Console.print("{buttons([Shoe { dollars: 95, on_sale: false }], [deal])}")
}
```
- **The right answer** is a release that prints `1`, as `stet build`'s program does. Rule 11 and README.md say that the package never blocks a release, whatever the tests compute. This test ends and can't panic, and the claim is the one that test/release_claims.py releases.
- **What it did:** `stet release` refuses it with "2 claims aren't proved", both inside the package, as in the ticket's first fault. It's also refused if the test calls `budget.rung_needed`, `rescue.results` or `rescue.suggest` on the shoe.
- It releases without the claim, or if `budget` is a `Condition<Int>` on the dollars, or if the test calls `budget.rungs[0].matches(shoe)`. So it takes both a claim, and a test that calls the package on the same type of record.

### For the owner to decide
- **A range's memory grows by a whole lookup table for each rung, and nothing warns of it.** I passed `price(_, prices)` to `ranges.within` once, where `prices` is a Map with an entry for each record. With 10,000 records, the program peaked at 13 MB for one wider range, and 946 MB for 1,000. With a million records, it was 288 MB for one and 982 MB for ten. Passing `Frozen.of(prices)` brought the larger figures down to 13 MB and 134 MB, and the first search from 1.5 s to 0.14 s. The answers were the same. README.md says nothing of memory, so I don't count it as a bug.
- **Wanting more records takes a search from under a second to minutes.** README.md warns of this, but none of its times is near these. The input is its row of five ladders of 1,000 rungs and 10,000 random records, with uneven costs. `suggest` took 0.4 s for 100 wanted, 38 s for 1,000 and 215 s for 5,000. With 10,001 wanted, `suggest_within` took 15 s at `max_cost: 15000`, and I stopped it after 280 s at 22,000. Up to four runs shared the machine's four cores.
- **Two wanted can take minutes where one takes 43 ms,** with 100 droppable conditions that 10,000 records each meet at random. I stopped it after 280 s. README.md's warning about 15 conditions covers this.
- **A caller's `export fn` can't return an `Offer` to Python.** The release says that `Offer` "isn't pub, or is in a private module". The same function releases for JavaScript and Wasm.

### What else I tried
- Callers with a claim, which all released and ran: records that are Bools, cases, trees, arrays, optional floats, borrowed, unique, frozen, 120 fields wide, or that hold a function. Also 60 different tests on one ladder, tests made of other tests, one that parses JSON, and a generic package that wraps this one. `stet prove deps` passes in a caller.
- About 35 searches on five ladders of 1,000 rungs with 100 wanted, and none took over 3 s. They had free, flat, stepped, squared and lopsided costs, one very dear condition that every record misses, records that are close on all ladders or on just some, and limits of both kinds. Adding that dear condition, or the same cost to every looser rung of random records, left the offers' other rungs as they were.
- README.md's advice to use `tasks.isolated`: a limit of 500 ms stopped both a full and a partial search in 505 ms.
- 64 searches on threads that share records and conditions, which matched the same searches run in turn.
- JavaScript and Wasm builds, with the same condition twice and a total cost past 32 bits. Offers as JSON, and a range of tuples.
