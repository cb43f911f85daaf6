# rescue
Finds the gentlest ways to loosen a search that returned too little. You give it records, and conditions that each have a ladder of looser versions with a cost for every rung. It returns a few offers, cheapest first. Each says what to give up, exactly how many records the search would then return, and which near misses would appear. It can also keep within limits on how much the shopper will give up, and move the offers that show your featured records up the list.

## Using it
Add this folder to your program with `stet add DIR shop/rescue`.

```stet
import shop/rescue { Condition }
import shop/rescue/ranges

data Shoe { name: Text, dollars: Int, color: Text, size: Int }

fn price(shoe: Shoe) -> Int? { shoe.dollars }
fn has_color(shoe: Shoe, color: Str) -> Bool { shoe.color == color }
fn has_size(shoe: Shoe, size: Int) -> Bool { shoe.size == size }

fn main() {
  shoes = [
    Shoe { name: "Ridge", dollars: 95, color: "red", size: 9 },
    Shoe { name: "Brook", dollars: 70, color: "blue", size: 9 },
    Shoe { name: "Cairn", dollars: 60, color: "red", size: 11 },
  ]

  conditions = [
    ranges.within("price", price, :at_most(80), [(:at_most(100), 2), (:at_most(150), 6)]),
    Condition<Shoe>.new("color", "red", has_color(_, "red")).or_drop(cost: 3),
    Condition<Shoe>.new("size", "9", has_size(_, 9)).mandatory(),
  ]

  match rescue.suggest(shoes, conditions, wanted: 1) {
    :enough(count) => Console.print("There are already {count} results.")
    :out_of_reach(most) => Console.print("No search finds more than {most}.")
    :offers(offers) => for offer in offers {
      changes = offer.concessions.map(each => "{each.name} {each.offered}").join(" and ")
      names = offer.near_misses.map(at => shoes[at].name).join(", ")
      Console.print("With {changes} you'd get {offer.count}, adding {names}.")
    }
  }
}
```
```text
With price at most 100 you'd get 1, adding Ridge.
With color any you'd get 1, adding Brook.
```
demo/main.stet is a longer program, with five conditions and a taxonomy.

| To | Call |
|-|-|
| Make a condition from any test | `Condition<R>.new(name, label, test)` |
| Make one that widens a range | `ranges.within(name, value_of, asked, wider)`, where a range is `:between(a, b)`, `:at_least(a)` or `:at_most(b)` |
| Make one that generalizes a category | `categories.under(name, category_of, taxonomy, asked, costs)`, with a `categories.Taxonomy` of (category, parent) pairs |
| Add a rung to any condition | `.or_else(label, test, cost)`, or `.or_drop(cost)` |
| Never loosen it | `.mandatory()` |
| Get offers | `rescue.suggest(records, conditions, wanted: 1, max_offers: 3)` |
| Get offers within limits | `rescue.suggest_within(records, conditions, limits, wanted: 1, max_offers: 3)` |
| Feature some records | Add `featured: positions` to either call |
| See which of an offer's near misses are featured | `offer.featured_near_misses(positions)` |
| Get the positions of all of an offer's records | `rescue.results(records, conditions, offer.rungs)` |
| See how far off a near miss is | `rescue.rungs_needed(record, conditions)` |

- Rung 0 is what was asked for. A rung's cost is its whole cost, and an offer's is the sum over the rungs that it ends on. Adding a rung that's cheaper than the one before it fails with `CheaperRung`.
- Each rung has to accept all that the one before it does. If one loses any of your records, `suggest` fails with `NotLooser` when it has to loosen the search. A record that a mandatory condition rejects doesn't count, wherever that condition is in the list. `ranges.within` fails at once if a range narrows, or closes an end that was open.
- Once a mandatory condition rejects a record, no later condition's test is given it. So put one such as "has a color" ahead of the tests that rely on it.
- Offers of equal cost go by fewest rungs climbed, then by most records, and then by keeping earlier conditions tighter.
- The function that you give `ranges.within` or `categories.under` may have a table stored with it, as `price(_, prices)` has. With two or more looser rungs they all share one copy, so that condition can't be kept in a `const`, or in the default of a slice parameter. Make it by a call as the program runs instead. A test that you give `or_else` holds its own arguments, so pass a large one as `Frozen.of(prices)`.
- Your tests may compute anything, and needn't be proved safe for your program to release. One that calls this package limits what your own claims can use, as [What's proved](#whats-proved) says. If one panics, the program stops with that test's own error.

## Limits
`suggest` reaches the wanted count at any sacrifice, or makes no offer. `suggest_within` takes `Limits`, and makes the best offers within them, even if they fall short.

```stet
import shop/rescue { Condition, Limits, Offer }
import shop/rescue/ranges

data Shoe { name: Text, dollars: Int, color: Text }

fn price(shoe: Shoe) -> Int? { shoe.dollars }
fn has_color(shoe: Shoe, color: Str) -> Bool { shoe.color == color }

fn show(offers: [Offer], shoes: [Shoe]) {
  for offer in offers {
    changes = offer.concessions.map(each => "{each.name} {each.offered}").join(" and ")
    names = offer.near_misses.map(at => shoes[at].name).join(", ")
    Console.print("With {changes} you'd get {offer.count}, adding {names}.")
  }
}

fn main() {
  shoes = [
    Shoe { name: "Ridge", dollars: 95, color: "red" },
    Shoe { name: "Scree", dollars: 99, color: "red" },
    Shoe { name: "Summit", dollars: 140, color: "red" },
    Shoe { name: "Brook", dollars: 70, color: "blue" },
  ]

  conditions = [
    ranges.within("price", price, :at_most(80), [(:at_most(100), 2), (:at_most(150), 6)]),
    Condition<Shoe>.new("color", "red", has_color(_, "red")).or_drop(cost: 3),
  ]

  limits = Limits { max_cost: 5, max_loosened: 1 }
  match rescue.suggest_within(shoes, conditions, limits, wanted: 3) {
    :enough(count) => Console.print("There are already {count} results.")
    :full_offers(offers) => show(offers, shoes)
    :partial_offers(offers, shortfall) => {
      show(offers, shoes)
      Console.print("You have {shortfall.count} now. With no limits, the most is {shortfall.most}.")
    }
    :nothing_to_offer(shortfall) => Console.print("With no limits, the most is {shortfall.most}.")
  }
}
```
```text
With price at most 100 you'd get 2, adding Ridge, Scree.
With color any you'd get 1, adding Brook.
You have 0 now. With no limits, the most is 4.
```

`max_cost` is the most that an offer may cost, and `max_loosened` is the most conditions that it may loosen. Give either, both or neither. Each is a whole number from 0 up, and an offer may equal it. A loosened condition counts once, however far it climbs, and even if its rung is free.

| Answer | When | It has |
|-|-|-|
| `:enough` | The search already has the wanted count, whatever the limits | Its count |
| `:full_offers` | A loosening within the limits has the wanted count | Offers chosen and ordered as by `suggest`, from among those within the limits |
| `:partial_offers` | None within the limits has the wanted count, but one adds a record | Offers, and a `Shortfall` |
| `:nothing_to_offer` | None within the limits adds a record | A `Shortfall` |

- Partial offers go by most records, then lowest cost, then fewest rungs climbed, and then by keeping earlier conditions tighter. One is only kept if it has a near miss that none before it has. It says all that a full offer does, and is taken in the same way.
- A `Shortfall` has the `count` that the search has now, and the `most` that any loosening returns with no limits.
- `suggest_within` fails with `NotLooser` just when `suggest` does, even if the bad rung is beyond the limits.

## Featuring records
To put some products forward, give their positions to `suggest` or `suggest_within` as `featured`. Give the same positions to an offer's `featured_near_misses` to see which of them it would add, in the order of the records.

```stet
import shop/rescue { Condition }
import shop/rescue/ranges

data Shoe { name: Text, dollars: Int, color: Text }

fn price(shoe: Shoe) -> Int? { shoe.dollars }
fn has_color(shoe: Shoe, color: Str) -> Bool { shoe.color == color }

fn main() {
  shoes = [
    Shoe { name: "Ridge", dollars: 95, color: "red" },
    Shoe { name: "Brook", dollars: 70, color: "blue" },
    Shoe { name: "Fern", dollars: 75, color: "green" },
  ]

  conditions = [
    ranges.within("price", price, :at_most(80), [(:at_most(100), 2)]),
    Condition<Shoe>.new("color", "red", has_color(_, "red")).or_drop(cost: 3),
  ]

  on_sale: List<Size> = [2]
  if rescue.suggest(shoes, conditions, featured: on_sale) is :offers(offers) {
    for offer in offers {
      changes = offer.concessions.map(each => "{each.name} {each.offered}").join(" and ")
      Console.print("With {changes} you'd get {offer.count}.")
      for at in offer.featured_near_misses(on_sale) {
        Console.print("  {shoes[at].name} is on sale!")
      }
    }
  }
}
```
```text
With color any you'd get 2.
  Fern is on sale!
With price at most 100 you'd get 1.
```

- An offer is featured if at least one of its near misses is. A record that the search already returns doesn't count, and having more featured records doesn't put an offer ahead.
- You get the same offers as with nothing featured, and only their order changes. Featuring never brings in an offer that `max_offers` leaves out, so ask for more if you want a dearer one to be seen.
- Featured full offers go ahead of all the others. They keep their order among themselves, and so do the others.
- Partial offers move in the same way, but the first always has as many records as the limits allow, and each always has a near miss that none before it has. So a featured one with fewer records gets no higher than second, and none passes an offer that it would leave with nothing new.
- The positions may come in any order. One that's repeated counts once, and one that's past the last record is ignored.

## Speed
A search that needs rescuing runs every rung's test on every record, and some again for each offer, so keep the tests cheap. The cheapest offers are then found exactly, which takes exponential time at worst. With short ladders, that starts to show at about 15 conditions that nearly every record misses. It shows sooner with long ladders, many records wanted or hundreds of offers. So if strangers choose any of those, give the call a CPU limit with `tasks.isolated`.

These times are from bench/main.stet, on random records, which are a hard case.

| Records | Conditions | Rungs each | Wanted | Offers | Time |
|-:|-:|-:|-:|-:|-:|
| 10,000 | 5 | 5 | 20 | 3 | 2 ms |
| 1,000,000 | 5 | 5 | 1,000 | 3 | 0.2 s |
| 10,000 | 5 | 1,000 | 100 | 3 | 0.3 s |
| 10,000 | 5 | 100 | 1,000 | 3 | 1.7 s |
| 10,000 | 8 | 30 | 100 | 3 | 5 s |
| 1,000,000 | 10 | 4 | 20 | 3 | 0.5 s |
| 10,000 | 10 | 4 | 20 | 1,000 | 3 s |
| 100,000 | 15 | 4 | 20 | 3 | 1.2 s |
| 10,000 | 20 | 4 | 10 | 3 | 7 s |

These are for `suggest_within`, beside the time that `suggest` took for the same search in that run. A limit on cost that's just too low for a full offer is the hardest.

| Records | Conditions | Rungs each | Wanted | Limit | Offers | Time | `suggest` |
|-:|-:|-:|-:|-|-|-:|-:|
| 1,000,000 | 6 | 5 | 1,000 | 2 conditions | 3 full | 0.24 s | 0.23 s |
| 1,000,000 | 6 | 5 | 1,000 | cost just too low | 3 partial | 0.24 s | 0.23 s |
| 1,000,000 | 6 | 10 | 1,000 | 3 conditions | 3 full | 0.8 s | 0.7 s |
| 1,000,000 | 6 | 10 | 1,000 | cost just too low | 3 partial | 1.0 s | 0.7 s |
| 10,000 | 5 | 1,000 | 100 | cost a little over the cheapest | 3 full | 0.3 s | 0.3 s |
| 10,000 | 5 | 1,000 | 100 | 4 conditions | 3 partial | 0.1 s | 0.3 s |
| 10,000 | 5 | 1,000 | 100 | cost just too low | 3 partial | 0.3 s | 0.3 s |
| 10,000 | 5 | 1,000 | 100 | cost just too low | 100 partial | 1.6 s | 2.5 s |

Partial offers are exact too. If there are at most four combinations of rungs for each record, they're all counted, and the limits hardly affect the time. Otherwise it can be exponential, and grows with the number of records that the limits allow, even for a count that `suggest` would at once call out of reach. Records that are close on one ladder just when they're far on the others are harder than random ones. The worst that was found for five ladders of 1,000 rungs, 10,000 records and 100 wanted took 20 s, where `suggest` took 10 s.

Where each near miss fails just one condition and each rung costs 1 more than the last, millions of offers tie. These are from test/ties.stet.

| Records | Conditions | Rungs each | Wanted | Limit | Offers | Time |
|-:|-:|-:|-:|-|-|-:|
| 10,000 | 5 | 1,000 | 100 | none | 3 full | 0.2 s |
| 10,000 | 5 | 1,000 | 100 | cost just too low | 3 partial | 2.5 s |
| 200 | 10 | 21 | 20 | none | 3 full | 0.05 s |
| 30 | 30 | 2 | 10 | none | 3 full | 0.01 s |
| 30 | 30 | 2 | 11 | 10 conditions | 3 partial | 0.5 s |

**The worst times known** are these, for three offers. A search stays exact however long it takes, and larger ones take longer still.

| Records | Conditions | Rungs each | Wanted | Limit | Time |
|-|-:|-:|-:|-|-:|
| 10,000 random | 5 | 1,000 | 1,000 | none | 16 s |
| 10,000 random | 5 | 1,000 | 5,000 | none | 29 s |
| 10,000 random | 5 | 1,000 | 10,001 | a cost that allows about half of them | 31 s |
| 1,000,000 random | 6 | 13 | 2,000,000 | a cost that allows 40,000 | 38 s |
| 10,000 random | 100 | 2 | 2 | none | over 4 minutes |
| 30 that miss one condition, and 200 that miss one or two | 30 | 2 | 300 | 10 conditions | 40 s |
| 4,995 that tie as above | 5 | 1,000 | 300 | cost just too low | 36 s |
| 4,995 that tie as above | 5 | 1,000 | 1,000 | cost just too low | stopped after 280 s |

Featuring adds a pass over the featured positions and a few over the near misses, for each offer. These are for 1,000,000 records and 6 conditions of 5 rungs, and include listing each offer's featured records.

| Wanted | Offers | Nothing featured | 100,000 featured |
|-:|-|-:|-:|
| 1,000 | 3 full | 0.23 s | 0.24 s |
| 1,000 | 3 partial | 0.24 s | 0.24 s |
| 500,000 | 26 full | 0.95 s | 1.06 s |
| 500,000 | 100 partial | 2.8 s | 3.1 s |

## What's proved
Of any offer:
- An offer returns exactly the number of records that it promises, and `results` finds just those, in order.
- A full offer, as all of `suggest`'s are, has the requested count, and wouldn't if it were tightened by one rung. A partial one would lose a record.
- Its near misses are just the records that it adds, each once and in order, and it loses none that the search already had.
- It has one concession for each condition that it loosens, in order, with that condition's name, the label that was asked for, and the label and cost of the rung offered. Its cost is their exact sum.
- It never loosens a mandatory condition, and its cost and its number of concessions are within any limits.
- `featured_near_misses` lists just those of its near misses that are among the positions that you give it, each once and in order.

Of the answers:
- A search is left alone just when it already has enough results, whatever the limits.
- A list of offers has from one to `max_offers` of them, all different.
- `:out_of_reach` means that no loosening has enough, and gives the most that one has.
- `:partial_offers` is only given if nothing within the limits has enough.
- `:nothing_to_offer` means that no loosening within the limits adds a record.
- A `Shortfall` has the true count, and the most that any loosening has.
- `suggest` and `suggest_within` fail just when the search has too few results, and a ladder that isn't mandatory would lose a record that every mandatory condition accepts.

Of which offers you get, and their order:
- The full offers are the cheapest loosenings that have enough, can't be tightened and are within any limits, whatever is featured. Such a loosening is only left out if the list is full of offers that are cheaper, or that win the tie as described above.
- Featured full offers come before the others, and each kind is cheapest first, with ties in that same order.
- Partial offers are picked as described under Limits, whatever is featured. You only get fewer than `max_offers` if no other loosening within the limits would show something new.
- The first partial offer has as many records as the limits allow, and each has a near miss that none before it has.
- Featured partial offers stay in the order in which they were picked, and so do the others. A featured one moves up until the next step would put it first with fewer records, or leave the offer that it passed with nothing new.

Of the rest:
- A loosening returns a record just when it's at least as loose as `rungs_needed` says, and none does if that returns none. `rungs_needed` fails just when a ladder that isn't mandatory would lose that record, and every mandatory condition accepts it.
- `Condition.new` and `or_else` make just the rung that you describe, and `or_drop` one that accepts every record. Adding a rung changes nothing else, so a mandatory condition stays so. A new condition isn't mandatory, and `mandatory` makes it so without changing its name or rungs.
- A ladder's costs start at 0 and never fall. `or_else` and `or_drop` only fail for a rung that's cheaper than an earlier one.

**Where the proofs stop:**
- They take each rung's test, label and cost as given, so they can't tell whether a label describes its test.
- They're checked for Int records with tests that may accept, reject or panic on any record (proved.stet), and for the programs in this folder. The code that picks the offers never sees a record, so its proofs hold for every type of record.
- Your own `stet prove` or `stet release` proves none of them again, unless a claim or a `must` line of yours leads to the package. It then proves those that it needs with your records and tests, which takes about half a minute the first time.
- If one of your tests calls the package on the same type of record, your program releases, and your claims can use the rule that there are at most `max_offers` offers. One that needs any other rule here may be refused, since Stet can't reason about a test's answers from inside a call that the test makes. To use them all, have the test run the other condition's rung itself, as in `budget.rungs[0].matches(shoe)`. Or make that a condition on another type, such as `data Inner { shoe: Shoe }`, and then it can make any call.
- They're about calls that return. That a call ends and doesn't panic is only tested, so a program that says `must not panic` can't be released if it asks for offers. One that says `must only panic explicitly` can, though it has to prove its own indexes, or write `shoes.get(at) else panic("…")`.
- Speed and memory are only measured. test/ties.stet gives searches with many ties 10 s each, and test/memory.py checks that rungs share a table.

**Checked on every call:** `results` panics on rungs that are off their ladders or loosen a mandatory condition.

**Only tested:** that no test is given a record that an earlier mandatory condition rejects, that `ranges` and `categories` build the rungs that you describe, the taxonomy, and which condition and rung a refusal names. Whole searches, with and without limits and featured records, and including ones made by those builders, are compared with a model that tries every combination of rungs. That moving several partial offers at once wouldn't get a featured one higher is also only tested.

That your program releases is only tested too. The scripts test/release_*.py add the package to projects of their own, and prove, release and run them. They cover the three examples above, every mix of kinds of rung, five types of record, tests that could panic, never end or call the package, and every call under `must only panic explicitly`. `stet test --scripts` runs them, and needs Python 3. The scripts in slow/, which are run by hand, try each mix again with claims that rest on the package's, and each call from inside a test.
