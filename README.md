# rescue
A shopper asks for five things at once and gets no results. This Stet package finds the gentlest ways to loosen such a search, so that you can say "With a price of at most 100, you'd get 3."

You give it your records and the search's conditions. Each condition has a **ladder**, which is a list of ever looser versions of it, such as "at most 80", "at most 100" and "any price". Each version is a **rung**. It has a test that accepts or rejects a record, and a cost that says how much the shopper would mind. Rung 0 is what they asked for, and costs nothing.

You get back a few offers, cheapest first. Each says what to give up, exactly how many records the search would then return, and its **near misses**, which are the records that it would add.

## Running a search
Add this folder to your program with `stet add DIR shop/rescue`. Then save this example as src/main.stet, and run it with `stet run src/main.stet`.

```stet
import shop/rescue { Condition }
import shop/rescue/ranges

data Shoe { name: Text, dollars: Int, color: Text, size: Int }

fn price(shoe: Shoe) -> Int? { shoe.dollars }
fn has_color(shoe: Shoe, color: Str) -> Bool { shoe.color == color }
fn has_size(shoe: Shoe, size: Int) -> Bool { shoe.size == size }

fn main() {
  shoes = [
    Shoe { name: "Ridge", dollars: 95, color: "red", size: 9 },
    Shoe { name: "Brook", dollars: 70, color: "blue", size: 9 },
    Shoe { name: "Cairn", dollars: 60, color: "red", size: 11 },
  ]

  conditions = [
    ranges.within("price", price, :at_most(80), [(:at_most(100), 2), (:at_most(150), 6)]),
    Condition<Shoe>.new("color", "red", has_color(_, "red")).or_drop(cost: 3),
    Condition<Shoe>.new("size", "9", has_size(_, 9)).mandatory(),
  ]

  match rescue.suggest(shoes, conditions, wanted: 1) {
    :enough(count) => Console.print("There are already {count} results.")
    :out_of_reach(most) => Console.print("No search finds more than {most}.")
    :offers(offers) => for offer in offers {
      changes = offer.concessions.map(each => "{each.name} {each.offered}").join(" and ")
      names = offer.near_misses.map(at => shoes[at].name).join(", ")
      Console.print("With {changes} you'd get {offer.count}, adding {names}.")
    }
  }
}
```
```text
With price at most 100 you'd get 1, adding Ridge.
With color any you'd get 1, adding Brook.
```

Records are named by their positions in your list. For a longer program, with five conditions, run `stet run demo/main.stet` in this folder.

| To | Call |
|-|-|
| Make a condition from any test | `Condition<R>.new(name, label, test)` |
| Make one that widens a range | `ranges.within(name, value_of, asked, wider)`, where a range is `:between(a, b)`, `:at_least(a)` or `:at_most(b)` |
| Make one that generalizes a category | `categories.under(name, category_of, taxonomy, asked, costs)`, with a `categories.Taxonomy` of (category, parent) pairs |
| Add a rung to any condition | `.or_else(label, test, cost)`, or `.or_drop(cost)` |
| Never loosen it | `.mandatory()` |
| Get offers | `rescue.suggest(records, conditions, wanted: 1, max_offers: 3)` |
| Cap what's given up | `rescue.suggest_within(records, conditions, limits, wanted: 1, max_offers: 3)` |
| Put some records forward | Add `featured: positions` to either call |
| Take an offer, and get all of its records | `rescue.results(records, conditions, offer.rungs)` |
| See how far off a record is | `rescue.rungs_needed(record, conditions)` |

## What's proved, and what's only tested
`stet prove` proves these of every call that returns:
- An offer returns exactly the number of records that it promises, and `results` finds just those. It loses none that the search had, and its near misses are just the new ones.
- An offer says just what it gives up and what that costs. It never loosens a mandatory condition, or goes over your limits.
- An offer gives up no more than it has to. Tightened by one rung, it would no longer have the wanted count, or if it was already short of that, it would lose a record.
- You get from one to `max_offers` different offers. They're chosen and ordered as described below. A loosening that's within your limits, has the wanted count and can't be tightened is never left out for a dearer one.
- A search is left alone just when it has enough results. You're only told that the count is out of reach, or that there's nothing to offer, when that's so, and the counts that come with those answers are true.
- A search fails just when it needs loosening and a ladder would lose a record, as described below.
- `rungs_needed` gives the tightest rungs that return a record, and `featured_near_misses` lists just the featured records that an offer adds.
- `Condition.new`, `or_else`, `or_drop` and `mandatory` make just the condition that you describe, and a ladder's costs never fall.

The proofs take each rung's test, label and cost as given, so they can't tell whether a label describes its test. They're checked for Int records with tests that may accept, reject or panic on any record, and for the programs in this folder. The code that picks the offers never sees a record, so its proofs hold for every type.

`results` checks its rungs on every call, and panics if one is off its ladder or loosens a mandatory condition.

These are only tested, by `stet test --scripts`, which needs Python 3:
- Each call ends, and doesn't panic. Speed and memory are only measured.
- `ranges` and `categories` build the rungs that you describe, and a failure names the right condition and rung.
- No test is given a record that an earlier mandatory condition rejects.
- Moving several partial offers at once wouldn't get a featured one higher.
- A program that adds the package can be released.

Whole searches are also compared with a slow model that tries every combination of rungs.

## The rules in detail
### Ladders and offers
- A rung's cost is its whole cost, and an offer's is the sum over the rungs that it ends on. Adding a rung that's cheaper than the one before it fails with `CheaperRung`.
- Each rung has to accept all that the one before it does. If one loses any of your records, a search that needs loosening fails with `NotLooser`, even if that rung is beyond your limits. A record that any mandatory condition rejects doesn't count. `ranges.within` fails at once if a range narrows, or closes an end that was open.
- Once a mandatory condition rejects a record, no later condition's test is given it. So put one such as "has a color" ahead of the tests that rely on it.
- Offers of equal cost go by fewest rungs climbed, then by most records, and then by keeping earlier conditions tighter.

### Limits on what's given up
`suggest` reaches the wanted count at any sacrifice, or makes no offer. `suggest_within` takes `Limits`, and makes the best offers within them, even if they fall short. [EXAMPLES.md](EXAMPLES.md) shows how.

`max_cost` is the most that an offer may cost, and `max_loosened` is the most conditions that it may loosen. Give either, both or neither, each as a whole number from 0 up. A loosened condition counts once, however far it climbs, and even if its rung is free.

| Answer | When it's given |
|-|-|
| `:enough` | The search already has the wanted count. |
| `:full_offers` | Something within the limits has the wanted count. The offers are chosen and ordered as by `suggest`. |
| `:partial_offers` | Nothing within the limits has the wanted count, but something adds a record. |
| `:nothing_to_offer` | Nothing within the limits adds a record. |

Partial offers go by most records, then lowest cost, then fewest rungs climbed, and then by keeping earlier conditions tighter. One is only kept if it has a near miss that none before it has. The last two answers have a `Shortfall`, with the `count` that the search has now and the `most` that it could have with no limits.

### Featured records
An offer is featured if at least one of its near misses is among the `featured` positions, and `offer.featured_near_misses(featured)` lists those. Positions may come in any order, and repeats or ones past the last record are ignored. [EXAMPLES.md](EXAMPLES.md) shows this too.

Featuring only changes the order of the offers, so raise `max_offers` if you want a dearer one to be seen. Featured full offers go ahead of the others, and each kind keeps its order. Partial offers move in the same way, but only as far as leaves the first with the most records, and each with a near miss that none before it has.

## What you could run into
### Slow searches
A search that needs loosening runs every rung's test on every record, so keep the tests cheap. A million records with five short ladders take about 0.2 s.

A search stays exact however long it takes, which is exponential at worst. With short ladders, that starts to show at about 15 conditions that nearly every record misses. It shows sooner with long ladders, many records wanted or hundreds of offers. Partial offers can slow down suddenly once there are more than four combinations of rungs for each record. So if strangers choose any of those, give the call a CPU limit with `tasks.isolated`.

These are the worst times known, for three offers, and larger searches take longer still. [bench/README.md](bench/README.md) has the usual times.

| Records | Conditions | Rungs each | Wanted | Limit | Time |
|-|-:|-:|-:|-|-:|
| 10,000 random | 5 | 1,000 | 1,000 | none | 16 s |
| 10,000 random | 5 | 1,000 | 5,000 | none | 29 s |
| 10,000 random | 5 | 1,000 | 10,001 | a cost that allows about half of them | 31 s |
| 1,000,000 random | 6 | 13 | 2,000,000 | a cost that allows 40,000 | 38 s |
| 10,000 random | 100 | 2 | 2 | none | over 4 minutes |
| 30 that miss one condition, and 200 that miss one or two | 30 | 2 | 300 | 10 conditions | 40 s |
| 4,995 that each miss one condition, with evenly rising costs | 5 | 1,000 | 300 | a cost just too low for a full offer | 36 s |
| The same 4,995 | 5 | 1,000 | 1,000 | a cost just too low for a full offer | stopped after 280 s |

### Lookup tables and constants
The function that you give `ranges.within` or `categories.under` may have arguments stored with it, as `price(_, prices)` has a table. If the condition has two or more looser rungs, they share one copy of those. Such a condition can't be kept in a `const`, or in the default of a slice parameter. Instead, write a function that makes it, and call that as the program runs. Or make the table a `const`, and read it in a function that has no stored arguments. Any other range or category can be a constant.

A test that you give `or_else` holds its own copy of its arguments, so pass a large one as `Frozen.of(prices)`.

### Releasing your program
Your tests may compute anything, and needn't be proved safe. If one panics, the program stops with that test's own error.

- A program that says `must not panic` can't be released if it asks for offers. One that says `must only panic explicitly` can, though it has to prove its own indexes, or write `shoes.get(at) else panic("…")`.
- If a claim or a `must` line of yours leads to the package, your release proves the rules that it needs again. That takes about half a minute the first time.
- If one of your tests calls the package on the same type of record, the only rule that your claims are sure to be able to use is that there are at most `max_offers` offers. To use them all, have the test run the other condition's rung itself, as in `budget.rungs[0].matches(shoe)`. Or make that a condition on another type, such as `data Inner { shoe: Shoe }`.

## Changing the package
[AGENTS.md](AGENTS.md) says where the code and the tests are, and [NOTES.md](NOTES.md) has the rules that must always hold.
