# rescue
Finds the gentlest ways to loosen a search that returned too little. You give it records, and conditions that each have a ladder of looser versions with a cost for every rung. It returns a few offers, cheapest first. Each says what to give up, exactly how many records the search would then return, and which near misses would appear.

## Using it
Add this folder to your program with `stet add DIR shop/rescue`.

```stet
import shop/rescue { Condition }
import shop/rescue/ranges

data Shoe { name: Text, dollars: Int, color: Text, size: Int }

fn price(shoe: Shoe) -> Int? { shoe.dollars }
fn has_color(shoe: Shoe, color: Str) -> Bool { shoe.color == color }
fn has_size(shoe: Shoe, size: Int) -> Bool { shoe.size == size }

fn main() {
  shoes = [
    Shoe { name: "Ridge", dollars: 95, color: "red", size: 9 },
    Shoe { name: "Brook", dollars: 70, color: "blue", size: 9 },
    Shoe { name: "Cairn", dollars: 60, color: "red", size: 11 },
  ]

  conditions = [
    ranges.within("price", price, :at_most(80), [(:at_most(100), 2), (:at_most(150), 6)]),
    Condition<Shoe>.new("color", "red", has_color(_, "red")).or_drop(cost: 3),
    Condition<Shoe>.new("size", "9", has_size(_, 9)).mandatory(),
  ]

  match rescue.suggest(shoes, conditions, wanted: 1) {
    :enough(count) => Console.print("There are already {count} results.")
    :out_of_reach(most) => Console.print("No search finds more than {most}.")
    :offers(offers) => for offer in offers {
      changes = offer.concessions.map(each => "{each.name} {each.offered}").join(" and ")
      names = offer.near_misses.map(at => shoes[at].name).join(", ")
      Console.print("With {changes} you'd get {offer.count}, adding {names}.")
    }
  }
}
```
```text
With price at most 100 you'd get 1, adding Ridge.
With color any you'd get 1, adding Brook.
```
demo/main.stet is a longer program, with five conditions and a taxonomy.

| To | Call |
|-|-|
| Make a condition from any test | `Condition<R>.new(name, label, test)` |
| Make one that widens a range | `ranges.within(name, value_of, asked, wider)`, where a range is `:between(a, b)`, `:at_least(a)` or `:at_most(b)` |
| Make one that generalizes a category | `categories.under(name, category_of, taxonomy, asked, costs)`, with a `categories.Taxonomy` of (category, parent) pairs |
| Add a rung to any condition | `.or_else(label, test, cost)`, or `.or_drop(cost)` |
| Never loosen it | `.mandatory()` |
| Get offers | `rescue.suggest(records, conditions, wanted: 1, max_offers: 3)` |
| Get the positions of all of an offer's records | `rescue.results(records, conditions, offer.rungs)` |
| See how far off a near miss is | `rescue.rungs_needed(record, conditions)` |

- Rung 0 is what was asked for. A rung's cost is its whole cost, and an offer's is the sum over the rungs that it ends on. Adding a rung that's cheaper than the one before it fails with `CheaperRung`.
- Each rung has to accept all that the one before it does. If one loses any of your records, `suggest` fails with `NotLooser` when it has to loosen the search. `ranges.within` fails at once if a range narrows, or closes an end that was open.
- Offers of equal cost go by fewest rungs climbed, then by most records, and then by keeping earlier conditions tighter.

## Speed
A search that needs rescuing runs every rung's test on every record, and some again for each offer, so keep the tests cheap. The cheapest offers are then found exactly, which takes exponential time at worst. With short ladders, that starts to show at about 15 conditions that nearly every record misses. It shows sooner with long ladders, many records wanted or hundreds of offers. So if strangers choose any of those, give the call a CPU limit with `tasks.isolated`.

These times are from bench/main.stet, on random records, which are a hard case.

| Records | Conditions | Rungs each | Wanted | Offers | Time |
|-:|-:|-:|-:|-:|-:|
| 10,000 | 5 | 5 | 20 | 3 | 2 ms |
| 1,000,000 | 5 | 5 | 1,000 | 3 | 0.2 s |
| 10,000 | 5 | 1,000 | 100 | 3 | 0.3 s |
| 10,000 | 5 | 100 | 1,000 | 3 | 1.7 s |
| 10,000 | 8 | 30 | 100 | 3 | 5 s |
| 1,000,000 | 10 | 4 | 20 | 3 | 0.5 s |
| 10,000 | 10 | 4 | 20 | 1,000 | 3 s |
| 100,000 | 15 | 4 | 20 | 3 | 1.2 s |
| 10,000 | 20 | 4 | 10 | 3 | 7 s |

## What's proved
- An offer returns exactly the number of records that it promises, and `results` finds just those, in order.
- It has the requested count, and wouldn't if it were tightened by one rung.
- Its near misses are just the records that it adds, each once and in order, and it loses none that the search already had.
- It has one concession for each condition that it loosens, in order, with that condition's name, the label that was asked for, and the label and cost of the rung offered. Its cost is their exact sum.
- It never loosens a mandatory condition.
- `:offers` has from one to `max_offers` offers, all different, cheapest first and with ties in the order given above. A loosening that has enough and can't be tightened is only left out if the list is full of offers that go before it.
- A search is left alone just when it already has enough results.
- `:out_of_reach` means that no loosening has enough, and gives the most that one has.
- `suggest` fails just when the search has too few results, and a ladder that isn't mandatory would lose one of the records.
- A loosening returns a record just when it's at least as loose as `rungs_needed` says, and none does if that returns none.
- `Condition.new` and `or_else` make just the rung that you describe, and `or_drop` one that accepts every record. Adding a rung changes nothing else, so a mandatory condition stays so. A new condition isn't mandatory, and `mandatory` makes it so without changing its name or rungs.
- A ladder's costs start at 0 and never fall. `or_else` and `or_drop` only fail for a rung that's cheaper than an earlier one.

**Where the proofs stop:**
- They're in terms of the rungs' own tests, labels and costs. They're checked for Int records with tests that accept any set of them (proved.stet), and for the programs in this folder. The search that combines the needs never sees a record, so its proof doesn't depend on that.
- They're about calls that return. That a call ends and doesn't panic is only tested, and its speed is only measured.

**Checked on every call:** `results` panics on rungs that are off their ladders or loosen a mandatory condition.

**Only tested:** that `ranges` and `categories` build the rungs that you describe, the taxonomy, and which condition and rung a refusal names. Whole searches, including ones made by those builders, are compared with a model that tries every combination of rungs.
