// A shopper asks for five things at once and gets nothing, so the shop offers some ways out.
import rescue { Offer }
import ./shoe_shop { Shoe, catalog, wishes }

fn print_offer(offer: Offer, shoes: [Shoe]) {
  names = offer.near_misses.map(at => shoes[at].name).join(", ")
  Console.print("{offer.count} results, adding {names} (cost {offer.cost})")
  for each in offer.concessions {
    Console.print("  {each.name}: {each.offered}, instead of {each.asked}")
  }
}

fn main() {
  shoes = catalog()
  match rescue.suggest(shoes, wishes(), wanted: 2) {
    :enough(count) => Console.print("There are already {count} results.")
    :out_of_reach(most) => Console.print("No search finds more than {most}.")
    :offers(offers) => for offer in offers { print_offer(offer, shoes) }
  }
}
