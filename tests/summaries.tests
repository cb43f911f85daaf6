// Puts offers for the demo's shoes into words, so that a test can list the ones that it expects.

import rescue { Offer }
import ../demo/shoe_shop { Shoe }

// Says what the offer gives up, and names the shoes at these positions.
pub fn summary(offer: Offer, shoes: [Shoe], positions: [Size]) -> Text {
  changes = offer.concessions.map(each => "{each.name} {each.offered}").join(" and ")
  names = positions.map(at => shoes[at].name).join(", ")
  "{changes} (cost {offer.cost}, count {offer.count}) [{names}]"
}
