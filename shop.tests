// A small shop that the tests search.

import ./condition { Condition }

pub data Shoe { price: Int, color: Text, size: Int }

pub fn shoes() -> List<Shoe> {
  [
    Shoe { price: 95, color: "red", size: 9 },
    Shoe { price: 70, color: "blue", size: 9 },
    Shoe { price: 60, color: "red", size: 11 },
    Shoe { price: 75, color: "red", size: 9 },
    Shoe { price: 120, color: "red", size: 9 },
    Shoe { price: 99, color: "red", size: 9 },
    Shoe { price: 90, color: "green", size: 9 },
    Shoe { price: 400, color: "red", size: 9 },
  ]
}

pub fn costs_at_most(shoe: Shoe, most: Int) -> Bool { shoe.price <= most }
fn has_color(shoe: Shoe, color: Str) -> Bool { shoe.color == color }
fn has_size(shoe: Shoe, size: Int) -> Bool { shoe.size == size }

// Only the shoe at position 3 meets all of these.
pub fn wishes() -> List<Condition<Shoe>> {
  [
    Condition<Shoe>.new("price", "up to 80", costs_at_most(_, 80))
      .or_else("up to 100", costs_at_most(_, 100), cost: 2)
      .or_else("up to 150", costs_at_most(_, 150), cost: 6),
    Condition<Shoe>.new("color", "red", has_color(_, "red")).or_drop(cost: 3),
    Condition<Shoe>.new("size", "9", has_size(_, 9)).or_drop(cost: 0).mandatory(),
  ]
}
