import ./lengths { foot }

// Cedar that's 5½" wide.
pub fn cedar(feet: Int, price: Price?, on_hand: OnHand = 0) -> Listing {
  Listing {
    kind: BoardKind { wood: :cedar, width: :standard, length: feet * foot },
    price,
    on_hand,
  }
}

pub fn porch_prices() -> PriceList {
  PriceList { boards: [cedar(12, 18_50, 4)], joist_foot: 1_25, box: 32_99, spares: 10, tax: 8_250 }
}

pub fn alder_prices() -> PriceList {
  ipe = BoardKind { wood: :ipe, width: :standard, length: 16 * foot }
  PriceList {
    boards: [cedar(12, 17_00, 30), Listing { kind: ipe, price: 80_00, on_hand: 2 }],
    joist_foot: 1_10,
    box: 9_50,
    box_size: 100,
    spares: 5,
    tax: 6_000,
  }
}

test "a list has each kind of board once, in order, and none that's blank" {
  expect are_tidy([cedar(8, 0), cedar(12, none, 1)])
  expect not are_tidy([cedar(12, 1), cedar(8, 1)])
  expect not are_tidy([cedar(8, 1), cedar(8, 2)])
  expect not are_tidy([cedar(8, none)])
}
