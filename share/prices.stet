// A deck's price list, as it's saved. Every amount of money is a whole number of cents.
import ./plan { BoardWidth, Boards, StockLength, Wood }

pub type Price = Int where 0 <= it <= 999_999, "A price must be blank, or $0.00 to $9,999.99."
pub type OnHand = Int where 0 <= it <= 9_999, "Boards on hand must be 0 to 9,999."
pub type BoxSize = Int where 1 <= it <= 10_000, "Screws in a box must be 1 to 10,000."
pub type SparesPercent = Int where 0 <= it <= 25, "Spares must be 0% to 25%."

// In thousandths of a percent, so 8.25% is 8,250.
pub type TaxRate = Int where 0 <= it <= 25_000, "Tax must be 0% to 25%."

pub data BoardKind { wood: Wood, width: BoardWidth, length: StockLength }
pub data Listing { kind: BoardKind, price: Price? = none, on_hand: OnHand = 0 }

// There's just one way to write each list, so two that say the same are equal.
pub type Listings = List<Listing>
  where are_tidy(it), "List each kind of board once and in order, leaving out the blank ones."

pub data PriceList {
  boards: Listings = [],
  joist_foot: Price? = none,
  box: Price? = none,
  box_size: BoxSize = 350,
  spares: SparesPercent = 0,
  tax: TaxRate = 0,
}

pub fn BoardKind.rank(self) -> (Int, Int, Int) { (Int(@wood), Int(@width), @length) }

pub fn Listing.is_blank(self) -> Bool { @price is none and @on_hand == 0 }

fn are_tidy(listings: [Listing]) -> Bool {
  for i, listing in listings {
    if listing.is_blank() or (i > 0 and listings[i - 1].kind.rank() >= listing.kind.rank()) {
      return false
    }
  }

  true
}

// These two look up a length in the wood and width that `boards` has.
pub fn PriceList.board_price(self, boards: Boards, length: Int) -> Int? {
  Int(try @listing(boards, length)?.price)
}

pub fn PriceList.on_hand(self, boards: Boards, length: Int) -> Int {
  @listing(boards, length)?.on_hand else 0
}

fn PriceList.listing(self, boards: Boards, length: Int) -> Listing? {
  @boards.first_where(
    it => it.kind.length == length and it.kind.wood == boards.wood and it.kind.width == boards.width
  )
}
