// A price list as the builder has typed it, which may not be a proper one.
import ../../share/lengths { show }
import ../../share/prices {
  BoardKind, BoxSize, Listing, OnHand, Price, PriceList, SparesPercent, TaxRate,
}
import ./money

// One of the values on a list.
pub type Entry =
  | board_price(BoardKind)
  | on_hand(BoardKind)
  | joist_foot
  | box
  | box_size
  | spares
  | tax

pub type PriceForm { texts: Map<Entry, Text> }

pub fn PriceForm.new(prices: PriceList) -> PriceForm {
  var texts = Map<Entry, Text>()
  for listing in prices.boards {
    texts[:board_price(listing.kind)] = price_text(listing.price)
    texts[:on_hand(listing.kind)] = "{listing.on_hand}"
  }

  texts[:joist_foot] = price_text(prices.joist_foot)
  texts[:box] = price_text(prices.box)
  texts[:box_size] = "{prices.box_size}"
  texts[:spares] = "{prices.spares}%"
  texts[:tax] = "{money.thousandths(prices.tax)}%"
  PriceForm { texts }
}

fn price_text(price: Price?) -> Text { money.dollars(price else return "") }

pub fn PriceForm.text_at(self, entry: Entry) -> Text {
  @texts.get(entry) else if entry is :on_hand(_) { "0" } else { "" }
}

pub fn PriceForm.enter(edit self, entry: Entry, text: Str) { @texts[entry] = text }

// Takes everything from another list but the counts on hand, since one board can't go into two
// decks.
pub fn PriceForm.copy_from(edit self, source: PriceList) {
  claim every kind: BoardKind {
    @text_at(:on_hand(kind)) == (old self).text_at(:on_hand(kind))
  }

  @texts.retain((entry, _) => entry is :on_hand(_))
  for entry, text in PriceForm(source).texts {
    if entry is not :on_hand(_) { @texts[entry] = text }
  }
}

// Each kind of board that has a price or a count, even a blank or a bad one. It may come twice.
pub fn PriceForm.kinds(self) -> List<BoardKind> {
  @texts.keys().filter_map(entry => match entry {
    :board_price(kind) | :on_hand(kind) => some(kind)
    else => none
  })
}

// It's none if any value is bad.
pub fn PriceForm.prices(self) -> PriceList? {
  var prices = PriceList {}, boards = Map<BoardKind, Listing>()
  for entry, text in @texts {
    if not read_into(edit prices, edit boards, entry, text) { return none }
  }

  prices.boards = boards.values().filter(it => not it.is_blank()).sorted_by(it => it.kind.rank())
  prices
}

pub fn PriceForm.bad_entries(self) -> List<Entry> {
  var prices = PriceList {}, boards = Map<BoardKind, Listing>(), bad = List<Entry>()
  for entry, text in @texts {
    if not read_into(edit prices, edit boards, entry, text) { bad.push(entry) }
  }

  bad
}

// Returns false if the value is bad.
fn read_into(
  edit prices: PriceList,
  edit boards: Map<BoardKind, Listing>,
  entry: Entry,
  typed: Str,
) -> Bool {
  text = typed.trim()
  match entry {
    :board_price(_) | :on_hand(_) | :joist_foot | :box | :spares | :tax if text.is_empty() => {}
    :board_price(kind) =>
      boards.get_or_insert(kind, Listing { kind }).price = read_price(text) else return false
    :on_hand(kind) =>
      boards.get_or_insert(kind, Listing { kind }).on_hand = read_on_hand(text) else return false
    :joist_foot => prices.joist_foot = read_price(text) else return false
    :box => prices.box = read_price(text) else return false
    :box_size => prices.box_size = read_box_size(text) else return false
    :spares => prices.spares = read_spares(text) else return false
    :tax => prices.tax = read_tax(text) else return false
  }

  true
}

fn read_price(text: Str) -> Price? {
  Price.of(try money.parse((text.strip_prefix("$") else text).trim(), 2))
}

fn read_on_hand(text: Str) -> OnHand? { OnHand.of(try money.parse(text, 0)) }
fn read_box_size(text: Str) -> BoxSize? { BoxSize.of(try money.parse(text, 0)) }
fn read_spares(text: Str) -> SparesPercent? { SparesPercent.of(try read_percent(text, 0)) }
fn read_tax(text: Str) -> TaxRate? { TaxRate.of(try read_percent(text, 3)) }

fn read_percent(text: Str, places: Size) -> Int? {
  money.parse((text.strip_suffix("%") else text).trim(), places)
}

// As in: 12' cedar.
pub fn board_name(kind: BoardKind) -> Text { "{show(kind.length)} {kind.wood.label.lower_ascii()}" }

// What to say if this entry's value is bad.
pub fn Entry.rule(self) -> Text {
  a_price = "must be blank, or $0.00 to $9,999.99 in whole cents."
  match self {
    :board_price(kind) => "The price of {board_name(kind)}, {show(kind.width.face)} wide, {a_price}"
    :on_hand(kind) => "The number on hand of {board_name(kind)}, {show(kind.width.face)} wide, must be a whole number from 0 to 9,999."
    :joist_foot => "The joists' price per foot {a_price}"
    :box => "The price of a box of screws {a_price}"
    :box_size => "Screws in a box must be a whole number from 1 to 10,000."
    :spares => "Spares must be a whole percentage from 0 to 25."
    :tax => "Tax must be a percentage from 0 to 25, with up to three decimals."
  }
}
