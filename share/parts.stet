// The three parts that people play on a deck.

pub table Part | title: Str  | job: Str {
  framer       | "Framer"    | "Places the joists"
  finisher     | "Finisher"  | "Lays out the boards"
  homeowner    | "Homeowner" | "Approves the pattern"
}
