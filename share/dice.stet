// Numbers for a search that has to give the same answer every time. An approval is held to such an
// answer, so these don't come from a library that could change.
pub type Dice { state: Int }

pub fn Dice.new() -> Dice { Dice { state: 1 } }

pub fn Dice.below(edit self, limit: Int) -> Int {
  @state = @state * 48_271 % 2_147_483_647  // Park and Miller's generator
  @state % limit
}
