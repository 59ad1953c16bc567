// A deck's plan. The boards run across its width, and the joists run along its depth, away from the
// house.
import ./lengths { foot }

pub const shortest_side = 4 * foot
pub const longest_side = 60 * foot

pub type Side = Int where shortest_side <= it <= longest_side

pub data Outline { width: Side, depth: Side }

pub data Plan { outline: Outline }
