// The paper that a plan is drawn on. It's measured in the plan's own sixteenths of an inch, from
// the deck's top left corner, and has margins for the labels.
import ../../share/plan { Outline }

// Labels and marks are sized in `unit`s, so that they look the same on a deck of any size.
pub data Sheet { unit: Int, left: Int, top: Int, width: Int, height: Int }

pub fn Sheet.new(outline: Outline) -> Sheet {
  unit = max(outline.width, outline.depth * 4 / 3) / 100
  Sheet {
    unit,
    left: -4 * unit,
    top: -5 * unit,
    width: outline.width + 9 * unit,
    height: outline.depth + 14 * unit,
  }
}

pub fn Sheet.shape(self) -> F64 { F64(@width) / F64(@height) }
