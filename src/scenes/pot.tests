// A bed so small that generated sheets often tie, or lead to the same cuts.
import ../model
import ../valuation { Points }
import ./garden { Plan, sheet_of, ShownStretch, span }

pub const pot = Plan { title: "Pot", length_cm: 9, unusable: [span(3, 5)] }
pub const pot_usable: List<Int> = [0, 1, 2, 5, 6, 7, 8]

// These leave room for two households or more.
pub type PotWidth = Int where 1 <= it <= 3

// No cut is further than this from the unusable part.
pub type PotSnap = Int where 0 <= it <= 3

// Some points on each side of a position.
pub type Split = Int where 1 <= it <= 8
pub data Taste { before: Points, split: Split, after: Points }

pub fn Taste.parts(self) -> List<model.Part> {
  [
    model.Part { from_cm: 0, to_cm: @split, points: @before },
    model.Part { from_cm: @split, to_cm: 9, points: @after },
  ]
}

pub fn Taste.sheet(self) -> Text {
  sheet_of(@parts().map(part => (part.from_cm, part.to_cm, part.points)))
}

pub fn cuts_for(tastes: [(Str, Taste)], plantable_cm: Int, snap_cm: Int) -> List<ShownStretch> {
  households = tastes.map(((name, taste)) => model.Household { name, parts: taste.parts() })
  model.divide(9, pot_usable, households, plantable_cm, snap_cm).map(each => {
    model.Stretch { household, from_cm, to_cm } = each
    usable_cm = pot_usable.count(cm => from_cm <= cm < to_cm)
    ShownStretch { household, from_cm, to_cm, usable_cm, narrow: usable_cm < plantable_cm }
  })
}
