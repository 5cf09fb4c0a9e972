// The patterns that a blanket can be woven in: which dye each thread has, and which thread is on
// top where two cross.
import colors

// Warps run down the blanket, and wefts run across it.
pub type Axis = warp | weft

pub table Dye | label: Str | red: Int | green: Int | blue: Int {
  scarlet     | "Scarlet"  | 200      | 42         | 44
  navy        | "Navy"     | 34       | 52         | 104
  pine        | "Pine"     | 26       | 96         | 78
  gold        | "Gold"     | 242      | 188        | 62
  cream       | "Cream"    | 244      | 234        | 210
  sky         | "Sky"      | 104      | 162        | 212
  plum        | "Plum"     | 108      | 48         | 104
  rose        | "Rose"     | 224      | 122        | 140
  camel       | "Camel"    | 204      | 158        | 104
  soot        | "Soot"     | 52       | 46         | 48
}

pub fn Dye.css_color(self) -> colors.Color { colors.rgb(u8(@red), u8(@green), u8(@blue)) }

pub type Binding = plain | twill | herringbone

pub table Plaid | label: Str   | binding: Binding {
  hamper        | "Hamper"     | :twill
  gingham       | "Gingham"    | :plain
  heather       | "Heather"    | :twill
  shortbread    | "Shortbread" | :herringbone
}

pub data Stripe { dye: Dye, width: Int }

// A sett lists the stripes from the middle of the blanket outward. They then repeat in a mirror.
pub fn Plaid.sett(self) -> List<Stripe> {
  stripes: List<(Dye, Int)> = match self {
    :hamper => [(:cream, 1), (:scarlet, 6), (:navy, 3), (:gold, 1), (:pine, 4)]
    :gingham => [(:cream, 2), (:sky, 4), (:cream, 4), (:navy, 2)]
    :heather => [(:gold, 1), (:plum, 5), (:rose, 3), (:cream, 1), (:sky, 2), (:navy, 2)]
    :shortbread => [(:scarlet, 1), (:camel, 7), (:soot, 2), (:cream, 2), (:soot, 1)]
  }

  stripes.map(((dye, width)) => Stripe { dye, width })
}

// The dye of the thread at `place`, among `count` that lie side by side.
pub fn Plaid.dye_at(self, place: Int, count: Int) -> Dye {
  outward = @sett().flat_map(stripe => List.filled(stripe.width, stripe.dye))
  repeat = outward + outward.reversed()
  repeat[(place - count / 2).floor_mod(repeat.size)]
}

// Which thread the loom laid on top.
pub fn Binding.top(self, column: Size, row: Size) -> Axis {
  is_warp = match self {
    :plain => (column + row) % 2 == 0
    :twill => (column + row) % 4 < 2
    :herringbone if column % 16 < 8 => (column + row) % 4 < 2
    :herringbone => (row + 17 - column % 16) % 4 < 2
  }

  if is_warp { :warp } else { :weft }
}

// No thread floats over or under more than two of its neighbors in a row, so each is really woven
// in.
pub proof fn every_thread_is_woven_in(binding: Binding, column: u16, row: u16) {
  spec top = binding.top(column, row)
  claim binding.top(column, Int(row) + 1) != top or binding.top(column, Int(row) + 2) != top
  claim binding.top(Int(column) + 1, row) != top or binding.top(Int(column) + 2, row) != top
}
