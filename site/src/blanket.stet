// The whole blanket as it lies on the grass.
import ./plaid { Plaid }
import ./surface { Surface }
import ./weave { Weave }

pub type Blanket { pub readonly weave: Weave, pub readonly surface: Surface }

pub fn Blanket.new(plaid: Plaid, columns: u8, rows: u8) -> Blanket {
  Blanket { weave: Weave(plaid, columns, rows), surface: Surface(columns, rows) }
}
