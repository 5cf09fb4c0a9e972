// The whole blanket as it lies on the grass.
import ./plaid { Plaid }
import ./strand { Strand }
import ./surface { Surface }
import ./weave { Weave }

// There's a strand for each of the weave's threads, with the same id.
pub type Blanket {
  pub readonly weave: Weave,
  pub readonly surface: Surface,
  pub readonly strands: List<Strand>,
}

pub fn Blanket.new(plaid: Plaid, columns: u8, rows: u8) -> Blanket {
  weave = Weave(plaid, columns, rows)
  surface = Surface(columns, rows)
  strands = List.filled_by(weave.threads.size, id => Strand(weave.threads[id], surface, id))
  Blanket { weave, surface, strands }
}
