// What the page says about the thread that's under the fingers.
import ./plaid { Axis, Dye }
import ./weave { Weave, grip_per_crossing }

pub table Strain | label: Str {
  untouched      | "Pinch and pull"
  slack          | "Slack"
  gathering      | "Gathering"
  sliding        | "Sliding"
  free           | "Free"
}

pub data Readout { dye: Dye, axis: Axis, grip: Int, pull: Int, strain: Strain }

// `pull` is none for a thread that's only pointed at.
pub fn Readout.new(weave: Weave, id: Size, pull: Int?, is_sliding: Bool) -> Readout {
  thread = weave.threads[id]
  strain: Strain = match pull {
    _ if thread.is_free() => :free
    none => :untouched
    some(_) if is_sliding => :sliding
    some(0) => :slack
    some(_) => :gathering
  }

  Readout { dye: thread.dye, axis: thread.axis, grip: weave.grip(id), pull: pull else 0, strain }
}

pub fn Readout.crossings(self) -> Int { @grip / grip_per_crossing }
