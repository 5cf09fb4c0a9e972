// All that Darn's panel says.
import ./mending { Report, Shortage }
import ./needle { Refusal }
import ./plaid { Dye }
import ./tool { Tool }

// What the last press has to tell, by hand or on Mend.
pub type Notice = refusal(Refusal) | report(Report)

// What the panel says while there's no notice. `chosen` is none only if the ball is empty.
pub fn usual_hint(chosen: Dye?) -> Text {
  if chosen is some(dye) { "Hold on a run to darn it with {dye.name}." } else { Tool.darn.hint }
}

pub fn Notice.message(self) -> Text {
  match self {
    :refusal(:no_run) => "There's no run here."
    :refusal(:no_yarn(dye, axis)) => "No {dye.name} {axis.name} on the ball"
    :refusal(:too_short) => "This thread is too short and has to be pulled out first."
    :report(:nothing_to_mend) => "There's no run to mend."
    :report(:fell_short(shortfall)) => {
      var sentences = List<Text>()
      if shortfall.shortage is some(shortage) { sentences.push(sentence_for(shortage)) }
      if shortfall.has_swapped_dye {
        sentences.push("A dye is in use elsewhere, so another stands in.")
      }

      sentences.join(" ")
    }
  }
}

// Each of these has to fit on one line of the smallest panel.
fn sentence_for(shortage: Shortage) -> Text {
  match shortage {
    :runs_left_in([_]) => "The marked thread is too short. Pull it out."
    :runs_left_in(_) => "The marked threads are too short. Pull them out."
    :edge_out_of_reach => "Some threads are too short to rebuild the edge."
  }
}
