// Everything that a plan's file holds.
import ./room { Room }
import ./route { Stop }
import ./walk { Walk }

// Each version of a plan shares the walks that haven't changed since the one before.
pub data Plan {
  title: Text,
  notes: List<Text>,
  room: Room,
  stops: List<Stop>,
  walks: List<Frozen<Walk>>,
}

pub type Change = | walks(List<Frozen<Walk>>)

// Returns the change that undoes this one.
pub fn Plan.apply(edit self, take change: Change) -> Change {
  match take change {
    :walks(walks) => :walks(replace(edit @walks, walks))
  }
}
