// What can stand between a robot that's saved and its wiring list, and the words for that.
import io

pub type ListTrouble =
  | changed     // It isn't one of this run's own, so it may hold someone's notes.
  | not_a_list  // Something else has its name.
  | not_written(io.Error)
  | not_kept(io.Error)  // The engineer asked for a copy of the old one, and that failed.
  | left                // The engineer chose to leave the old one.
  | out_of_date         // Any of those, as q recalls it later.

pub fn ListTrouble.sentence(self, list: Path) -> Text {
  rest = match self {
    :changed => {
      "{list.display()} isn't its list as you opened or saved it. It may hold notes, or be another robot's."
    }
    :not_a_list => "{list.display()} holds something other than a list."
    :not_written(e) => "its list isn't: {e.unquoted()}"
    :not_kept(e) => "its list isn't, as the old one couldn't be kept: {e.unquoted()}"
    :left => "{list.display()} is out of date."
    :out_of_date => "its list is out of date."
  }

  "The robot is saved, but {rest}"
}
