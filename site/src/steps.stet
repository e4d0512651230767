// What the helper can tell the player to do next, whether or not it's aimed.
import ./helper { Suggestion }
import ./remedies { Remedy }

pub type Step = close(Suggestion) | remedy(Remedy)

// The switch or the damaged line that it points at.
pub fn Step.line(self) -> Size? {
  match self {
    :close(suggestion) => suggestion.line
    :remedy(:cut(line) | :split(line) | :shift(line)) => line
    :remedy(_) => none
  }
}
