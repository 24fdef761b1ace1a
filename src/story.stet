// The whole story, in order.
import ./script { Beat }
import ./story/three
import ./story/four
import ./story/five
import ./story/six
import ./story/seven

pub const title = "OUR WORD FOR TOWEL"

pub const opening =
  "You have a twin called Wren. She is eleven minutes younger than you, and has never accepted it."

pub fn childhood() -> List<Beat> {
  three.beats + four.beats + five.beats + six.beats + seven.beats
}
