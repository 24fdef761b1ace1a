// The whole story, in order.
import ./script { Beat }
import ./story/call
import ./story/eight
import ./story/five
import ./story/four
import ./story/nine
import ./story/seven
import ./story/six
import ./story/three

pub const title = "OUR WORD FOR TOWEL"

pub const opening =
  "You have a twin called Wren. She is eleven minutes younger than you, and has never accepted it."

pub const farewell = "Across the road, the sign goes on blinking."

const baths: List<List<Beat>> = [
  three.beats,
  four.beats,
  five.beats,
  six.beats,
  seven.beats,
  eight.beats,
  nine.beats,
]

pub fn whole(reason_for_call: [Beat]) -> List<Beat> {
  baths.flat_map(bath => bath) + call.opening + reason_for_call + call.looking_back + call.ending
}
