import ./hearing { three_words }
import ./splitting { split }

expect find(split("well I do not know")) == [Doubt { lead_in: 0, start: 1, end: 5 }]

test "a guess keeps the small words before a doubt, and the rest doesn't" {
  speech = split("snuggle up? I'm not sure. Is it?")
  expect rest(speech, find(speech)) == ["snuggle", "is", "it"]
  expect guess(three_words(), speech, find(speech)) == ["snuggle", "up", "is", "it"]
}
