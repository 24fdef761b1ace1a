import ./hearing { three_words }
import ./splitting { split }

expect find(split("well I do not know")) == [Doubt { lead_in: 0, start: 1, end: 5 }]

test "a guess keeps the small words before a doubt, and the rest doesn't" {
  speech = split("snuggle up? I'm not sure. Is it?")
  expect rest(speech, find(speech)) == ["snuggle", "is", "it"]
  expect guess(three_words(), speech, find(speech)) == ["snuggle", "up", "is", "it"]
}

fn rest_of(line: Str) -> List<Text> { rest(split(line), find(split(line))) }

expect rest_of(each("I forget", "I don’t know")) == []
expect rest_of("sorry, no idea") == ["sorry"]
expect rest_of("Glug? I'm not sure. Is it?") == ["glug", "is", "it"]
