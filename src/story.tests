// These tests read every branch of the story, without playing it.
import ./meaning { Meaning }
import ./passage
import ./story/reasons
import ./story/remarks

fn passages(beat: Beat) -> List<Text> {
  match beat {
    :chapter(_, _, _) | :mood(_) | :play | :rummage | :reckoning => []
    :reminisce(reminiscence) => [reminiscence.question, reminiscence.reward]
    :tell(text) => [text]
    :name(naming) => [naming.scene]
    :slip(slip) => [slip.scene]
    :stretch(stretching) => stretching.likenesses.map(like => like.1) + [stretching.scene]
    :deepen(deepening) => [deepening.scene, deepening.outcome]
    :glue(gluing) => [gluing.scene, gluing.outcome]
    :quiz(quiz) => [quiz.cue, quiz.reward]
    :talk(talk) => talk.replies.map(reply => reply.1) + [talk.cue, talk.otherwise]
    :last_word(found, lost) => [found.cue, found.reward, lost.cue, lost.reward]
  }
}

// The meanings that must have words before the beat.
fn needs(beat: Beat) -> List<Meaning> {
  // A reminiscence is left out if its own word was never made.
  if beat is :reminisce(reminiscence) {
    return passage.slots(passages(beat).join("\n")).filter(slot => slot != reminiscence.meaning)
  }

  named: List<Meaning> = match beat {
    :slip(slip) => [slip.meaning]
    :stretch(stretching) => stretching.likenesses.map(like => like.0)
    :deepen(deepening) => [deepening.from]
    :glue(gluing) => [gluing.head, gluing.tail]
    :quiz(quiz) => [quiz.meaning]
    :talk(talk) => talk.replies.map(reply => reply.0)
    :play => [:towel]
    else => []
  }

  named + passages(beat).flat_map(text => passage.slots(text))
}

fn gives(beat: Beat) -> Meaning? {
  match beat {
    :name(naming) => naming.meaning
    :stretch(stretching) => stretching.feeling
    :deepen(deepening) => deepening.to
    :glue(gluing) => gluing.meaning
    else => none
  }
}

test "no word is used before its moment, and no meaning gets two" {
  var known = List<Meaning>()
  for beat in whole(each(reasons.all)) {
    expect needs(beat).filter(needed => not known.has(needed)) == []
    given = gives(beat) else continue
    expect not known.has(given)
    known.push(given)
  }
}

fn percent_english(bath: [Beat]) -> Int {
  words = bath.flat_map(beat => passages(beat)).flat_map(text => passage.wrens_words(text))
  (100 * words.count(word => not word.contains("<"))).ceil_div(words.size)
}

test "Wren's English thins with every bath, down to none" {
  shares = baths.map(bath => percent_english(bath))
  for at in 1..shares.size { expect shares[at] < shares[at - 1] }
  expect shares[0] > 80 and shares.last() == 0
}

test "Wren can answer every word without English" {
  topic = each(Meaning.all)
  fitting = remarks.all.filter(remark => remark.0 == [topic])
  expect fitting.any(remark => not passage.has_wren_speak_english(remark.1))
}

test "every remark uses the twins' words" {
  for (_, text) in remarks.all { expect not passage.slots(text).is_empty() }
}
