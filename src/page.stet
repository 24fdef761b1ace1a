// Lays the transcript out as lines of plain text.
import unicode
import unicode/wrapping
import ./lexicon { Memory, Step }
import ./stage { Line }

// Each paragraph has a blank line before it, but an exchange or a run of entries is kept together.
pub fn render(lines: [Line], width: Int) -> List<Text> {
  var rows = List<Text>()
  for at, line in lines {
    if at == 0 or not runs_on(lines[at - 1], line) { rows.push("") }
    rows.append(rows_of(line, width))
  }

  rows
}

fn runs_on(previous: Line, line: Line) -> Bool {
  (previous is :speech(one, _) and line is :speech(other, _) and one != other)
    or (previous is :entry(_, _, _) and line is :entry(_, _, _))
}

fn rows_of(line: Line, width: Int) -> List<Text> {
  match line {
    :heading(title) => ["", "~ ~ ~  {title}  ~ ~ ~"]
    :narration(text) => wrap("", "", text, width)
    :speech(speaker, text) => wrap("  {speaker.label}:".pad_end(8), "        ", text, width)
    :aside(text) => wrap("", " ", "({text})", width)
    :entry(form, meanings, mood) => {
      glosses = meanings.map(meaning => meaning.gloss).join("; ")
      wrap("    ", "      ", "{form} ({mood.name}): {glosses}", width)
    }
    :step(step) => wrap("  * ", "    ", describe(step), width)
    :recalled(step) => {
      wrap("  | ", "  | ", relive(step.memory), width) + wrap("  | ", "  | ", describe(step), width)
    }
  }
}

fn describe(step: Step) -> Text {
  meant = step.meaning.quoted()
  mood = step.memory.mood.name
  match step.change {
    :born(:coined) => "\"{step.form}\" means {meant}. It was born {mood}."
    :born(:glued(head, tail)) =>
      "\"{step.form}\" ({head} + {tail}) means {meant}. It was born {mood}."
    :corrected(was) | :mispronounced(was) => "\"{was}\" has turned into \"{step.form}\"."
    :stretched(was) => "\"{step.form}\" has stretched from {was.quoted()} to {meant}."
  }
}

fn relive(memory: Memory) -> Text {
  cause = if memory.act is some(act) { ", because you {act.past} her" } else { "" }
  "You are {memory.age}, and the mood is {memory.mood.name}{cause}. {memory.scene} {memory.outcome}"
}

fn wrap(first_margin: Str, margin: Str, text: Str, width: Int) -> List<Text> {
  var rows =
    wrapping.at_spaces(text, F64(width - margin.size), piece => F64(unicode.display_width(piece)))
  for at, edit row in rows {
    row.insert(0, if at == 0 { first_margin } else { margin })
  }

  rows
}
