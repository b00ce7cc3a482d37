// Lays out what was found, for the composer to read.
import ./index { Entry, Idea }
import ./log { Log }
import ./notes { Note }
import ./pedal { Pedal }
import ./phrases { Phrase }
import ./pitch
import ./wording { clock_time, exact_time, key_names }

// Lists each note on one line, with a blank line between phrases.
pub fn note_list(played: [Phrase]) -> Text {
  played.map(phrase => phrase.notes.map(note_line).join("")).join("\n")
}

fn note_line(note: Note) -> Text {
  mark = if note.is_guessed { "  ending guessed" } else { "" }
  key = pitch.name(note.key).pad_end(4)
  "{exact_time(note.start)}  {exact_time(note.end)}  {key}  line {note.line}{mark}\n"
}

pub fn index_of(night: Log, played: [Phrase], ideas: [Idea]) -> Text {
  var text = summary(night, played, ideas)
  for at, idea in ideas { text.add("\n{idea_section(at + 1, idea)}") }
  text
}

fn summary(night: Log, played: [Phrase], ideas: [Idea]) -> Text {
  note_count = played.sum(phrase => phrase.notes.size)
  var text = "{ideas.size.with_noun("idea", "ideas")} in "
  text.add("{played.size.with_noun("phrase", "phrases")}, ")
  text.add("from {note_count.with_noun("note", "notes")}.\n")

  guessed = played.sum(phrase => phrase.notes.count(note => note.is_guessed))
  if guessed > 0 {
    text.add("Guessed {guessed.with_noun("ending", "endings")} where the log has no release.\n")
  }

  unused = night.events.count(event => event.action is :release(_)) - (note_count - guessed)
  if unused > 0 {
    text.add("Ignored {unused.with_noun("release", "releases")} with no press.\n")
  }

  if Pedal(night).stuck_since() is some(time) {
    text.add("The pedal never came up after {clock_time(time)}, so it counts as held to the end.\n")
  }

  text
}

fn idea_section(number: Int, idea: Idea) -> Text {
  var text = "Idea {number}: {melody_of(idea.entries[0])}\n"
  for at, entry in idea.entries { text.add(entry_lines("take {at + 1}", entry)) }
  text
}

fn melody_of(entry: Entry) -> Text { key_names(entry.tune.notes.map(note => Int(note.key))) }

fn entry_lines(label: Str, entry: Entry) -> Text {
  played = entry.phrase.notes
  var text = "  {clock_time(played[0].start)}  {label}, "
  text.add("{played.size.with_noun("note", "notes")} from line {played[0].line}\n")
  if entry.differences is some(found) {
    for line in wording.describe(found, entry.tune.size()) { text.add(detail(line)) }
  }

  for note in played.filter(note => note.is_guessed) {
    text.add(detail("ending guessed for {pitch.name(note.key)} on line {note.line}"))
  }

  text
}

fn detail(line: Str) -> Text { "             {line}\n" }
