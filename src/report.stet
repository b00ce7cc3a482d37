// Lays out what was found, for the composer to read.
import ./excerpt { Line }
import ./index { Entry, Index, Take }
import ./log { Log }
import ./notes { Note }
import ./pedal { Pedal }
import ./phrases { Phrase }
import ./pitch
import ./wording { clock_time, exact_time, key_names }

// Lists each note on one line, with a blank line between phrases.
pub fn note_list(played: [Phrase]) -> Text {
  played.map(phrase => phrase.notes.map(note_line).join("")).join("\n")
}

fn note_line(note: Note) -> Text {
  mark = if note.is_guessed { "  ending guessed" } else { "" }
  key = pitch.name(note.key).pad_end(4)
  "{exact_time(note.start)}  {exact_time(note.end)}  {key}  line {note.line}{mark}\n"
}

// Writes the lines in the log's own form, with times counted from `start`.
pub fn take_log(lines: [Line], start: Int) -> Text {
  lines.map(line => log_line(line, start)).join("")
}

fn log_line(line: Line, start: Int) -> Text {
  words = match line.action {
    :press(key) => "on {pitch.name(key)}"
    :release(key) => "off {pitch.name(key)}"
    :pedal_down => "pedal down"
    :pedal_up => "pedal up"
  }

  mark = if line.is_guessed { " # ending guessed" } else { "" }
  "{wording.exact_seconds(line.time - start)} {words}{mark}\n"
}

pub fn index_of(night: Log, played: [Phrase], found: Index) -> Text {
  var text = summary(night, played, found.ideas.size)
  for idea, entries in found.ideas { text.add("\n{idea_section(idea, entries)}") }
  if found.fragments.size > 0 { text.add("\n{fragment_section(found.fragments)}") }
  text
}

fn summary(night: Log, played: [Phrase], idea_count: Int) -> Text {
  note_count = played.sum(phrase => phrase.notes.size)
  var text = "{idea_count.with_noun("idea", "ideas")} in "
  text.add("{played.size.with_noun("phrase", "phrases")}, ")
  text.add("from {note_count.with_noun("note", "notes")}.\n")

  cuts = played.count(phrase => phrase.is_after_breath)
  if cuts > 0 { text.add("Cut at {cuts.with_noun("breath", "breaths")}.\n") }

  guessed = played.sum(phrase => phrase.notes.count(note => note.is_guessed))
  if guessed > 0 {
    text.add("Guessed {guessed.with_noun("ending", "endings")} where the log has no release.\n")
  }

  unused = night.events.count(event => event.action is :release(_)) - (note_count - guessed)
  if unused > 0 {
    text.add("Ignored {unused.with_noun("release", "releases")} with no press.\n")
  }

  if Pedal(night).stuck_since() is some(time) {
    text.add("The pedal never came up after {clock_time(time)}, so it counts as held to the end.\n")
  }

  text
}

fn idea_section(idea: Int, entries: [Entry]) -> Text {
  first_take = entries.first_where(entry => entry.role is :attempt(_)) else entries[0]
  var text = "Idea {idea + 1}: {melody_of(first_take)}\n", takes = 0
  for entry in entries {
    text.add(match entry.role {
      :attempt(found) => {
        takes += 1
        entry_lines("take {takes}", entry, take_details(found, entry))
      }
      :false_start(begun) if begun == idea => entry_lines("false start", entry, [melody_of(entry)])
      :false_start(_) | :fragment => stray_lines(entry)
    })
  }

  text
}

fn fragment_section(entries: [Entry]) -> Text {
  "Fragments, too short to compare\n{entries.map(stray_lines).join("")}"
}

// Lists a phrase that isn't an attempt at the idea that it's under, if it's under one.
fn stray_lines(entry: Entry) -> Text {
  label = if entry.role is :false_start(idea) {
    "false start of idea {idea + 1}"
  } else {
    "fragment"
  }

  entry_lines(label, entry, [melody_of(entry)])
}

fn take_details(found: Take, entry: Entry) -> List<Text> {
  var lines = List<Text>()
  if found.away is some(time) {
    lines.push("a return, {clock_time(time)} after the last take")
  }

  if found.differences is some(changes) {
    lines.append(wording.describe(changes, entry.tune.size()))
  }

  lines
}

fn melody_of(entry: Entry) -> Text { key_names(entry.tune.voice.played.keys()) }

fn entry_lines(label: Str, entry: Entry, details: [Text]) -> Text {
  played = entry.phrase.notes
  var text = "  {clock_time(played[0].start)}  {label}, "
  text.add("{played.size.with_noun("note", "notes")} from line {played[0].line}\n")
  if entry.phrase.is_after_breath { text.add(detail("after a breath")) }
  for line in details { text.add(detail(line)) }
  for note in played.filter(note => note.is_guessed) {
    text.add(detail("ending guessed for {pitch.name(note.key)} on line {note.line}"))
  }

  text
}

fn detail(line: Str) -> Text { "             {line}\n" }
