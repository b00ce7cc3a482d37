// takes [LOG]
//
// This is the only module that reads or prints. The others work on plain values.
import cli
import io
import ./breaths
import ./excerpt
import ./groups
import ./index
import ./log { Log, Problem }
import ./notes
import ./numbering { TakeName }
import ./phrases { Phrase }
import ./replays
import ./report

// Cuts a keyboard log into phrases, and lists each idea with its takes.
data Options {
  log: cli.FileOrDash?,     // the log of key and pedal events, or else standard input
  pause: Silence = 1500ms,  // how long a silence ends a phrase
  breath: Silence?,         // also cut after a gap this long, if the tune starts again there
  notes: Bool,              // list every note, phrase by phrase, in place of the index
  wanted: TakeName?,        // print this take as a log of its own, in place of the index
} where wanted is none or not notes, "--take can't be used with --notes"

Options is cli.Cli {
  log as "LOG", pause as "--pause TIME", breath as "--breath TIME", wanted as "--take IDEA.TAKE"
}

type Silence = Duration where it >= 1ms, "must be at least 1ms"

type BadLine { line: Size, problem: Problem }
type NoSuchTake { name: TakeName }

fn read_log(path: Path?) -> Log {
  var night = Log(), line: Size = 0
  io.reader_or_stdin(path).each_line(text => {
    line += 1
    night.add_line(text, line) catch problem { fail BadLine { line, problem } }
  })

  night
}

// The phrases have a note for every press, and none is split under a held pedal.
spec fn are_faithful(listed: [Phrase], night: Log) -> Bool {
  notes.are_notes_of(listed.flat_map(phrase => phrase.notes), night.events)
    and phrases.spare_held_pedal(night, listed)
}

fn process(night: Log, options: Options) -> Text {
  // What's reported is faithful to the log, lists every phrase, and keeps replays together.
  claim before report.note_list(listed) { are_faithful(listed, night) }

  claim before report.index_of(_, listed, shown) {
    are_faithful(listed, night)
      and shown.lists(listed)
      and groups.keeps_replays_together(shown.positions(), listed)
      and if options.breath is none {
        replays.stay_together(shown, night.events, options.pause.ms())
      }
  }

  // A printed take has the notes of one phrase, counted from its first press.
  claim before report.take_log(lines, start) {
    any listed: [Phrase] {
      are_faithful(listed, night) and any phrase in listed {
        excerpt.has_just_the_notes(lines, phrase) and start == phrase.start()
      }
    }
  }

  whole = phrases.of_log(night, options.pause.ms())
  played = if options.breath is some(time) { breaths.cut(night, whole, time.ms()) } else { whole }
  if options.notes { return report.note_list(played) }
  found = index.build(played)
  if options.wanted is some(name) {
    phrase = numbering.find_named(found, name) else fail NoSuchTake { name }
    return report.take_log(excerpt.lines_of(night, phrase), phrase.start())
  }

  prove if options.breath is none {
    replays.stay_together(found, night.events, options.pause.ms())
  } by {
    replays.follow_from_phrases(night, played, found, options.pause.ms())
  }

  report.index_of(night, played, found)
}

fn main() -> u8 {
  options = cli.read<Options>("takes") catch e { return cli.report(e) }
  night = read_log(options.log?.path()) catch e {
    return match e {
      BadLine(bad) => io.report(1, "takes: line {bad.line}: {bad.problem.message}")
      io.Error(reason) => io.report(2, "takes: {reason}")
    }
  }

  output = process(night, options) catch missing {
    return io.report(2, "takes: the index has no take {missing.name}")
  }

  io.with_stdout(add => add(output)) catch e { return io.report(3, "takes: output was lost: {e}") }

  0
}
