// Keeps track of what each phrase has turned out to be, while a night is sorted into ideas.
import ./likeness { near_phrases }

// The takes that share a wait all have the position of the first, whose standing is theirs too.
pub type Standing =
  | tune          // a take that's too long to be only an opening
  | waiting(Int)  // a short take that no tune has carried on yet
  | opening       // a short take that a tune carries on
  | broken_off    // a false start or a stumble
  | fragment      // too short to compare, and no false start
  | replay(Int)   // the phrase at this position, played again exactly

// Later phrases are compared with a model. One that broke off is none, or it would draw in every
// tune that starts the same way.
pub fn Standing.is_model(self) -> Bool { self is :tune | :waiting(_) | :opening }

// These don't use up the last few phrases, which it takes less to match.
fn Standing.is_passed_over(self) -> Bool { self is :opening | :broken_off }

// `counted` has the first playing of each phrase that isn't passed over. It follows from
// `by_phrase`, but searching that would be slow after thousands of openings in a row.
pub type Standings { by_phrase: List<Standing> = [], counted: List<Int> = [] }

pub fn Standings.new() -> Standings { Standings {} }

// Records the standing of the next phrase.
pub fn Standings.add(edit self, standing: Standing) {
  @by_phrase.push(standing)
  first = @first_playing(@by_phrase.size - 1)
  if not @of(first).is_passed_over() { @counted.push(first) }
}

// A tune has carried on the waiting take at `first`, and so all that share its standing.
pub fn Standings.end_wait(edit self, first: Int) {
  @counted.retain(at => @by_phrase[at] != :waiting(first))
  @by_phrase[first] = :opening
}

pub fn Standings.of(self, at: Int) -> Standing {
  if @by_phrase[at] is :waiting(first) { @by_phrase[first] } else { @by_phrase[at] }
}

fn Standings.first_playing(self, at: Int) -> Int {
  if @by_phrase[at] is :replay(first) { first } else { at }
}

// Returns the first playing of the last phrase that isn't passed over.
pub fn Standings.last_counted(self) -> Int? { @counted.last() }

// Returns the phrases that are moments before the next. Those are the last few as they were played,
// and then the last few that aren't passed over, each from the latest back.
pub fn Standings.nearby(self) -> List<Int> {
  count = @by_phrase.size
  List.filled_by(min(count, near_phrases), n => count - 1 - n)
    + @counted.last_items(near_phrases).reversed()
}

// Returns the models that these phrases are, or that they replay.
pub fn Standings.models_of(self, played: [Int]) -> List<Int> {
  played.map(at => @first_playing(at)).filter(at => @of(at).is_model())
}
