# Notes

## Open questions
- **What does the keyboard's log look like?** SPEC.md gives no format, so README.md defines a plain
  one. A real recorder's output may need converting.
- **When did the pedal come up, if the log lost that?** It counts as held until the log says that
  it's up, since a guess could split a phrase under a held pedal. So a lost lift can join phrases.
- **Should a damaged line stop the run?** It does, with its line number. Skipping it could lose a
  key press without anyone noticing.

## Rules that must always hold
1. Every key I pressed becomes exactly one note.
2. An ending that was guessed is marked, and an ending that was logged is never changed.
3. A pause under a held pedal never splits my phrase.
4. The same phrase, played uniformly higher or faster, stays in the same group.
5. Nothing that I played is missing from the index, or is in it twice.
6. Adding ornaments doesn't make a new idea, and different tunes aren't filed as one.
7. The differences listed for a take are the real ones from the take before.
