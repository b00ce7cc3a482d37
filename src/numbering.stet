// Finds a take by the numbers that the index gives it.
import ./index { Index }
import ./phrases { Phrase }

// This is kept as it was typed, for the message if there's no such take.
pub type TakeName = Text
  where is_take_name(it), "must be two whole numbers from 1 with a dot between, such as 2.10"

fn is_take_name(name: Str) -> Bool {
  name.cut('.') is (idea, some(number)) and counts_from_one(idea) and counts_from_one(number)
}

fn counts_from_one(digits: Str) -> Bool {
  digits.bytes.all(digit => digit.is_digit()) and digits.bytes.any(digit => digit != '0')
}

pub fn find_named(found: Index, name: TakeName) -> Phrase? {
  claim if result is some(phrase) {
    any entries in found.ideas {
      any entry in entries { entry.role is :attempt(_) and entry.phrase == phrase }
    }
  }

  (idea, number) = name.cut('.')

  // A number that's too large for an Int is no take's either.
  find(found, try idea.parse_digits(10), try (try number).parse_digits(10))
}

fn find(found: Index, idea: Int, number: Int) -> Phrase? {
  entries = try found.ideas.get(idea - 1)
  entries.filter(entry => entry.role is :attempt(_)).get(number - 1)?.phrase
}
