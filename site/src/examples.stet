// Messages to start from. All but the last have faults that translations really arrive with.
import ./sources { Sources }

pub data Example { title: Text, lesson: Text, sources: Sources }

const shared_photos: Str = embed "examples/shared_photos.txt"
const two_forms: Str = embed "examples/two_forms.txt"
const exact_numbers: Str = embed "examples/exact_numbers.txt"
const exact_numbers_english: Str = embed "examples/exact_numbers_english.txt"
const offset: Str = embed "examples/offset.txt"
const offset_english: Str = embed "examples/offset_english.txt"
const two_counts: Str = embed "examples/two_counts.txt"
const complete: Str = embed "examples/complete.txt"
const complete_english: Str = embed "examples/complete_english.txt"

pub const all: List<Example> = [
  example("Shared photos", "A count inside a gender", shared_photos),
  example("Trial period", "Only English's two forms", two_forms),
  example("Orders", "Exact numbers beat categories", exact_numbers, english: exact_numbers_english),
  example("Guests", "An offset, and a misspelled name", offset, english: offset_english),
  example("Hotel booking", "Two counts in one sentence", two_counts),
  example("Book basket", "All six forms, done right", complete, english: complete_english),
]

fn example(title: Str, lesson: Str, arabic: Str, english: Str = "") -> Example {
  Example { title, lesson, sources: Sources { arabic: arabic.trim(), english: english.trim() } }
}

pub fn is_example(shown: Sources) -> Bool { all.any(it => it.sources == shown) }
