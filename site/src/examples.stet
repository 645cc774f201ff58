// Messages to start from. All but the last have faults that translations really arrive with.
import ./sources { Sources }

pub data Example { title: Text, lesson: Text, sources: Sources }

const shared_photos: Str = embed "examples/shared_photos.txt"
const two_forms: Str = embed "examples/two_forms.txt"
const exact_numbers: Str = embed "examples/exact_numbers.txt"
const offset: Str = embed "examples/offset.txt"
const two_counts: Str = embed "examples/two_counts.txt"
const complete: Str = embed "examples/complete.txt"

pub const all: List<Example> = [
  example("Shared photos", "A count inside a gender", shared_photos),
  example("Trial period", "Only English's two forms", two_forms),
  example("Orders", "Exact numbers beat categories", exact_numbers),
  example("Guests", "An offset, and a misspelled name", offset),
  example("Hotel booking", "Two counts in one sentence", two_counts),
  example("Book basket", "All six forms, done right", complete),
]

fn example(title: Str, lesson: Str, arabic: Str) -> Example {
  Example { title, lesson, sources: Sources { arabic: arabic.trim() } }
}

pub fn is_example(pair: Sources) -> Bool { all.any(it => it.sources == pair) }
