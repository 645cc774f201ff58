// Finds the tags in a sentence, such as <b> and <a href="{url}">, so that each can be drawn whole.
import scan { Scanner }
import unicode
import ./reading { Piece }

// One tag, or the wording between two.
pub data Run { pieces: List<Piece> = [], is_tag: Bool }

// What a count or a placeholder is taken for. It can be anywhere in a tag but at its name's start.
const stand_in = "."

const special = ascii_set("<>=")

pub fn runs_of(pieces: [Piece]) -> List<Run> {
  edges =
    tag_edges(pieces.map(piece => if piece is :text(text) { text } else { stand_in }).join(""))
  var runs: List<Run> = [Run { is_tag: false }], offset: Size = 0
  for piece in pieces {
    :text(text) = piece else {
      add(edit runs, piece)
      offset += stand_in.size
      continue
    }

    var done: Size = 0
    while edges.get(runs.size - 1) is some(edge) and edge <= offset + text.size {
      add(edit runs, :text(text[done..edge - offset]))
      runs.push(Run { is_tag: runs.size % 2 == 1 })
      done = edge - offset
    }

    add(edit runs, :text(text[done..]))
    offset += text.size
  }

  runs
}

fn add(edit runs: List<Run>, piece: Piece) {
  if piece != :text("") { runs[runs.size - 1].pieces.push(piece) }
}

// The start and then the end of each tag.
fn tag_edges(text: Str) -> List<Size> {
  var edges = List<Size>(), done: Size = 0
  while text[done..].find('<') is some(distance) {
    start = done + distance
    var input = scan.new(text[start + 1..])
    done = start + 1
    if not eat_tag(edit input) { continue }
    done += input.offset()
    edges.extend([start, done])
  }

  edges
}

// Reads what follows a <, and says whether that makes it a tag.
fn eat_tag(edit input: Scanner) -> Bool {
  _ = input.eat("/")
  first = input.peek() else return false
  if not unicode.is_word_char(first) { return false }
  _ = input.eat_chars_while(c => unicode.is_word_char(c) or c is '_' | '-' | '.' | ':')
  spaces = input.eat_chars_while(c => c.is_space())
  if input.eat(">") or input.eat("/>") { return true }

  // Only a name that begins with a Latin letter takes attributes, so "<5 or >9" is no tag.
  first is 'a'..='z' | 'A'..='Z' and not spaces.is_empty() and eat_attributes(edit input)
}

fn eat_attributes(edit input: Scanner) -> Bool {
  loop {
    _ = input.eat_until_one_of(special)
    if not input.eat("=") { return input.eat(">") }
    if input.eat(`"`) {
      _ = input.eat_until('"')
    } else if input.eat("'") {
      _ = input.eat_until('\'')
    }
  }
}
