// Which parts of the source to point at.
import ./message { BranchId, Message, Span }
import ./reading { Reading }

// Lines count from 1, and `start` and `end` are offsets in that line's bytes.
data LineSpan { line: Size, start: Size, end: Size }

// The branches that a sentence is made of. One that holds further choices is shown by its key
// alone, or it would cover the branches that weren't taken.
pub fn spans_of(message: Message, reading: Reading) -> List<Span> {
  reading.branches().map(id => span_of(message, id))
}

fn span_of(message: Message, id: BranchId) -> Span {
  branch = message.branch(id)
  if not branch.parts.any(part => part is :choice(_)) { return branch.span }
  key = message.source[branch.span.start..branch.wording.start - 1].trim()
  Span { start: branch.span.start, end: branch.span.start + key.size }
}

// Cuts a span at each line's end.
fn by_line(source: Str, span: Span) -> List<LineSpan> {
  var pieces = List<LineSpan>(), line: Size = 1, line_start: Size = 0
  for text in source.split('\n') {
    start = max(span.start, line_start)
    end = min(span.end, line_start + text.size)
    if start < end {
      pieces.push(LineSpan { line, start: start - line_start, end: end - line_start })
    }

    line += 1
    line_start += text.size + 1
  }

  pieces
}

pub data Stretch { text: Text, is_marked: Bool }

// Cuts the source into lines, and each line at the spans, which have to be in order and apart.
pub fn marked_lines(source: Str, spans: [Span]) -> List<List<Stretch>> {
  marks = spans.flat_map(span => by_line(source, span))
  var lines = List<List<Stretch>>()
  for text in source.split('\n') {
    var stretches = List<Stretch>(), done: Size = 0
    for mark in marks {
      if mark.line != lines.size + 1 { continue }
      stretches.push(Stretch { text: text[done..mark.start], is_marked: false })
      stretches.push(Stretch { text: text[mark.start..mark.end], is_marked: true })
      done = mark.end
    }

    stretches.push(Stretch { text: text[done..], is_marked: false })
    lines.push(stretches)
  }

  lines
}
