// Which parts of the source to point at.
import ./message { BranchId, Message, Span }
import ./reading { Reading }

// Lines count from 1, and `start` and `end` are offsets in that line's bytes.
pub data LineSpan { line: Size, start: Size, end: Size }

// The branches that a sentence is made of. One that holds further choices is shown by its key
// alone, or it would cover the branches that weren't taken.
pub fn spans_of(message: Message, reading: Reading) -> List<Span> {
  reading.steps.filter_map(step => step.branch()).map(id => span_of(message, id))
}

fn span_of(message: Message, id: BranchId) -> Span {
  branch = message.branch(id)
  if not branch.parts.any(part => part is :choice(_)) { return branch.span }
  key = message.source[branch.span.start..branch.wording.start - 1].trim()
  Span { start: branch.span.start, end: branch.span.start + key.size }
}

// Cuts a span at each line's end.
pub fn by_line(source: Str, span: Span) -> List<LineSpan> {
  var pieces = List<LineSpan>(), line: Size = 1, line_start: Size = 0
  for text in source.split('\n') {
    start = max(span.start, line_start)
    end = min(span.end, line_start + text.size)
    if start < end {
      pieces.push(LineSpan { line, start: start - line_start, end: end - line_start })
    }

    line += 1
    line_start += text.size + 1
  }

  pieces
}
