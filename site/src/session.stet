// What follows from the message in the editor, and from the values that the reviewer is trying.
import ./rules/review { review }
import ./views/editor

pub live outcome = review(editor.source)
