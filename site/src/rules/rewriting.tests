import ./coverage { missing_keys }
import ./drafts
import ./parser { parse }
import ./reading { follow }
import ./unfolding { unfold }

fn filled_in(source: Str, position: Size) -> Text {
  message = parse(source)
  keys = missing_keys(unfold(message).steps(), position).sorted_by(key => key.rank())
  add_branches(message, position, keys)
}

fn says_the_same(a: Message, b: Message) -> Bool {
  unfold(a).sentences.all(it => follow(b, it.example).pieces == it.reading.pieces)
}

test "tidying gives each branch a line, and keeps the wording's own spaces and quotes" {
  expect tidy(parse(`A {g,select,female{ '{'{n,plural,offset:1 =0{x}other{#}}}other{y}}.`)) == `
    A {g, select,
      female { '{'{n, plural, offset:1
        =0 {x}
        other {#}
      }}
      other {y}
    }.
    `
}

test "new branches go where they belong, and follow the layout" {
  expect filled_in(`{n, plural, =0 {a} one {b} many {c} other {# d}}`, 0)
    == `{n, plural, =0 {a} one {b} two {# d} few {# d} many {c} other {# d}}`
  expect filled_in("\{g, select,\n  male \{a}\n  other \{b}\n}", 0)
    == "\{g, select,\n  male \{a}\n  female \{b}\n  other \{b}\n}"
}

test "tidying changes no sentence, and a second time changes nothing" (seed: u32) {
  message = parse(drafts.write(drafts.grow(seed)))
  tidied = parse(tidy(message))
  expect says_the_same(message, tidied) and says_the_same(tidied, message)
  expect tidy(tidied) == tidied.source
}

test "filling in a choice changes no sentence, and leaves it lacking nothing" (seed: u32) {
  message = parse(drafts.write(drafts.grow(seed)))
  position = message.choices.find_where(choice => choice.rule.keys.has(other)) else return
  filled = parse(filled_in(message.source, position))
  expect says_the_same(message, filled)
  expect missing_keys(unfold(filled).steps(), position) == []
}
