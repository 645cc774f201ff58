import ./parser { parse }

test "a select's representatives are the words of every select on its variable" {
  message = parse(`{g, select, female {} other {}}{g, select, male {} female {} other {}}`)
  expect representatives_of(message, "g") == [:word("female"), :word("male"), :unlisted]
}

test "the English adds its variables, words and exact numbers" {
  english = `{n, plural, =1250 {} other {}}{g, select, robot {} female {} other {}}`
  message = parse(`{g, select, female {} other {}}`).beside(parse(english, language: :english))
  expect message.variables() == ["g", "n"]
  expect representatives_of(message, "g") == [:word("female"), :word("robot"), :unlisted]
  expect representatives_of(message, "n").has(:number(1250))
}
