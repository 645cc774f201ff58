import ./rules/helpers { reviewed }

fn problems_in(title: Str, is_compared: Bool = false) -> List<Text> {
  chosen = all.first_where(it => it.title == title)?.sources else panic("there's no such example")
  english = if is_compared { chosen.english } else { "" }
  found = reviewed(chosen.arabic, english: english)
  found.findings.filter(it => it.severity != :note).map(it => it.title)
}

test "each example has the faults that it's there to show" {
  expect problems_in("Trial period") == ["Missing zero, two, few and many in days"]
  expect problems_in("Orders") == ["Unreachable: zero"]
  expect problems_in("Guests")
    == [`{host} vanishes from 2 of 7 sentences`, `{hots} is only in 1 of 7 sentences`]
  expect problems_in("Hotel booking")
    == ["Missing zero and many in rooms", "Missing zero, few and many in nights"]
  expect problems_in("Book basket") == []
}

test "the examples that have English show what it adds and what it clears" {
  expect all.filter(it => it.sources.english != "").map(it => it.title)
    == ["Orders", "Guests", "Book basket"]
  expect problems_in("Orders", is_compared: true)
    == ["Unreachable: zero", `{prize} is lost from 1 of 8 sentences`]
  expect problems_in("Guests", is_compared: true)
    == [`{host} is lost from 1 of 7 sentences`, `{hots} isn't in the English`]
  expect problems_in("Book basket", is_compared: true) == []
}
