import ./rules/review { review }

fn problems_in(title: Str) -> List<Text> {
  source = all.first_where(it => it.title == title)?.sources.arabic else ""
  :reviewed(found) = review(source) else panic("every example should be readable")
  found.findings.filter(it => it.severity != :note).map(it => it.title)
}

test "each example has the faults that it's there to show" {
  expect problems_in("Trial period") == ["Missing zero, two, few and many in days"]
  expect problems_in("Orders") == ["Unreachable: zero"]
  expect problems_in("Guests")
    == [`{host} vanishes from 2 of 7 sentences`, `{hots} is only in 1 of 7 sentences`]
  expect problems_in("Hotel booking")
    == ["Missing zero and many in rooms", "Missing zero, few and many in nights"]
  expect problems_in("Book basket") == []
}
