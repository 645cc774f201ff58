import ./discrepancies { DiscrepancyKind }
import ./drafts
import ./parser { parse }
import ./plain
import ./unfolding { unfold }

fn uneven_in(source: Str) -> List<(Text, DiscrepancyKind, List<Text>)> {
  message = parse(source)
  sentences = unfold(message).sentences
  uneven_placeholders(message, sentences)
    .map(it => (it.name, it.kind, it.odd.map(at => sentences[at].path())))
}

test "a name that one branch drops is found" {
  expect uneven_in(`{g, select, female {{who}} male {he} other {{who}}}`)
    == [("who", :vanishes, ["/male"])]
}

test "a name outside the choices is in every sentence" {
  expect uneven_in(`{who} {g, select, female {{who}} other {x}}`) == []
}

test "it's whole sentences that are compared, and not branches" {
  expect uneven_in(`{g, select, female {{who}} other {}}{g, select, female {} other {{who}}}`) == []
}

test "a misspelled name is reported where it is, as well as where it should be" {
  expect uneven_in(`{n, plural, few {{woh}} other {{who}}}`)
    == [("who", :vanishes, ["/few"]), ("woh", :rare, ["/few"])]
}

test "a count may be spelled out for one number, but not for several" {
  expect uneven_in(`{n, plural, one {a} =7 {b} few {c} many {{n}} other {#}}`)
    == [("n", :vanishes, ["/few"]), ("n", :spelled_out, ["/=7", "/one"])]
}

test "a count vanishes from a branch that has no plural at all" {
  expect uneven_in(`{g, select, female {x} other {{n, plural, other {#}}}}`)
    == [("n", :vanishes, ["/female"])]
}

test "sentences with a gap aren't compared" { expect uneven_in(`{n, plural, few {# {who}}}`) == [] }

test "a name in a quarter of the sentences vanishes from the rest, and in fewer it's rare" {
  expect uneven_in(`{k, select, a {{x}} b {} c {} other {}}`)
    == [("x", :vanishes, ["/b", "/c", "/other"])]
  expect uneven_in(`{k, select, a {{x}} b {} c {} d {} other {}}`) == [("x", :rare, ["/a"])]
}

test "the uneven placeholders are those that trying every value finds" (seed: u32) {
  draft = drafts.grow(seed)
  whole = plain.trials(draft).filter(trial => not trial.saying.text.contains("∅"))
  ways = whole.group_by(trial => "/" + trial.saying.turns.map(turn => turn.wanted).join("/"))
  var expected = List<(Text, Int, Text)>()
  for name in Set.of(whole.flat_map(trial => trial.saying.shown)) {
    having = ways.keys().filter(path => ways[path][0].saying.shown.has(name))
    is_count = whole[0].values.get(name) is some(:number(_))
    is_rare = not is_count and having.size * 4 < ways.size
    for path, trials in ways {
      if having.has(path) != is_rare { continue }
      kind: DiscrepancyKind = if is_rare {
        :rare
      } else if is_count and Set.of(trials.flat_map(trial => trial.alike[name])).size == 1 {
        :spelled_out
      } else {
        :vanishes
      }

      expected.push((name, Int(kind), path))
    }
  }

  found = uneven_in(drafts.write(draft))
    .flat_map(((name, kind, paths)) => paths.map(path => (name, Int(kind), path)))
  expect found.sorted() == expected.sorted()
}

test "a count may not be spelled out for endless numbers, however few of them are small" {
  source = `{n, plural, =102 {#} =202 {#} few {#} many {#} other {}}{n, plural, offset:2 other {}}`
  expect uneven_in(source)[0] == ("n", :vanishes, ["/other/many", "/other/other"])
}
