import ./fixtures { crew, verdicts_of }

test "a new key moves a pass from one trainee to another" {
  results = corrected(crew(), verdicts_of([("Q1", :rekey("B"))]))
  expect results.filter(one => one.has_gained_pass()).map(one => one.name) == ["Chose B"]
  expect results.filter(one => one.has_lost_pass()).map(one => one.name) == ["Perfect"]
}

const some_verdicts: List<Verdict> = [
  :keep, :rekey("B"), :accept_two("A", "B"), :withdraw, :give_mark,
]

test "a preview gives the marks that the verdict would, whatever has been decided before" {
  (earlier, other, tried) =
    (some_verdicts[each(0..5)], some_verdicts[each(0..5)], some_verdicts[each(0..5)])
  preview = what_if(crew(), verdicts_of([("Q1", earlier), ("Q2", other)]), "Q1", tried)
  kept = corrected(crew(), verdicts_of([("Q2", other)]))
  decided = corrected(crew(), verdicts_of([("Q2", other), ("Q1", tried)]))
  expect preview.map(one => one.before) == kept.map(one => one.after)
  expect preview.map(one => one.after) == decided.map(one => one.after)
}
