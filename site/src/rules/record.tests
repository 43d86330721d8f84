import ./fixtures { recorded }

// Each pair is a percentage and its day.
fn latest_of(sittings: [(Percent, Int)]) -> Assessment? {
  latest(
    sittings.map(((percent, day)) => recorded("Di", :whole_quiz(percent), day: day)),
    :whole_quiz,
  )
}

test "the latest record goes by date, and then by when it was recorded" {
  expect latest_of([]) is none
  expect latest_of([(90, 2), (50, 1)]) == some(:whole_quiz(90))
  expect latest_of([(90, 1), (50, 2)]) == some(:whole_quiz(50))
  expect latest_of([(90, 2), (70, 2), (50, 1)]) == some(:whole_quiz(70))
}

test "a record is on just its own subject, however that's spelled now" {
  records = [recorded("Di", :topic("Self-rescuer", :not_yet)), recorded("Di", :whole_quiz(100))]
  expect latest(records, :topic("self rescuer")) == some(:topic("Self-rescuer", :not_yet))
  expect latest(records, :topic(each("Gas", "The whole quiz"))) is none
  expect latest(records[..1], :whole_quiz) is none
}

test "records are grouped by name and class" {
  records = [
    recorded("Di", :whole_quiz(10)),
    recorded("Di", :whole_quiz(20), class: "June"),
    recorded("DI", :whole_quiz(30), class: "may"),
  ]
  expect by_person(records).values() == [[records[0], records[2]], [records[1]]]
}
