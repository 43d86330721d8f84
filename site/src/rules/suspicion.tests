import ./explaining { headline }
import ./fixtures { answering, small_quiz, trainee }
import ./quiz { Trainee }

fn finding_for(trainees: [Trainee]) -> Finding { examine_question(small_quiz(trainees), 0) }

fn ranked(strongest: Str, middle: Str, weakest: Str) -> Finding {
  finding_for(
    answering(weakest, "AAABBBBBB") + answering(strongest) + answering(middle, "AAAAAABBB")
  )
}

fn drop_in(classes: [Str]) -> Drop? {
  var trainees = List<Trainee>()
  for at, answers in classes { trainees += answering(answers, class: "Class {at}") }
  finding_for(trainees).drop()
}

fn share(part: Int, whole: Int) -> Share { Share { part, whole } }

test "a question is suspect once two in five of the strongest miss it" {
  found = ranked("AAACC", "AAAAB", "ABBBB")
  expect found.signs == [:strong_miss(share(2, 5))]
  expect found.rival == Rival { choice: "C", backing: share(2, 5) }
  expect not ranked("AAAAC", "AAAAA", "AAAAA").is_suspect()
}

test "a hard question that strong trainees get right isn't suspect" {
  expect not ranked("AAAAA", "ABBBB", "BBBBB").is_suspect()
}

test "a question is suspect if the weakest do clearly better than the strongest" {
  expect ranked("AAAAAABB", "AAAAAAAA", "AAAAAAAA").signs == [:backwards(share(6, 8), share(8, 8))]
}

test "three trainees are too few to accuse a question" {
  expect not finding_for(answering(each("", "B", "BBB"))).is_suspect()
}

test "a lasting drop is found even among classes that are too small to judge alone" {
  expect drop_in(["AAA", "AAA", "BBB", "BAB"])
    == Drop { first: 2, last: 3, before: share(6, 6), after: share(1, 6) }
}

test "one bad class is found between good ones" {
  expect drop_in(["AAAAAA", "BBBBBA", "AAAAAA"])
    == Drop { first: 1, last: 1, before: share(6, 6), after: share(1, 6) }
}

test "getting easier, or a dip that could be luck, isn't a drop" {
  expect drop_in(["BBBBBB", "AAAAAA"]) is none
  expect drop_in(["AAAAA", "AAABB"]) is none
}

fn class_of(size: Int, right: Int) -> Text { "A".repeat(right).pad_end(size, 'B') }

test "a fall that's beyond luck still has to be 30 points" {
  expect drop_in([class_of(30, 30), class_of(30, 21)]) is not none
  expect drop_in([class_of(30, 30), class_of(31, 22)]) is none
}

test "a chi-squared of 6.67 is beyond luck, and one of 6.60 isn't" {
  expect drop_in([class_of(5, 5), class_of(5, 1)]) is not none
  expect drop_in([class_of(11, 9), class_of(11, 3)]) is none
}

// What the queue says of a quiz with one question, given how many in each week's eight put B.
fn queued_as(misses: [Int]) -> List<Text> {
  var trainees = List<Trainee>()
  for week, missed in misses {
    trainees += answering("B".repeat(missed).pad_end(8, 'A'), "", class: "Week {week + 1}")
  }

  var quiz = small_quiz(trainees)
  quiz.questions.truncate(1)
  examine(quiz)[0].signs.map(sign => headline(sign, quiz))
}

test "among more than eight classes, one old class has to fall further" {
  expect queued_as([0, 0, 5, 0, 0, 0, 0, 0, 0]).is_empty()
  expect queued_as([0, 0, 6, 0, 0, 0, 0, 0, 0]) == ["Harder in Week 3"]
  expect queued_as([0, 0, 5, 0, 0, 0, 0, 0]) == ["Harder in Week 3"]
}

test "among more than eight classes, the newest one or a lasting fall is judged as among few" {
  expect queued_as([1, 1, 1, 1, 1, 1, 1, 1, 4]) == ["Harder in Week 9"]
  expect queued_as([1, 1, 1, 1, 1, 1, 1, 4, 3]) == ["Harder since Week 8"]
}

test "an old class's fall that could be luck doesn't hide a smaller one in the newest" {
  expect queued_as([0, 0, 5, 0, 1, 1, 1, 0, 4]) == ["Harder in Week 9"]
}

test "for one old class among nine, a chi-squared of 15.03 is beyond luck, and one of 15 isn't" {
  later: List<Str> = List.filled(7, "AAAAAAAA")
  expect drop_in(["AAAAAAAAAAAA", "ABBBBBB"] + later) is not none
  expect drop_in(["AAAAAAAA", "BBBBBBB"] + later) is none
}
