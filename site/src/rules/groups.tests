import ./fixtures { answering, small_quiz, trainee }

// The right answers on Q2 to Q10.
type Score = Int where 0 <= it <= 9

// The band of each score, worked out slowly from README.md's words.
fn modeled_bands(scores: [Score]) -> List<Band> {
  var bands = scores.map(score => {
    (above, below) = (scores.count(other => other > score), scores.count(other => other < score))
    half_of_tie = F64(scores.count(other => other == score)) / 2.0
    third = F64(scores.size) / 3.0
    if above == 0 or F64(above) + half_of_tie <= third { return Band.strongest }
    if below == 0 or F64(below) + half_of_tie <= third { Band.weakest } else { Band.middle }
  })

  if scores.size < 4 { return bands }
  for next_best in reverse 0..=9 {
    if bands.count(band => band == :strongest) >= 4 { break }
    for seat, score in scores {
      if score == next_best { bands[seat] = :strongest }
    }
  }

  bands
}

fn bands_on_first_question(scores: [Score]) -> List<Band> {
  trainees = List.filled_by(scores.size, seat => {
    first = if seat % 2 == 0 { "A" } else { "C" }
    trainee("Someone", first + "A".repeat(scores[seat]).pad_end(9, 'B'))
  })

  bands = by_strength(small_quiz(trainees), 0)
  var found = List.filled(scores.size, Band.middle)
  for one in bands.strongest.responses { found[one.seat] = :strongest }
  for one in bands.weakest.responses { found[one.seat] = :weakest }
  found
}

test "the bands are thirds, with the strongest topped up to four" (scores: List<Score>) {
  expect bands_on_first_question(scores) == modeled_bands(scores)
}

test "every way for up to nine trainees to tie is banded as the model says" {
  size = each(1..=9)
  var scores: List<Score> = [9]
  while scores.size < size { scores.push(scores[scores.size - 1] - each(0, 1)) }
  expect bands_on_first_question(scores) == modeled_bands(scores)
}

test bands_on_first_question {
  [9, 8, 7]             => [:strongest, :middle, :weakest]
  [9, 8, 7, 6]          => [:strongest, :strongest, :strongest, :strongest]
  [9, 8, 7, 6, 5, 4, 3] => [:strongest, :strongest, :strongest, :strongest, :middle, :weakest, :weakest]
}

test "equal scores share a band, whatever they answered here" {
  bands = by_strength(small_quiz(answering("ABABA") + answering("A", "BBBBBBBBB")), 0)
  expect bands.all().map(band => "{band.label} {band.size()}") == ["Strongest 5", "Weakest 1"]
}

test "a crowd of average scores joins the strongest only if they'd be under four without it" {
  trainees = answering("AA") + answering("AAAAAAAA", "AAAAAAABB") + answering("AA", "BBBBBBBBB")
  expect by_strength(small_quiz(trainees), 0).all().map(band => band.size()) == [10, 2]
  doubled = small_quiz(trainees + trainees)
  expect by_strength(doubled, 0).all().map(band => band.size()) == [4, 16, 4]
}
