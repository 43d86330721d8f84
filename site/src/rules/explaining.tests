import ./fixtures { small_quiz, trainee }
import ./share { Share }

test "each sign is described with its own figures" {
  quiz = small_quiz([trainee("Ana", "", "May"), trainee("Ben", "", "June")])
  (half, most) = (Share { part: 5, whole: 10 }, Share { part: 9, whole: 10 })
  expect describe(:backwards(half, most), quiz)
    == "90% of the weakest trainees got it right, but only 50% of the strongest."
  expect describe(:got_harder(Drop { first: 1, last: 1, before: most, after: half }), quiz)
    == "Right answers fell from 90% to 50% in June."
}

test "the lead points to another answer only if enough of the strongest chose it" {
  sign = Sign.strong_miss(Share { part: 80, whole: 100 })
  leads = [70, 69, 35, 34].map(part => lead(sign, Rival {
    choice: "C",
    backing: Share { part, whole: 100 },
  }))

  expect leads == [
    "70 of them chose C, so check the key and what was taught.",
    "69 of them chose C. Could that be right too?",
    "35 of them chose C. Could that be right too?",
    "No other answer stands out, so check the wording.",
  ]
}
