// Splits the trainees into the groups whose answers to one question are compared.
import ./quiz { Quiz, Trainee }

// A smaller group than this says too little about a question.
pub const smallest_group = 4

pub data Response { key seat: Int, name: Text, choice: Text? }

pub data Group { key label: Text, responses: List<Response> = [] }

pub fn Group.size(self) -> Int { @responses.size }

pub fn Group.chose(self, choice: Text?) -> Int { @responses.count(one => one.choice == choice) }

type Band = weakest | middle | strongest

pub data Bands { strongest: Group, middle: Group, weakest: Group }

// What makes a trainee strong. This shares nothing with the code that it judges.
spec fn strength(quiz: Quiz, trainee: Trainee, left_out: Int) -> Int {
  range_list(0, quiz.questions.size)
    .count(at => at != left_out and trainee.answer(at) == some(quiz.questions[at].keyed))
}

spec fn outscores(quiz: Quiz, at: Int, stronger: Group, weaker: Group) -> Bool {
  every high in stronger.responses {
    every low in weaker.responses {
      strength(quiz, quiz.trainees[high.seat], at) > strength(quiz, quiz.trainees[low.seat], at)
    }
  }
}

// Rough thirds, by the original key. The question itself is left out of the ranking, or those who
// got it right would look stronger for that alone. Equal scores always share a band.
pub fn by_strength(quiz: Quiz, at: Int) -> Bands {
  // Each trainee is in exactly one band, with their own answer.
  spec placed = result.strongest.responses + result.middle.responses + result.weakest.responses
  claim every seat in 0..quiz.trainees.size { placed.count(one => one.seat == seat) == 1 }
  claim every one in placed {
    0 <= one.seat < quiz.trainees.size and one.choice == quiz.trainees[one.seat].answer(at)
  }

  // Nobody is in a weaker band than someone with the same or a lower score.
  claim outscores(quiz, at, result.strongest, result.middle)
  claim outscores(quiz, at, result.strongest, result.weakest)
  claim outscores(quiz, at, result.middle, result.weakest)

  claim if quiz.trainees.size >= 4 { result.strongest.size() >= 4 }

  scores = quiz.trainees.map(trainee => score_without(quiz, trainee, at))
  ranked = scores.sorted()
  bands = scores.map(score => band_of(score, ranked))
  prove every low in scores {
    every high in scores {
      if low <= high { Int(band_of(low, ranked)) <= Int(band_of(high, ranked)) }
    }
  } by {
    a_better_score_is_never_weaker(low, high, ranked)
  }

  proof the_best_four_are_strongest(ranked)
  Bands {
    strongest: Group { label: "Strongest", responses: members(quiz, at, bands, :strongest) },
    middle: Group { label: "Middle", responses: members(quiz, at, bands, :middle) },
    weakest: Group { label: "Weakest", responses: members(quiz, at, bands, :weakest) },
  }
}

// `bands` has the band of each seat.
fn members(quiz: Quiz, at: Int, bands: [Band], wanted: Band) -> List<Response> {
  require bands.size == quiz.trainees.size
  claim result.size == bands.count(band => band == wanted)
  claim every seat, band in bands { result.count(one => one.seat == seat) == Int(band == wanted) }
  claim every one in result { 0 <= one.seat < bands.size and bands[one.seat] == wanted }
  claim every one in result { one.choice == quiz.trainees[one.seat].answer(at) }

  var responses = List<Response>()
  for seat, band in bands {
    if band == wanted { responses.push(response(quiz, seat, at)) }
  }

  responses
}

// `ranked` has everyone's scores, from the lowest to the highest.
fn band_of(score: Int, ranked: [Int]) -> Band {
  below = ranked.partition_point(other => other < score)
  above = ranked.size - ranked.partition_point(other => other <= score)
  tied = ranked.size - below - above

  // A third may be too few to judge, so the strongest take in each next score until they're enough.
  is_needed = above < smallest_group <= ranked.size
  if is_needed or is_in_outer_third(above, tied, ranked.size) { return :strongest }
  if is_in_outer_third(below, tied, ranked.size) { :weakest } else { :middle }
}

proof fn a_better_score_is_never_weaker(low: Int, high: Int, ranked: [Int]) {
  require ranked.is_sorted()

  claim if low <= high { Int(band_of(low, ranked)) <= Int(band_of(high, ranked)) }
}

proof fn the_best_four_are_strongest(ranked: [Int]) {
  require ranked.is_sorted()

  claim if ranked.size >= 4 {
    ranked.count(score => band_of(score, ranked) == :strongest) >= 4
  }

  if ranked.size >= 4 {
    prove ranked[ranked.size - 4..].count(score => band_of(score, ranked) == :strongest) == 4
  }
}

// People who tie go where the middle of their group falls. `beyond` counts those who are nearer to
// the end of the ranking.
fn is_in_outer_third(beyond: Int, tied: Int, everyone: Int) -> Bool {
  beyond == 0 or 3 * (2 * beyond + tied) <= 2 * everyone
}

pub fn Bands.all(self) -> List<Group> {
  [@strongest, @middle, @weakest].filter(band => band.size() > 0)
}

// Of the first `seats` trainees, the group has just those in the class at `place`, each once and
// with their own answer.
spec fn is_class(group: Group, quiz: Quiz, at: Int, place: Int, seats: Int) -> Bool {
  (every seat, trainee in quiz.trainees {
    group.responses.count(one => one.seat == seat)
      == Int(seat < seats and quiz.classes.find(trainee.class) == some(place))
  })
    and every one in group.responses {
      0 <= one.seat < quiz.trainees.size and one.choice == quiz.trainees[one.seat].answer(at)
    }
}

// One group for each class, from the oldest to the newest.
pub fn by_class(quiz: Quiz, at: Int) -> List<Group> {
  claim result.size == quiz.classes.size
  claim every place, group in result {
    group.label == quiz.classes[place] and is_class(group, quiz, at, place, quiz.trainees.size)
  }

  var groups = quiz.classes.map(label => Group { label })
  for seat, trainee in quiz.trainees {
    invariant every place, group in groups {
      group.label == quiz.classes[place] and is_class(group, quiz, at, place, seat)
    }

    class = quiz.classes.find(trainee.class) else panic("every trainee's class is listed")
    groups[class].responses.push(response(quiz, seat, at))
  }

  groups
}

fn response(quiz: Quiz, seat: Int, at: Int) -> Response {
  Response { seat, name: quiz.trainees[seat].name, choice: quiz.trainees[seat].answer(at) }
}

fn score_without(quiz: Quiz, trainee: Trainee, left_out: Int) -> Int {
  claim result == strength(quiz, trainee, left_out)

  var score = 0
  for at, question in quiz.questions {
    if at != left_out and trainee.chose(at, question.keyed) { score += 1 }
  }

  score
}
