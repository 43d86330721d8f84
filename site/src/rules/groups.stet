// Splits the trainees into the groups whose answers to one question are compared.
import ./quiz { Quiz, Trainee }

pub data Response { key seat: Int, name: Text, choice: Text? }

pub data Group { key label: Text, responses: List<Response> = [] }

pub fn Group.size(self) -> Int { @responses.size }

pub fn Group.chose(self, choice: Text?) -> Int { @responses.count(one => one.choice == choice) }

pub data Bands { strongest: Group, middle: Group, weakest: Group }

// Rough thirds, by the original key. The question itself is left out of the ranking, or those who
// got it right would look stronger for that alone. Equal scores always share a band.
pub fn by_strength(quiz: Quiz, at: Int) -> Bands {
  scores = quiz.trainees.map(trainee => score_without(quiz, trainee, at))
  ranked = scores.sorted()
  var strongest = Group { label: "Strongest" }, middle = Group { label: "Middle" }
  var weakest = Group { label: "Weakest" }
  for seat, score in scores {
    below = ranked.partition_point(other => other < score)
    above = ranked.size - ranked.partition_point(other => other <= score)
    tied = ranked.size - below - above
    if is_in_outer_third(above, tied, ranked.size) {
      strongest.responses.push(response(quiz, seat, at))
    } else if is_in_outer_third(below, tied, ranked.size) {
      weakest.responses.push(response(quiz, seat, at))
    } else {
      middle.responses.push(response(quiz, seat, at))
    }
  }

  Bands { strongest, middle, weakest }
}

// People who tie go where the middle of their group falls. `beyond` counts those who are nearer to
// the end of the ranking.
fn is_in_outer_third(beyond: Int, tied: Int, everyone: Int) -> Bool {
  beyond == 0 or 3 * (2 * beyond + tied) <= 2 * everyone
}

pub fn Bands.all(self) -> List<Group> {
  [@strongest, @middle, @weakest].filter(band => band.size() > 0)
}

// One group for each class, from the oldest to the newest.
pub fn by_class(quiz: Quiz, at: Int) -> List<Group> {
  var groups = quiz.classes.map(label => Group { label })
  for seat, trainee in quiz.trainees {
    class = quiz.classes.find(trainee.class) else panic("every trainee's class is listed")
    groups[class].responses.push(response(quiz, seat, at))
  }

  groups
}

fn response(quiz: Quiz, seat: Int, at: Int) -> Response {
  Response { seat, name: quiz.trainees[seat].name, choice: quiz.trainees[seat].answer(at) }
}

fn score_without(quiz: Quiz, trainee: Trainee, left_out: Int) -> Int {
  var score = 0
  for at, question in quiz.questions {
    if at != left_out and trainee.chose(at, question.keyed) { score += 1 }
  }

  score
}
