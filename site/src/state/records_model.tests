// Compares a Review with a plain model of README.md's rules, over drawn records, verdicts and
// saves.
import ../reading/pasted { Pasted }
import ../rules/entry { Entry }
import ../rules/fixtures { in_june }
import ../rules/names { Person }
import ../rules/record { Subject }
import ../rules/recount { corrected }
import ../rules/standing { progress_of, to_reassess }
import ./impact { Impact }
import ./review { Decision, Review, quiz_of }

// Q1 is on Gas, Q2 on Isolation, and the rest on PPE. Every key is A.
table Who | answers: Str {
  ana     | "AAAAA"
  ben     | "BAAAA"
  cy      | "BBABA"
  di      | "AABBA"
}

type Thing = gas | isolation | quiz
type Day = Int where 1 <= it <= 2
type Place = Int where 0 <= it <= 4

// Someone who does well is competent, or scores 80%. Otherwise they aren't yet, or score 60%.
data Note { who: Who, thing: Thing, did_well: Bool, day: Day }

type Step =
  | record(Note)
  | record_all(Thing, Bool, Day)
  | take_back(Place)
  | toggle_withdrawn(Place)
  | toggle_given(Place)
  | toggle_person(Who)
  | toggle_gas
  | raise_mark

type Steps = List<Step> where it.size <= 24

data Model {
  people: List<Who> = [:ana, :ben, :cy, :di],
  withdrawn: List<Int> = [],
  given: List<Int> = [],
  is_gas_must_know: Bool = true,
  pass_mark: Int = 80,
  notes: List<Note> = [],
}

fn toggle<T: Equal + Copy>(edit items: List<T>, item: T) {
  from item

  if items.has(item) { items.retain(other => other != item) } else { items.push(item) }
}

// The first row is always there, since a sheet needs a trainee.
fn Model.pasted(self) -> Pasted {
  gas = if @is_gas_must_know { "yes" } else { "no" }
  rows = @people.map(who => who.name + who.answers.replace("A", ",A").replace("B", ",B"))
  Pasted {
    key_text: "Question,Answer,Topic,Must know\n1,A,gas,{gas}\n2,A,isolation,yes\n3,A,PPE,\n4,A,PPE,\n5,A,PPE,",
    answers_text: "Name,1,2,3,4,5\nextra,A,A,A,A,A\n{rows.join("\n")}",
    pass_mark: @pass_mark,
  }
}

fn Model.counted(self) -> List<Int> { [0, 1, 2, 3, 4].filter(at => not @withdrawn.has(at)) }

fn Model.score(self, who: Who) -> Int {
  @given.size + @counted().count(at => not @given.has(at) and who.answers[at] == 'A')
}

fn Model.owes(self, who: Who, thing: Thing) -> Bool {
  own = @notes.filter(note => note.who == who and note.thing == thing).sorted_by(note => note.day)
  did_well = own.last()?.did_well
  if thing == :quiz {
    is_short = @counted().is_empty() or @score(who) * 100 < @pass_mark * @counted().size
    return is_short and not (did_well is some(well) and (if well { 80 } else { 60 }) >= @pass_mark)
  }

  if thing == :gas and not @is_gas_must_know { return false }
  if did_well is some(well) { return not well }
  @withdrawn.has(Int(thing)) or who.answers[Int(thing)] != 'A'
}

fn Model.standing(self, who: Who) -> Text {
  if Thing.all.any(thing => @owes(who, thing)) { return "Due" }
  unaided = Model { ..self, notes: [] }
  if Thing.all.any(thing => unaided.owes(who, thing)) { "Cleared" } else { "Passed" }
}

fn subject_of(thing: Thing) -> Subject {
  if thing == :quiz { :whole_quiz } else { :topic(thing.name) }
}

fn record_in_both(edit review: Review, edit model: Model, people: [Who], note: Note) {
  typed = Text(if note.did_well { "80" } else { "60" })
  entry = Entry {
    subject: subject_of(note.thing),
    ticked: Map.of(people.reversed(), who => (Person(who.name, "Everyone"), typed)),
    competence: if note.did_well { :competent } else { :not_yet },
    date: in_june(note.day),
    assessor: "Jo",
  }

  if people.is_empty()
      or people.any(who => not model.people.has(who) or not model.owes(who, note.thing)) {
    expect review.record(entry, in_june(2)) fails
    return
  }

  review.record(entry, in_june(2))
  for who in people { model.notes.push(Note { ..note, who }) }
}

// Saves the model's sheets, which has to ask about just the right people.
fn save_in_both(edit review: Review, before: Model, edit model: Model) {
  model.notes = before.notes.filter(note => model.people.has(note.who))
  var asked = Impact {}
  review.load(model.pasted(), asked) catch impact {
    asked = impact
    review.load(model.pasted(), asked)
  }

  for who in Who.all {
    count = before.notes.count(note => note.who == who)
    stays = model.people.has(who)
    expect asked.losses.filter(loss => loss.name == who.name).sum(loss => loss.count)
      == if stays { 0 } else { count }
    expect asked.moves.any(move => move.name == who.name)
      == (count > 0 and stays and before.standing(who) != model.standing(who))
  }
}

fn take_step(edit review: Review, edit model: Model, step: Step) {
  before = copy model
  match step {
    :record(note) => record_in_both(edit review, edit model, [note.who], note)
    :record_all(thing, did_well, day) => {
      people = before.people.filter(who => before.owes(who, thing))
      record_in_both(edit review, edit model, people, Note { who: :ana, thing, did_well, day })
    }
    :take_back(at) => if at < model.notes.size {
      review.take_back_record(at, copy review.records[at])
      _ = model.notes.remove(at)
    }
    :toggle_withdrawn(at) => {
      toggle(edit model.withdrawn, at)
      model.given.retain(other => other != at)
      id = "Q{at + 1}"
      if model.withdrawn.has(at) {
        review.decide(id, Decision { verdict: :withdraw })
      } else {
        review.take_back(id)
      }
    }
    :toggle_given(at) => {
      toggle(edit model.given, at)
      model.withdrawn.retain(other => other != at)
      id = "Q{at + 1}"
      if model.given.has(at) {
        review.decide(id, Decision { verdict: :give_mark })
      } else {
        review.take_back(id)
      }
    }
    :toggle_person(who) => toggle(edit model.people, who)
    :toggle_gas => model.is_gas_must_know = not model.is_gas_must_know
    :raise_mark => model.pass_mark = if model.pass_mark == 100 { 60 } else { model.pass_mark + 20 }
  }

  if model.pasted() != before.pasted() { save_in_both(edit review, before, edit model) }
}

test "what's owed, who's listed and what a save asks all agree with the model" (steps: Steps) {
  set_time_limit(120s)
  var model = Model {}
  var review = Review { original: model.pasted() }
  for step in steps {
    take_step(edit review, edit model, step)
    quiz = quiz_of(review.original) else panic("the model's sheets are sound")
    everyone = progress_of(quiz, corrected(quiz, review.verdicts()), review.records)
    listed = to_reassess(everyone).map(one => one.recount.name)
    expect review.records.map(record => record.name) == model.notes.map(note => Text(note.who.name))
    for at, who in model.people {
      one = everyone[at + 1]
      expect one.recount.after.right == model.score(who)
      expect one.recount.after.counted == model.counted().size
      expect one.standing().label == model.standing(who)
      expect listed.has(who.name) == (model.standing(who) == "Due")
      for thing in Thing.all {
        expect one.owed.has(subject_of(thing)) == model.owes(who, thing)
      }
    }
  }
}
