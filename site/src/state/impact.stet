// What a save would do to a quiz, which the trainer has to agree to first.
import ../rules/marking { Result }
import ../rules/names { Person, fold_name }
import ../rules/record { Record }
import ../rules/standing { Progress, Standing }

// All of a quiz that a save is judged by. One that can't be read has only its records.
pub data Snapshot {
  topics: List<Text> = [],
  must_know: List<Text> = [],
  progress: List<Progress> = [],
  records: List<Record> = [],
}

// `afterwards` is none if the new answers have nobody with this name and class.
pub data Shift { name: Text, class: Text, now: Result, afterwards: Result? }

// Someone with records who stays in the quiz, and whose standing would change.
pub data Move { name: Text, class: Text, now: Standing, afterwards: Standing }

// Someone whose records would go, and how many they have.
pub data Loss { name: Text, class: Text, count: Int }

// Of the must-know topics, those in `gone` leave the key, and those in `demoted` stay in it but
// stop being must-know.
pub data Impact {
  gone: List<Text> = [],
  demoted: List<Text> = [],
  shifts: List<Shift> = [],
  moves: List<Move> = [],
  losses: List<Loss> = [],
}

// Whether `found` is what `everyone` gives this person, or is none and they aren't there.
spec fn is_result_in(everyone: [Progress], who: Person, found: Result?) -> Bool {
  if found is none {
    return every one in everyone { one.person() != who }
  }

  any one in everyone {
    one.person() == who and found == some(one.recount.after.result)
  }
}

spec fn is_standing_in(everyone: [Progress], who: Person, standing: Standing) -> Bool {
  any one in everyone { one.person() == who and standing == one.standing() }
}

// Everyone keeps their result, unless `shifts` names them, with their result now and afterwards.
pub spec fn names_each_change(shifts: [Shift], before: [Progress], after: [Progress]) -> Bool {
  every one in before {
    is_result_in(after, one.person(), one.recount.after.result) or any shift in shifts {
      shift.name == one.recount.name
        and shift.class == one.recount.class
        and shift.now == one.recount.after.result
        and is_result_in(after, one.person(), shift.afterwards)
    }
  }
}

// Everyone who has records and stays keeps their standing, unless `moves` names them, with their
// standing now and afterwards.
pub spec fn names_each_move(moves: [Move], before: [Progress], after: [Progress]) -> Bool {
  every one in before {
    one.records.is_empty()
      or (every other in after { other.person() != one.person() })
      or is_standing_in(after, one.person(), one.standing())
      or any move in moves {
        move.name == one.recount.name
          and move.class == one.recount.class
          and move.now == one.standing()
          and is_standing_in(after, one.person(), move.afterwards)
      }
  }
}

// Each must-know topic stays so, unless `impact` names it.
pub spec fn names_each_topic(impact: Impact, before: [Text], after: [Text]) -> Bool {
  every topic in before {
    impact.gone.has(topic)
      or impact.demoted.has(topic)
      or any kept in after { fold_name(kept) == fold_name(topic) }
  }
}

// Each record stays, unless `losses` names its person.
pub spec fn names_each_loss(losses: [Loss], before: [Record], after: [Record]) -> Bool {
  every record in before {
    after.has(record) or any loss in losses {
      Person(loss.name, loss.class) == Person(record.name, record.class)
    }
  }
}

pub fn impact_between(before: Snapshot, after: Snapshot) -> Impact {
  claim names_each_change(result.shifts, before.progress, after.progress)
  claim names_each_topic(result, before.must_know, after.must_know)
  claim names_each_move(result.moves, before.progress, after.progress)
  claim names_each_loss(result.losses, before.records, after.records)
  claim if before == Snapshot { records: after.records } { result.is_empty() }

  lost = missing_from(before.must_know, after.must_know)
  gone = missing_from(lost, after.topics)
  (shifts, moves) = changes_between(before.progress, after.progress)
  Impact {
    gone,
    demoted: lost.filter(topic => not gone.has(topic)),
    shifts,
    moves,
    losses: losses_between(before.records, after.records),
  }
}

// The results and the standings that would change, in the order of the saved sheet.
fn changes_between(before: [Progress], after: [Progress]) -> (List<Shift>, List<Move>) {
  claim names_each_change(result.0, before, after)
  claim names_each_move(result.1, before, after)

  // Nobody is named for a change of result that wouldn't happen.
  claim every shift in result.0 {
    shift.afterwards != some(shift.now)
      and is_result_in(before, Person(shift.name, shift.class), shift.now)
      and is_result_in(after, Person(shift.name, shift.class), shift.afterwards)
  }

  seats = seats_by_person(after)
  var shifts = List<Shift>(), moves = List<Move>()
  for one in before {
    (name, class, now) = (one.recount.name, one.recount.class, one.recount.after.result)
    seat = seats.get(one.person()) else {
      shifts.push(Shift { name, class, now, afterwards: none })
      continue
    }

    later = after[seat]
    if later.recount.after.result != now {
      shifts.push(Shift { name, class, now, afterwards: later.recount.after.result })
    }

    if not one.records.is_empty() and later.standing() != one.standing() {
      moves.push(Move { name, class, now: one.standing(), afterwards: later.standing() })
    }
  }

  (shifts, moves)
}

fn seats_by_person(everyone: [Progress]) -> Map<Person, Int> {
  claim every one in everyone { result.has(one.person()) }
  claim every who, seat in result { 0 <= seat < everyone.size and everyone[seat].person() == who }

  var seats = Map<Person, Int>()
  for seat, one in everyone { seats[one.person()] = seat }

  seats
}

// The people who have a record that isn't in `after`, in the order that they were first recorded.
fn losses_between(before: [Record], after: [Record]) -> List<Loss> {
  claim names_each_loss(result, before, after)
  claim if before == after { result.is_empty() }

  kept = Set.of(after)
  var losses = Map<Person, Loss>()
  for at, record in before {
    invariant every who, loss in losses { who == Person(loss.name, loss.class) }
    invariant every done in before[..at] {
      after.has(done) or losses.has(Person(done.name, done.class))
    }

    if kept.has(record) { continue }
    (name, class) = (record.name, record.class)
    losses.get_or_insert(Person(name, class), Loss { name, class, count: 0 }).count += 1
  }

  losses.values()
}

// Those of `topics` that aren't among `others`, however they're spelled there.
fn missing_from(topics: [Text], others: [Text]) -> List<Text> {
  claim every topic: Text {
    result.has(topic)
      == (topics.has(topic) and every other in others { fold_name(other) != fold_name(topic) })
  }

  folded = others.map(other => fold_name(other))
  topics.filter(topic => not folded.has(fold_name(topic)))
}

pub fn Impact.is_empty(self) -> Bool {
  @gone.is_empty()
    and @demoted.is_empty()
    and @shifts.is_empty()
    and @moves.is_empty()
    and @losses.is_empty()
}

// A line for each topic, and then for each person. Records come first, since they can't be got
// back.
pub fn Impact.describe(self) -> Text {
  var lines = List<Text>()
  for topic in @gone { lines.push("The must-know topic {topic} would go.") }
  for topic in @demoted { lines.push("{topic} would stop being must-know.") }
  for loss in @losses {
    lines.push(
      "{loss.name} ({loss.class}): {loss.count.with_noun("record", "records")} of reassessment would go."
    )
  }

  if not @shifts.is_empty() {
    lines.push("{@shifts.size.with_noun("result", "results")} would change:")
  }

  for shift in @shifts {
    afterwards = shift.afterwards?.label else "removed"
    lines.push("{shift.name} ({shift.class}): {shift.now.label} to {afterwards}")
  }

  if not @moves.is_empty() {
    lines.push("{@moves.size.with_noun("standing", "standings")} would change:")
  }

  for move in @moves {
    lines.push("{move.name} ({move.class}): {move.now.label} to {move.afterwards.label}")
  }

  lines.join("\n")
}
