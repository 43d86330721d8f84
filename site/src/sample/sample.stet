// A made-up quiz with four planted faults. Q5 has two right answers, Q7 has the wrong key, Q12 is a
// tangle of negatives, and the muster point in Q16 moved in November. Q18 is hard but fair.
import ../reading/pasted { Pasted }

const key_text: Str = embed "key.csv"
const answers_text: Str = embed "answers.csv"

pub const ironbark = Pasted { title: "Sample: Ironbark mine induction", key_text, answers_text }
