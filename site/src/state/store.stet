// What the browser keeps, and what's worked out from it.
import json { Json }
import storage
import ../reading/pasted { Pasted }
import ../rules/quiz { Quiz }
import ../rules/suspicion { Finding, examine }

data Review { original: Pasted? = none }
Review is Json

live saved = storage.slot("review", Review {})

pub live original: Pasted? = @saved.value.original
pub live sitting: Quiz? = read(@original)
pub live findings: List<Finding> = @sitting.map(examine) else []

fn read(entered: Pasted?) -> Quiz? {
  (try entered).read_quiz() catch _ { return none }
}

pub fn load(entered: Pasted) { @saved.change(it => it.original = copy entered) }

pub fn clear() { @saved.set(Review {}) }
