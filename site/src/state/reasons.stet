// What's in each question's Reason box, which has to outlast a look at another screen.
import ./store

// Each is under its question's id. A box that has none shows the reason that's recorded.
var typed = Map<Text, Text>()

pub live are_unsaved = @typed.any((id, reason) => reason.trim() != recorded(id))

task follow_saved_quiz {
  run while store.original is none

  @typed = Map()
}

pub fn shown(id: Str) -> Text { @typed.get(id) else recorded(id) }

pub fn set(id: Str, reason: Text) { @typed[id] = reason }

pub fn forget(id: Str) { _ = @typed.swap_remove(id) }

fn recorded(id: Str) -> Text { store.decisions.get(id)?.reason else "" }
