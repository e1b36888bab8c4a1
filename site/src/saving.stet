// Keeps the session through a reload. Each tab has its own, so two tabs never overwrite each other.
import json { Json }
import storage
import ./session
import ./source { Source }
import ./views/editor

// The cuts are saved in one value with their snapshot, so they can't be applied to another.
data Saved {
  origin: Source = :sample(:gallery),
  pasted: Text = "",
  cuts: List<Size> = [],
  centered: Size = 0,
  other_cuts: List<(Source, List<Size>)> = [],
}

Saved is Json

live slot = storage.slot("session", Saved {}, area: :session)

// The draft is kept apart, so that one that doesn't fit can't stop the cuts from being saved.
live draft_slot = storage.slot<Text>("draft", "", area: :session)

var has_resumed = false

task keep_saved {
  restart on session.times_opened, session.cuts, session.centered, editor.draft

  if not @has_resumed {
    @has_resumed = true
    editor.resume(@draft_slot.value)
    saved = @slot.found else return
    cuts = Map.of(saved.other_cuts + [(saved.origin, saved.cuts)], entry => entry)
    if not session.resume(saved.origin, saved.pasted, cuts, saved.centered) {
      editor.show_problems()
    }
  } else {
    @draft_slot.set("")  // The session has first call on the room.
    @slot.set(Saved {
      origin: session.origin,
      pasted: session.pasted,
      cuts: session.cuts.keys(),
      centered: session.centered,
      other_cuts: session.other_cuts.map((origin, ids) => (origin, ids)),
    })

    if editor.draft != session.pasted { @draft_slot.set(editor.draft) }
  }
}
