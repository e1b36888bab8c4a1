// Keeps the session through a reload. Each tab has its own, so two tabs never overwrite each other.
import json { Json }
import storage
import widgets/toasts
import ./session
import ./source { Source }
import ./subject { Subject }
import ./views/editor
import ./work { Work, no_work }

// Cuts and marks are saved in one value with their snapshot, so they can't be applied to another.
// This shape is what earlier versions wrote: `cuts` are those of the open snapshot alone, and
// `centered` is an object, which only counts if there's no `centered_kind`.
data Saved {
  origin: Source = :sample(:gallery),
  pasted: Text = "",
  cuts: List<Size> = [],
  centered: Size = 0,
  other_cuts: List<(Source, List<Size>)> = [],
  centered_kind: Text? = none,
  marks: List<(Source, List<Size>)> = [],
}

Saved is Json

fn Saved.subject(self) -> Subject {
  if @centered_kind is some(kind) { :kind(kind) } else { :object(@centered) }
}

fn Saved.all_work(self) -> Map<Source, Work> {
  var all_work = no_work()
  for (source, ids) in @other_cuts + [(@origin, @cuts)] { all_work[source].cuts = Set.of(ids) }
  for (source, ids) in @marks { all_work[source].marks = Set.of(ids) }
  all_work
}

fn session_to_save() -> Saved {
  cuts = session.all_work.map((source, work) => (source, work.cuts.keys()))
  marks = session.all_work.map((source, work) => (source, work.marks.keys()))
  Saved {
    origin: session.origin,
    pasted: session.pasted,
    cuts: session.cuts.keys(),
    centered: if session.centered is :object(id) { id } else { 0 },
    centered_kind: if session.centered is :kind(kind) { kind } else { none },
    other_cuts: cuts.filter(((source, ids)) => source != session.origin and not ids.is_empty()),
    marks: marks.filter(((_, ids)) => not ids.is_empty()),
  }
}

live slot = storage.slot("session", Saved {}, area: :session)

// The draft is kept apart, so that one that doesn't fit can't stop the cuts from being saved.
live draft_slot = storage.slot<Text>("draft", "", area: :session)

var has_resumed = false

task keep_saved {
  restart on session.times_opened, session.cuts, session.needed, session.centered, editor.draft

  if not @has_resumed {
    @has_resumed = true
    editor.resume(@draft_slot.value)
    saved = @slot.found else return
    if not session.resume(saved.origin, saved.pasted, saved.all_work(), saved.subject()) {
      editor.show_problems()
    }
  } else {
    save()
  }
}

fn save() {
  last_draft = Storage.get(:session, "draft")
  @draft_slot.set("")  // The session has first call on the room.
  @slot.set(session_to_save())

  // A draft that's been explored is saved as part of the session.
  is_explored = editor.draft == session.pasted
  if not is_explored { @draft_slot.set(editor.draft) }
  is_draft_saved = not if is_explored { @slot.has_failed } else { @draft_slot.has_failed }
  if is_draft_saved { return }

  // This goes round the slot, which would take it for a good save and withdraw its notice.
  is_put_back = Storage.set(:session, "draft", last_draft)
  if not is_put_back and not @slot.has_failed {
    toasts.show(
      "Your snapshot, cuts and marks need the room, so a reload will lose the editor’s text.",
      kind: :error,
      duration: 0s,
    )
  }
}
