// Keeps the session through a reload. Each tab has its own, so two tabs never overwrite each other.
import json { Json }
import storage
import widgets/toasts
import ./saved_draft
import ./session
import ./source { Source }
import ./subject { Subject }
import ./views/editor
import ./work { Work, no_work }

// Cuts and marks are saved in one value with their snapshot, so they can't be applied to another.
// This shape is what earlier versions wrote: `cuts` are those of the open snapshot alone, and
// `centered` is an object, which only counts if there's no `centered_kind`.
data Saved {
  origin: Source = :sample(:gallery),
  pasted: Text = "",
  cuts: List<Size> = [],
  centered: Size = 0,
  other_cuts: List<(Source, List<Size>)> = [],
  centered_kind: Text? = none,
  marks: List<(Source, List<Size>)> = [],
}

Saved is Json

fn Saved.subject(self) -> Subject {
  if @centered_kind is some(kind) { :kind(kind) } else { :object(@centered) }
}

fn Saved.all_work(self) -> Map<Source, Work> {
  var all_work = no_work()
  for (source, ids) in @other_cuts + [(@origin, @cuts)] { all_work[source].cuts = Set.of(ids) }
  for (source, ids) in @marks { all_work[source].marks = Set.of(ids) }
  all_work
}

fn session_to_save() -> Saved {
  cuts = session.all_work.map((source, work) => (source, work.cuts.keys()))
  marks = session.all_work.map((source, work) => (source, work.marks.keys()))
  Saved {
    origin: session.origin,
    pasted: session.pasted,
    cuts: session.cuts.keys(),
    centered: if session.centered is :object(id) { id } else { 0 },
    centered_kind: if session.centered is :kind(kind) { kind } else { none },
    other_cuts: cuts.filter(((source, ids)) => source != session.origin and not ids.is_empty()),
    marks: marks.filter(((_, ids)) => not ids.is_empty()),
  }
}

live slot = storage.slot("session", Saved {}, area: :session)

task restore {
  editor.resume(saved_draft.load())
  saved = @slot.found else return
  if not session.resume(saved.origin, saved.pasted, saved.all_work(), saved.subject()) {
    editor.show_problems()
  }
}

// A change to any of these calls for a save. A new page has had none, so it saves nothing.
live watched = (session.times_opened, session.cuts, session.needed, session.centered, editor.draft)
var last_watched = @watched

task keep_saved {
  run while @watched != @last_watched
  restart on @watched

  @last_watched = @watched
  save()
}

// The session has first call on the room. If the draft then can't be saved, the last one stays.
fn save() {
  last_draft = saved_draft.take_out()
  is_session_saved = save_session()

  // A draft that's been explored is saved as part of the session.
  is_explored = editor.draft == session.pasted
  is_draft_saved = if is_explored { is_session_saved } else { saved_draft.save(editor.draft) }
  if is_draft_saved { return }

  is_put_back = last_draft.put_back()
  if is_session_saved and not is_put_back { warn_of_lost_draft() }
}

// Returns false if it doesn't fit, and the page then says that it couldn't be saved.
fn save_session() -> Bool {
  @slot.set(session_to_save())
  not @slot.has_failed
}

fn warn_of_lost_draft() {
  toasts.show(
    "Your snapshot, cuts and marks need the room, so a reload will lose the editor’s text.",
    kind: :error,
    duration: 0s,
  )
}
