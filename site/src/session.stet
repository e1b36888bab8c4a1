// The page's state: which snapshot is open, what's centered, and what's been cut or marked.
import extra/undo
import ./bundles { Cuttable, find_bundles }
import ./heap/experiment { Experiment }
import ./heap/loss { lost_to }
import ./heap/snapshot { ReferenceId, Snapshot }
import ./preview { Preview, freed_by }
import ./samples/samples { Sample }
import ./source { Source }
import ./subject { Subject }
import ./work { Work, no_work }

pub var origin = Source.sample(:gallery)

// The last text that was pasted and accepted. It's kept while a sample is open.
pub var pasted = ""

// Views that hold ids are keyed by this, since an id means nothing in another snapshot.
pub var times_opened = 0

var uncut = Experiment(Sample.gallery.snapshot())
pub var centered = Sample.gallery.subject()
var trail = undo.History<Subject>.new()
var cut_history = undo.History<Set<ReferenceId>>.new()

// Each snapshot's cuts and marks, whether or not it's open. Every source has an entry.
pub var all_work = no_work()

// The reference or bundle whose button has the pointer or the focus.
pub var aimed_at: Cuttable? = none

pub live cuts = @all_work[@origin].cuts
pub live needed = @all_work[@origin].marks

// Every size and state comes from the experiment, which knows nothing of the marks.
pub live experiment = @uncut.with_cuts(@cuts.keys())
pub live all_bundles = find_bundles(@uncut.snapshot)
pub live can_go_back = @trail.can_undo()
pub live can_undo = @cut_history.can_undo()
pub live can_redo = @cut_history.can_redo()

// What the cut that's being aimed at would free.
pub live preview: Preview? = match @aimed_at {
  some(:reference(id)) => freed_by(@experiment, id).map(top => Preview.reference(top))
  some(:bundle(field)) => Preview.bundle(lost_to(@experiment.now.trace, @all_bundles[field]))
  none => none
}

// Returns false if the pasted text has a mistake, as it may if another version saved it.
pub fn switch_to(choice: Source) -> Bool {
  snapshot = choice.snapshot(@pasted) else return false
  open(choice, snapshot)
  true
}

// Returns false, and changes nothing, if the text has a mistake.
pub fn open_text(text: Text) -> Bool {
  snapshot = Source.pasted.snapshot(text) else return false
  if text != @pasted {
    // A cut or a mark is known by its place, so in edited text it might fall on another reference.
    @all_work[:pasted] = Work {}
    @pasted = text
  } else if @origin is :pasted {
    return true
  }

  open(:pasted, snapshot)
  true
}

// Returns false if the saved snapshot is refused. The one that's open then stays, with its work.
pub fn resume(from: Source, text: Text, all_work: Map<Source, Work>, subject: Subject) -> Bool {
  @pasted = text
  @all_work = all_work
  fit_work()
  if not switch_to(from) { return false }
  if subject.is_in(@uncut.snapshot) { @centered = subject }
  true
}

fn open(from: Source, snapshot: Frozen<Snapshot>) {
  @origin = from
  @times_opened += 1
  @uncut = Experiment(snapshot)
  @centered = from.suspect(@uncut.before)
  @trail.clear()
  @cut_history.clear()
  @aimed_at = none
  fit_work()
}

// Saved work can only be checked against a snapshot that's been read, so this is for the open one.
fn fit_work() {
  @all_work[@origin] = @all_work[@origin].fitted_to(@uncut.snapshot)
}

pub fn aim_at(target: Cuttable?) { @aimed_at = target }

pub fn center(subject: Subject) {
  @trail.change(edit @centered, it => it = subject)
  Window.scroll_into_view("verdict")
}

pub fn go_back() { @trail.undo(edit @centered) }

pub fn toggle_cut(target: Cuttable) {
  ids: List<ReferenceId> = match target {
    :reference(id) => [id]
    :bundle(field) => @all_bundles[field]
  }

  if ids.all(id => @cuts.has(id)) { set_cuts(@cuts.difference(Set.of(ids))) } else { cut_all(ids) }
}

pub fn toggle_mark(id: ReferenceId) {
  edit marks = @all_work[@origin].marks
  if marks.has(id) { marks.retain(other => other != id) } else { marks.add(id) }
}

pub fn cut_all(ids: [ReferenceId]) { set_cuts(@cuts.union(Set.of(ids))) }
pub fn restore_all() { set_cuts(Set()) }

pub fn undo_cuts() { @cut_history.undo(edit @all_work[@origin].cuts) }
pub fn redo_cuts() { @cut_history.redo(edit @all_work[@origin].cuts) }

fn set_cuts(wanted: Set<ReferenceId>) {
  @aimed_at = none
  @cut_history.change(edit @all_work[@origin].cuts, it => it = wanted)
}
