// The page's state: which snapshot is open, what's centered, and what's been cut or marked.
import extra/undo
import ./bundles { Cuttable, find_bundles }
import ./findings { freed_by }
import ./heap/experiment { Experiment }
import ./heap/loss { lost_to }
import ./heap/selection { Selection }
import ./heap/snapshot { ObjectId, ReferenceId, Snapshot }
import ./samples/samples { Sample }
import ./source { Source }
import ./subject { Subject }
import ./text/reader { read_snapshot }

pub var origin = Source.sample(:gallery)

// The last text that was pasted and accepted. It's kept while a sample is open.
pub var pasted = ""

// Views that hold ids are keyed by this, since an id means nothing in another snapshot.
pub var times_opened = 0

var uncut = Experiment(Sample.gallery.snapshot())
pub var centered = Sample.gallery.subject()
var trail = undo.History<Subject>.new()
pub var cuts = Set<ReferenceId>()
var cut_history = undo.History<Set<ReferenceId>>.new()

// The cuts of the snapshots that aren't open.
pub var other_cuts = Map<Source, List<ReferenceId>>()

// The references that are marked as needed in each snapshot, in the order that they were marked.
pub var marks = Map<Source, List<ReferenceId>>()

// The reference or bundle whose button has the pointer or the focus.
pub var aimed_at: Cuttable? = none

// Every size and state comes from the experiment, which knows nothing of the marks.
pub live experiment = @uncut.with_cuts(@cuts.keys())
pub live needed: Set<ReferenceId> = Set.of(@marks.get(@origin) else [])
pub live all_bundles = find_bundles(@uncut.snapshot)
pub live can_go_back = @trail.can_undo()
pub live can_undo = @cut_history.can_undo()
pub live can_redo = @cut_history.can_redo()

// The object that would be freed, with all that it retains, by the cut that's being aimed at.
pub live at_stake: ObjectId? = if @aimed_at is some(:reference(id)) {
  freed_by(@experiment, id)
} else {
  none
}

// All that would be freed by the bundle that's being aimed at.
pub live all_at_stake: Selection? = if @aimed_at is some(:bundle(field)) {
  lost_to(@experiment.now.trace, @all_bundles[field])
} else {
  none
}

// Returns false if the pasted text has a mistake, as it may if another version saved it.
pub fn switch_to(choice: Source) -> Bool {
  :sample(sample) = choice else return open_text(@pasted)
  open(choice, sample.snapshot())
  true
}

pub fn has_cuts(source: Source) -> Bool {
  if source == @origin { not @cuts.is_empty() } else { @other_cuts.has(source) }
}

pub fn has_marks(source: Source) -> Bool { @marks.get(source) is some(ids) and not ids.is_empty() }

// Returns false, and changes nothing, if the text has a mistake.
pub fn open_text(text: Text) -> Bool {
  :accepted(snapshot) = read_snapshot(text) else return false
  if text != @pasted {
    // A cut or a mark is known by its place, so in edited text it might fall on another reference.
    if @origin is :pasted { @cuts.clear() } else { _ = @other_cuts.swap_remove(:pasted) }
    _ = @marks.swap_remove(:pasted)
    @pasted = text
  } else if @origin is :pasted {
    return true
  }

  open(:pasted, snapshot)
  true
}

pub fn resume(
  from: Source,
  text: Text,
  saved_cuts: Map<Source, List<ReferenceId>>,
  saved_marks: Map<Source, List<ReferenceId>>,
  subject: Subject,
) -> Bool {
  @pasted = text
  @other_cuts = saved_cuts.filter((_, ids) => not ids.is_empty())
  @marks = saved_marks
  if not switch_to(from) {
    _ = switch_to(@origin)  // The sample that stays open has saved cuts of its own.
    return false
  }

  if subject.is_in(@uncut.snapshot) { @centered = subject }
  true
}

fn open(from: Source, snapshot: Frozen<Snapshot>) {
  if not @cuts.is_empty() { @other_cuts[@origin] = @cuts.keys() }
  @origin = from
  @times_opened += 1
  @uncut = Experiment(snapshot)
  @centered = from.suspect(@uncut.before)
  @trail.clear()
  @cut_history.clear()
  @aimed_at = none

  // They may have been saved by another version of the page, so those that don't fit are dropped.
  kept = @other_cuts.swap_remove(from) else []
  @cuts = Set.of(kept.filter(id => id < snapshot.references.size))
  if edit @marks.get(from) is some(ids) { ids.retain(id => id < snapshot.references.size) }
}

pub fn aim_at(target: Cuttable?) { @aimed_at = target }

pub fn center(subject: Subject) {
  @trail.change(edit @centered, it => it = subject)
  Window.scroll_into_view("verdict")
}

pub fn go_back() { @trail.undo(edit @centered) }

pub fn toggle_cut(target: Cuttable) {
  ids: List<ReferenceId> = match target {
    :reference(id) => [id]
    :bundle(field) => @all_bundles[field]
  }

  if ids.all(id => @cuts.has(id)) { set_cuts(@cuts.difference(Set.of(ids))) } else { cut_all(ids) }
}

pub fn toggle_mark(id: ReferenceId) {
  edit ids = @marks.get_or_insert(@origin, [])
  if ids.has(id) { ids.retain(other => other != id) } else { ids.push(id) }
}

pub fn cut_all(ids: [ReferenceId]) { set_cuts(@cuts.union(Set.of(ids))) }
pub fn restore_all() { set_cuts(Set()) }

pub fn undo_cuts() { @cut_history.undo(edit @cuts) }
pub fn redo_cuts() { @cut_history.redo(edit @cuts) }

fn set_cuts(wanted: Set<ReferenceId>) {
  @aimed_at = none
  @cut_history.change(edit @cuts, it => it = wanted)
}
