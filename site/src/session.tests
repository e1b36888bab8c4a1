// No claim says what a view draws. So this uses the page at random, and after each step compares
// its figures with the model's. The sizes are small enough to be shown to the byte.
import random
import test_tabs { BrowserTab, css, role }
import ./driver { center_type, chain_names, control, figures, freed, heading, open_pasted }
import ./heap/heap { Heap }
import ./heap/model { Arrow, Few, Kind, heap_of, object_count }

with test_tabs

type Step = toggle | mark | center | free | restore_all | undo | redo | reload

// What the page should be showing, with the heaps that Undo and Redo lead to.
type Expected {
  heap: Heap,
  centered: Few = 0,
  marks: List<ReferenceId> = [],
  past: List<Heap> = [],
  future: List<Heap> = [],
}

test "the page shows the model's figures through cuts, marks, undos and reloads" {
  set_time_limit(5m)
  var rng = random.new(each(1..=4))
  var expected = Expected { heap: random_heap(edit rng) }
  tab = open_pasted(listing(expected.heap.snapshot))
  tab.click(role(:tab, "References"))

  var steps: List<Step> =
    Step.all + [:toggle, :toggle, :toggle, :mark, :mark, :center, :center, :free, :undo, :redo]
  rng.shuffle(edit steps)

  // A shuffled redo seldom has anything to redo, so each session opens with one that does.
  for step in [Step.center, :toggle, :undo, :redo] + steps {
    expected.take_step(tab, step, edit rng)
    check_totals(tab, expected.heap)
    check_map_and_table(tab, expected.heap)
    check_marks(tab, expected.marks)
    check_verdict(tab, expected.heap, expected.centered, expected.marks)
    check_neighbors(tab, expected.heap, expected.centered)
    check_chain(tab, expected.heap, expected.centered)
  }
}

test "a centered type shows the model's figures, as its bundles are pressed and undone" {
  set_time_limit(5m)
  var rng = random.new(each(1..=3))
  var expected = Expected { heap: random_heap(edit rng, kinds: [0, 1, 2, 1, 0, 2, 1]) }
  tab = open_pasted(listing(expected.heap.snapshot, is_bundled: true))
  for kind in model.kind_names {
    center_type(tab, title_of(kind))
    for _ in 0..3 {
      pressed = rng.below(tab.count(css(".holders li")))
      ids = shown_bundles(tab, expected.heap, kind, ".holders")[pressed]
      tab.click(css(".holders li:nth-child({pressed + 1}) .cutter"))
      made = expected.heap.cuts.keys()
      was_cut = ids.all(id => made.has(id))
      expected.change_cuts(if was_cut { made.filter(id => not ids.has(id)) } else { made + ids })
      check_type(tab, expected.heap, kind)
    }

    for step in [Step.undo, :restore_all] {
      expected.take_step(tab, step, edit rng)
      check_type(tab, expected.heap, kind)
    }
  }
}

// Most objects hang from an earlier one. Object 6 is only held weakly, so it's garbage.
fn random_heap(edit rng: random.Rng, kinds: [Kind] = []) -> Heap {
  var arrows = List<Arrow>()
  for to in 1..object_count {
    arrows.push(Arrow {
      from: Few(rng.below(to)),
      to: Few(to),
      strength: if to == 6 { :weak } else { :strong },
    })

    arrows.push(Arrow {
      from: Few(rng.below(object_count)),
      to: Few(rng.below(6)),
      strength: if to == 1 { :weak } else { :strong },
    })
  }

  heap_of(arrows, kinds: kinds)
}

// Each reference is labeled with its id, in brackets if they're to make bundles.
fn listing(snapshot: Snapshot, is_bundled: Bool = false) -> Text {
  var text = ""
  for object in snapshot.objects {
    text.add(
      "{object.name} {object.bytes} {object.kind} {if object.is_root { "root" } else { "" }}\n"
    )
  }

  for id, it in snapshot.references {
    label = if is_bundled { "[{id}]" } else { "{id}" }
    text.add("o{it.from} -> o{it.to} {label} {if it.is_weak { "weak" } else { "" }}\n")
  }

  text
}

// The references that a panel shows, in order.
fn shown_ids(tab: BrowserTab, panel: Str) -> List<ReferenceId> {
  tab.texts(css("{panel} .cutter .name"))
    .map(label => Size(label.replace("[", "").replace("]", "").to_int() else panic("not an id")))
}

fn Expected.take_step(edit self, tab: BrowserTab, step: Step, edit rng: random.Rng) {
  match step {
    :toggle => {
      id = Size(rng.below(@heap.snapshot.references.size))
      tab.click(css(`.tables .cutter[aria-label*="(` + "{id})\"]"))
      was_cut = @heap.cuts.has(id)
      @change_cuts(
        if was_cut { @heap.cuts.keys().filter(it => it != id) } else { @heap.cuts.keys() + [id] }
      )
    }
    :mark => {
      // A mark matters most on the centered object's chain.
      ids = shown_ids(tab, ".chain") + [Size(rng.below(@heap.snapshot.references.size))]
      id = ids[rng.below(ids.size)]
      tab.click(css(`.tables .marker[aria-label*="(` + "{id})\"]"))
      if @marks.find(id) is some(at) { _ = @marks.remove(at) } else { @marks.push(id) }
    }
    :center => {
      @centered = Few(rng.below(object_count))
      tab.type("Find an object", "o{@centered}")
      expect tab.texts(css("[role=option] small")) == [standing(@heap, @centered)]
      tab.press("enter")
    }
    :free => if model.fewest_by_trying(@heap, @centered, Set.of(@marks)) is some(fewest)
        and fewest > 0 {
      tab.click("Free it with {fewest.with_noun("cut", "cuts")}")
      added = shown_ids(tab, ".cuts").filter(id => not @heap.cuts.has(id))
      @change_cuts(@heap.cuts.keys() + added)
      expect added.size == fewest and model.fate(@heap, @centered) == "freed"
      expect not added.any(id => @marks.has(id))
    }
    :restore_all => if not @heap.cuts.is_empty() {
      tab.click("Restore all")
      @change_cuts([])
    }
    :undo => if @past.pop() is some(earlier) {
      tab.click("Undo")
      @future.push(replace(edit @heap, earlier))
    }
    :redo => if @future.pop() is some(later) {
      tab.click("Redo")
      @past.push(replace(edit @heap, later))
    }
    :reload => {
      tab.reload()
      tab.click(role(:tab, "References"))
      (@past, @future) = ([], [])
    }
  }

  expect tab.is_disabled("Undo") == @past.is_empty()
    and tab.is_disabled("Redo") == @future.is_empty()
}

fn Expected.change_cuts(edit self, ids: [ReferenceId]) {
  @past.push(@heap)
  @future.clear()
  @heap.cuts = Set.of(ids)
}

fn check_totals(tab: BrowserTab, now: Heap) {
  fates = List.filled_by(object_count, id => model.fate(now, id))
  zones = ["Alive", "Freed", "Garbage"].map(
    title => (title, model.bytes_where(now, id => fates[id] == title.lower_ascii()))
  )
  expect tab.texts(css(".zone"))
    == zones.filter(zone => zone.1 > 0).map(((title, bytes)) => "{title} {bytes} B")

  (alive_bytes, freed_bytes) = (zones[0].1, zones[1].1)
  expect freed(tab) == "{freed_bytes} B"
  if freed_bytes > 0 {
    summary = tab.texts(css(".freed p")).join("")
    expect summary.starts_with("{fates.count(fate => fate == "freed")} object")
    expect summary.ends_with(" of the {alive_bytes + freed_bytes} B that was alive.")
  }
}

fn check_map_and_table(tab: BrowserTab, now: Heap) {
  for id in 0..object_count {
    expect tab.attribute(control(".map", "Center o{id}"), "data-tip")
      == "o{id}: {standing(now, id)}, own size {1 << id} B"
  }

  for panel in [".tables", ".cuts", ".needed", ".suggestions"] { check_effects(tab, now, panel) }
  expect shown_ids(tab, ".tables").size == now.snapshot.references.size
  expect shown_ids(tab, ".cuts") == now.cuts.keys()
}

fn check_marks(tab: BrowserTab, marks: [ReferenceId]) {
  expect shown_ids(tab, ".needed") == marks
  expect not shown_ids(tab, ".suggestions").any(id => marks.has(id))
}

fn check_verdict(tab: BrowserTab, now: Heap, object: Few, marks: [ReferenceId]) {
  expect heading(tab) == match model.fate(now, object) {
    "freed" => "o{object} would be freed"
    "garbage" => "o{object} is already garbage"
    else => if object == 0 { "o0 is a root" } else { "Why is o{object} still alive?" }
  }

  sizes = [some(1 << object), model.retained_size(now, object)].filter_map(it => it)
  expect tab.texts(css(".hub dd")) == sizes.map(bytes => "{bytes} B")
  fewest = model.fewest_by_trying(now, object, Set.of(marks)) else 0
  expect tab.texts(css("#verdict .primary")).join("")
    == if fewest == 0 { "" } else { "Free it with {fewest.with_noun("cut", "cuts")}" }
}

fn check_neighbors(tab: BrowserTab, now: Heap, object: Few) {
  for panel in [".holders", ".holdings"] {
    ends = now.snapshot.references.map(it => if panel == ".holders" {
      (it.to, it.from)
    } else {
      (it.from, it.to)
    })

    ids = shown_ids(tab, panel)
    expect ids.sorted() == model.ids_of(ends).filter(id => ends[id].0 == object)
    expect tab.texts(css("{panel} .object .name")) == ids.map(id => "o{ends[id].1}")
    expect tab.texts(css("{panel} .object small")) == ids.map(id => standing(now, ends[id].1))
    check_effects(tab, now, panel)
  }
}

// Chains may tie, so this accepts any that's real and is as short as the model's.
fn check_chain(tab: BrowserTab, now: Heap, object: Few) {
  shown = if model.fate(now, object) == "alive" { now } else { Heap { snapshot: now.snapshot } }
  (ids, names) = (shown_ids(tab, ".chain"), chain_names(tab))
  expect ids.size == (model.distances(shown)[object] else 0)
  if ids.is_empty() { return }
  expect names.first() == "o0" and names.last() == "o{object}"
  for at, id in ids {
    reference = now.snapshot.references[id]
    expect names[at] == "o{reference.from}" and names[at + 1] == "o{reference.to}"
    expect model.grip(shown, id) == "strong"
  }

  check_effects(tab, now, ".chain")
}

fn check_type(tab: BrowserTab, now: Heap, kind: Str) {
  check_totals(tab, now)
  expect shown_ids(tab, ".cuts") == now.cuts.keys()

  fates = List.filled_by(object_count, id => {
    if now.snapshot.objects[id].kind == kind { model.fate(now, id) } else { "" }
  })

  counts = ["alive", "freed", "garbage"].map(fate => fates.count(it => it == fate))
  own = model.bytes_where(now, id => fates[id] == "alive")
  retained = model.kind_retained_size(now, kind)
  retains = retained.map(bytes => "Retains {bytes} B ") else ""
  expect figures(tab)
    == "Alive {counts[0]} Own size {own} B {retains}Freed {counts[1]} Garbage {counts[2]}"
  tinted = List.filled_by(
    object_count,
    id => tab.count(css(`.is-retained[aria-label="Center o` + "{id}\"]")),
  )
  expect model.bytes_where(now, id => tinted[id] > 0) == (retained else 0)

  var listed = 0
  for panel in [".holders", ".holdings"] {
    effects = tab.texts(css("{panel} .effect"))
    for at, ids in shown_bundles(tab, now, kind, panel) {
      expect effects[at].words().list().get(1)?.to_int() == model.joint_saving(now, ids)
      listed += ids.size
    }
  }

  expect listed
    == now.snapshot.references.count(it => (fates[it.from] == "") != (fates[it.to] == ""))
}

fn title_of(kind: Str) -> Text {
  if kind == "" { "(no type)" } else { kind }
}

// The references in each bundle that a panel shows.
fn shown_bundles(tab: BrowserTab, now: Heap, kind: Str, panel: Str) -> List<List<ReferenceId>> {
  (objects, references) = (now.snapshot.objects, now.snapshot.references)
  var found = List<List<ReferenceId>>()
  for at, other in tab.texts(css("{panel} .object .name")) {
    is_weak = tab.count(css("{panel} li:nth-child({at + 1}) [aria-label*=weak]")) > 0
    ends = if panel == ".holders" { "{other} {title_of(kind)}" } else { "{title_of(kind)} {other}" }
    found.push(model.ids_of(references).filter(id => {
      it = references[id]
      it.is_weak == is_weak
        and ends == "{title_of(objects[it.from].kind)} {title_of(objects[it.to].kind)}"
    }))
  }

  found
}

fn check_effects(tab: BrowserTab, now: Heap, panel: Str) {
  ids = shown_ids(tab, panel)
  expect tab.texts(css("{panel} .effect")) == ids.map(id => effect(now, id))

  // Just the weak ones say so to a screen reader and in a tooltip, and are drawn dashed.
  weak = ids.filter(id => now.snapshot.references[id].is_weak)
  for sign in ["[aria-label*=weak]", "[data-tip*=weak]", ".is-weak"] {
    expect tab.texts(css("{panel} .cutter{sign} .name")) == weak.map(id => "{id}")
  }
}

fn effect(now: Heap, id: ReferenceId) -> Text {
  if model.saving(now, id) is some(bytes) { return "frees {bytes} B" }
  match model.grip(now, id) {
    "strong" => "frees nothing"
    "idle" => "dead holder"
    "looped" => "loops back"
    "cut_weak" => "weak, cut"
    other => other
  }
}

fn standing(now: Heap, object: Int) -> Text {
  if model.retained_size(now, object) is some(bytes) {
    "retains {bytes} B"
  } else {
    model.fate(now, object)
  }
}
