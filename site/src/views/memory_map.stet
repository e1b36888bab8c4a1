// Every byte of the snapshot in one picture, which rearranges itself at each cut.
import ../facts { object_facts }
import ../heap/experiment { Fate }
import ../heap/loss { retained_by_kind }
import ../heap/selection { Selection }
import ../map_layout { Block, Strip, map_inside, map_of_kind, whole_map }
import ../session
import ../subject_facts { SubjectFacts }
import ../text/sizes { percent, size_text }
import ./center_button { CenterButton }

const row_pixels = 28

// Below this percentage of the map, a block has no room for words.
const least_labeled_share = 3.5

table zone_title(fate: Fate) -> Str {
  :alive   => "Alive"
  :freed   => "Freed"
  :garbage => "Garbage"
}

// What the centered type retains.
live retained: Selection? = if session.centered is :kind(kind) {
  retained_by_kind(session.experiment.now.trace, kind)
} else {
  none
}

pub view MemoryMap() {
  var is_zoomed = false
  live map = if @is_zoomed and session.centered is :object(id) {
    map_inside(session.experiment, id)
  } else if @is_zoomed and @retained is some(retained) {
    map_of_kind(session.experiment, retained)
  } else {
    whole_map(session.experiment)
  }

  live retained_strips = @retained.map(objects => @map.strips(session.experiment, objects)) else []

  // A reference's preview only highlights blocks.
  live preview_strips = if session.preview is some(:bundle(lost)) {
    @map.strips(session.experiment, lost)
  } else {
    []
  }

  live rests = @map.zones.filter_map(zone => {
    @map.rest_of(session.experiment, zone).map(strip => (zone.fate, strip))
  })

  // A type has a spare row for strips, so that a preview doesn't change the map's height.
  live rows = (@map.blocks.map(block => block.row).max() else 0)
    + if @retained is none { 2 } else { 3 }

  <section class="panel map" tabindex="-1">
    <header>
      <hgroup>
        <h2 class="caption">"Where the memory is"</h2>
        <p>
          "A block is as wide as what it retains. Very thin or deep ones are left out, or merged into strips."
        </p>
      </hgroup>
      <div class="segmented" role="group" aria-label="Zoom">
        <button class="small" aria-pressed={not @is_zoomed} on.click={@is_zoomed = false}>
          "Everything"
        </button>
        <button class="small" aria-pressed={@is_zoomed} on.click={@is_zoomed = true}>
          "Zoom to centered"
        </button>
      </div>
    </header>
    <div class="blocks" style.height="{@rows * row_pixels}px">
      if @map.bytes == 0 { <p>"There are no bytes here to draw."</p> }
      for zone in @map.zones {
        words = "{zone_title(zone.fate)} {size_text(zone.bytes)}"
        <div
          class="zone clipped is-{zone.fate.name}"
          tabindex="0"
          data-tip={words}
          style.left="{percent(zone.start, @map.bytes)}%"
          style.width="{percent(zone.bytes, @map.bytes)}%"
        >
          {words}
        </div>
      }
      for (fate, strip) in @rests key fate {
        // It may be too narrow for its label, so a tooltip has the figures too.
        objects = strip.objects.with_noun("small object", "small objects")
        <StripBox
          class="is-{fate.name}"
          strip={strip}
          whole={@map.bytes}
          tabindex="0"
          data-tip="{objects}: {fate.name}, {size_text(strip.bytes)}"
        />
      }
      for block in @map.blocks { <BlockButton block={block} whole={@map.bytes}/> }
      for at, strip in @retained_strips key at {
        <StripBox class="is-retained" strip={strip} whole={@map.bytes}/>
      }
      for at, strip in @preview_strips key at {
        <StripBox class="is-retained at-stake" strip={strip} whole={@map.bytes}/>
      }
    </div>
  </section>
}

// The blocks are left out of the tab order, since there may be hundreds of them.
view BlockButton(block: Block, whole: Int) {
  object = object_facts(session.experiment, block.object)
  standing = SubjectFacts.object(object).standing()
  (is_centered, is_retained) = match session.centered {
    :object(id) => (object.id == id, session.experiment.now.retains(id, object.id))
    :kind(kind) =>
      (object.kind == kind and object.fate is :alive, @retained?.has(object.id) == true)
  }

  <CenterButton
    subject={:object(object.id)}
    name={object.name}
    class="plain block is-{object.fate.name}"
    class.is-root={object.is_root}
    class.is-centered={is_centered}
    class.is-retained={is_retained}
    class.at-stake={session.preview?.has(session.experiment, object.id) == true}
    style.left="{percent(block.start, whole)}%"
    style.width="{percent(block.bytes, whole)}%"
    style.top="{(block.row + 1) * row_pixels}px"
    tabindex="-1"
    data-tip="{object.name}: {standing}, own size {size_text(object.bytes)}"
  >
    if percent(block.bytes, whole) >= least_labeled_share {
      <span class="name clipped">{object.name}</span>
      <span class="size">{size_text(block.bytes)}</span>
    }
  </CenterButton>
}

view StripBox(strip: Strip, whole: Int, ...div) {
  <div
    class="block strip"
    style.left="{percent(strip.start, whole)}%"
    style.width="{percent(strip.bytes, whole)}%"
    style.top="{(strip.row + 1) * row_pixels}px"
    ...
  >
    if percent(strip.bytes, whole) >= least_labeled_share {
      <span class="clipped">{strip.objects.with_noun("object", "objects")}</span>
      <span class="size">{size_text(strip.bytes)}</span>
    }
  </div>
}
