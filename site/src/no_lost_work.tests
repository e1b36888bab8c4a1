// Nothing that someone has typed, cut or marked is lost, unless she asks for that. This mixes the
// steps that make something with all those that move on, and looks for her work after each.
import random
import test_tabs { BrowserTab, css }
import ./driver { choose, editor_field, listed, open_pasted }

with test_tabs

const own = "Your snapshot"

const listing: Text =
  "app 1 root" + List.filled_by(6, at => "\no{at} {2 << at}\napp -> o{at}").join("")

type Step = cut | mark | write | explore | drop_file | open_sample | open_own | reload

// `cuts` and `marks` have their references' lines, under each snapshot's title.
type Expected {
  title: Text = own,
  explored: Text = listing,
  draft: Text = listing,
  cuts: Map<Text, List<Text>> = Map(),
  marks: Map<Text, List<Text>> = Map(),
}

test "text, cuts and marks outlast whatever else is done" {
  set_time_limit(5m)
  var rng = random.new(each(1..=3))
  var steps: List<Step> = Step.all[..] + Step.all
  var expected = Expected {}
  rng.shuffle(edit steps)
  tab = open_pasted(listing)
  tab.add_file("other.txt", "text/plain", "other 8 root".bytes)
  for step in [Step.cut, :mark] + steps {
    expected.take_step(tab, step)
    expect listed(tab, ".cuts") == (expected.cuts.get(expected.title) else [])
    expect listed(tab, ".needed") == (expected.marks.get(expected.title) else [])
    tab.click("Edit your own")
    expect tab.value(editor_field) == expected.draft
    tab.click("Close")
  }
}

fn Expected.take_step(edit self, tab: BrowserTab, step: Step) {
  match step {
    :cut => {
      @cuts.get_or_insert(@title, []).push(listed(tab, ".suggestions")[0])
      tab.click(css(".suggestions li:first-child .cutter"))
    }
    :mark => {
      @marks.get_or_insert(@title, []).push(listed(tab, ".suggestions")[0])
      tab.click(css(".suggestions li:first-child .marker"))
    }
    :write => {
      @draft.add("\n# more")
      tab.click("Edit your own")
      tab.type(editor_field, @draft)
      tab.click("Close")
    }
    :explore => {
      tab.click("Edit your own")
      var dropped = List<Text>()
      if @draft != @explored {
        if @cuts.swap_remove(own) is not none { dropped.push("cuts") }
        if @marks.swap_remove(own) is not none { dropped.push("marks") }
      }

      warning = "Exploring this will drop the {dropped.join(" and ")} in your snapshot."
      expect tab.texts(css(".editor p[role=status]")).join("")
        == if dropped.is_empty() { "" } else { warning }
      tab.click("Explore")
      (@title, @explored) = (own, @draft)
    }
    :drop_file => {
      tab.click("Edit your own")
      tab.drop_files(editor_field, ["other.txt"])
      tab.click("Close")
    }
    :open_sample | :open_own => {
      @title = if step is :open_own { own } else { "Chat client" }
      choose(tab, @title)
    }
    :reload => tab.reload()
  }
}
