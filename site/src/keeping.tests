// Nothing that someone has typed or cut is lost, unless she asks for that. This mixes the steps
// that make something with all those that move on, and looks for her work after each.
import random
import test_tabs { BrowserTab, css }
import ./driver { choose, open_pasted }

with test_tabs

const field = "Objects and references"
const own = "Your snapshot"
const listing = "app 1 root\na 2\nb 4\nc 8\nd 16\napp -> a\napp -> b\napp -> c\napp -> d"

type Step = cut | write | explore | drop_file | open_sample | open_own | reload

// `cuts` has the objects that are cut off, under each snapshot's title.
type Work {
  title: Text = own,
  explored: Text = listing,
  draft: Text = listing,
  cuts: Map<Text, List<Text>> = Map(),
}

test "text and cuts outlast whatever else is done" {
  set_time_limit(5m)
  var rng = random.new(each(1..=3)), steps: List<Step> = Step.all[..] + Step.all, work = Work {}
  rng.shuffle(edit steps)
  tab = open_pasted(listing)
  tab.add_file("other.txt", "text/plain", "other 8 root".bytes)
  for step in [Step.cut] + steps {
    work.take_step(tab, step)
    expect cut_off(tab) == (work.cuts.get(work.title) else [])
    tab.click("Edit your own")
    expect tab.value(field) == work.draft
    tab.click("Close")
  }
}

fn cut_off(tab: BrowserTab) -> List<Text> { tab.texts(css(".cuts .ends span")) }

fn Work.take_step(edit self, tab: BrowserTab, step: Step) {
  match step {
    :cut => {
      @cuts.get_or_insert(@title, []).push(tab.texts(css(".suggestions .ends span"))[0])
      tab.click(css(".suggestions li:first-child .cutter"))
    }
    :write => {
      @draft.add("\n# more")
      tab.click("Edit your own")
      tab.type(field, @draft)
      tab.click("Close")
    }
    :explore => {
      tab.click("Edit your own")
      drops_cuts = @draft != @explored and @cuts.has(own)
      expect tab.is_visible("Exploring this will drop the cuts in your snapshot.") == drops_cuts
      tab.click("Explore")
      if drops_cuts { _ = @cuts.swap_remove(own) }
      (@title, @explored) = (own, @draft)
    }
    :drop_file => {
      tab.click("Edit your own")
      tab.drop_files(field, ["other.txt"])
      tab.click("Close")
    }
    :open_sample | :open_own => {
      @title = if step is :open_own { own } else { "Chat client" }
      choose(tab, @title)
    }
    :reload => tab.reload()
  }
}
