// The centered object's shortest chain from a root.
import ../facts { ObjectFacts, ReferenceFacts, chain_to }
import ../session
import ./card { Card }
import ./cut_button { CutButton, grip_classes, reference_offer }

// A long chain starts out with just its ends showing.
const links_at_each_end = 3
const links_per_press = 50

pub view Chain(object: ObjectFacts) {
  var head = links_at_each_end
  live links = chain_to(session.experiment, object.id)
  live hidden = @links.size - @head - links_at_each_end

  first = @links.first() else return

  <section class="chain">
    <h3 class="caption">
      if object.fate is :alive {
        "Shortest chain from a root"
      } else {
        "Shortest chain before your cuts"
      }
    </h3>
    <ol>
      <li><Card facts={:object(first.from)}/></li>
      if @hidden > 1 {
        for link in @links[..@head] { <Link link={link}/> }
        <li>
          <button class="small ghost" on.click={@head += links_per_press}>
            "{@hidden.with_commas()} more…"
          </button>
        </li>
        for link in @links[@head + @hidden..] { <Link link={link}/> }
      } else {
        for link in @links { <Link link={link}/> }
      }
    </ol>
  </section>
}

view Link(link: ReferenceFacts) {
  <li class={grip_classes(link.grip)}>
    <span class="wire"></span>
    <CutButton offer={reference_offer(link)}/>
    <span class="wire arrow"></span>
    <Card facts={:object(link.to)}/>
  </li>
}
