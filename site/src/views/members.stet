// The centered type's members.
import ../facts { object_facts }
import ../kinds { members_by_size }
import ../session
import ./card { Card }
import ./paging { Pager, paging }

const members_per_page = 12

pub view Members(kind: Str) {
  live ids = members_by_size(session.experiment, kind)
  live pages = paging(@ids.size, members_per_page)

  <section class="members">
    <h3 class="caption">"Members ({@ids.size.with_commas()})"</h3>
    <ol>
      for id in @ids[@pages.start..@pages.end] {
        <li><Card facts={:object(object_facts(session.experiment, id))}/></li>
      }
    </ol>
    <Pager pages={@pages} label="Members"/>
  </section>
}
