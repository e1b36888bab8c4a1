// The centered type's members.
import extra/data_table/pagination
import ../facts { object_facts }
import ../kinds { members_by_size }
import ../session
import ./card { Card }

const members_per_page = 12

pub view Members(kind: Str) {
  var page: Size = 1
  live ids = members_by_size(session.experiment, kind)
  live start = (@page - 1) * members_per_page

  <section class="members">
    <h3 class="caption">"Members ({@ids.size.with_commas()})"</h3>
    <ol>
      for id in @ids[@start..min(@start + members_per_page, @ids.size)] {
        <li><Card facts={:object(object_facts(session.experiment, id))}/></li>
      }
    </ol>
    if @ids.size > members_per_page {
      <pagination.Pagination
        label="Members"
        page={@page}
        page_count={@ids.size.ceil_div(members_per_page)}
        on.change={@page = Size(value)}
      />
    }
  </section>
}
