// Shows a long list a page at a time.
import extra/data_table/pagination

pub helper paging(item_count: Size, per_page: Size) {
  pub var page: Size = 1
  pub live page_count = item_count.ceil_div(per_page)

  // Where the page's items start and end in the list.
  pub live start = (@page - 1) * per_page
  pub live end = min(@page * per_page, item_count)

  pub fn turn_to(page: Size) { @page = page }
}

pub view Pager(pages: paging, label: Str, ...div) {
  if pages.page_count <= 1 { return }
  <div ...>
    <pagination.Pagination
      label={label}
      page={pages.page}
      page_count={pages.page_count}
      on.change={pages.turn_to(Size(value))}
    />
  </div>
}
