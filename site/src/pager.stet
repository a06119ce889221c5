// The buttons under a list that has several pages.
import extra/data_table/pagination { Pagination }
import /src/paging { Paging }

pub view Pager(paging: Paging, on.turn: Int) {
  if paging.page_count > 1 {
    <Pagination
      page={paging.page}
      page_count={paging.page_count}
      on.change={
        on.turn(value)
        Window.scroll_to("top")
      }
    />
  }
}
