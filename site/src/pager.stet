// The buttons under a list that has several pages.
import /src/paging { Paging }
import ./say { say }

pub view Pager(paging: Paging, on.turn: Int) {
  fn turn_to(wanted: Int) {
    on.turn(wanted)
    Window.scroll_to("top")
  }

  if paging.page_count > 1 {
    <nav class="row">
      <button disabled={paging.page == 1} on.click={turn_to(paging.page - 1)}>
        {say(:previous)}
      </button>
      <span class="muted">"{paging.page} / {paging.page_count}"</span>
      <button disabled={paging.page == paging.page_count} on.click={turn_to(paging.page + 1)}>
        {say(:next)}
      </button>
    </nav>
  }
}
