// Draws a long list of cards a screenful at a time.
import extra/data_table/pagination { Pagination }

pub view Paged(count: Size, per_page: Size = 24, cards: view(Int, Int)) {
  var wanted = 1
  live page_count = max(1, count.ceil_div(per_page))

  // The list may have shrunk since the page was chosen.
  live page = @wanted.clamp(1, @page_count)

  cards((@page - 1) * per_page, min(@page * per_page, count))
  if @page_count > 1 {
    <Pagination
      page={@page}
      page_count={@page_count}
      on.change={
        @wanted = value
        Window.scroll_to("stage-top")
      }
    />
  }
}
