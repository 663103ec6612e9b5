// The button that closes the short gaps after the rows that are showing.
import icons { Icon }
import widgets/toasts
import ../desk
import ../listing
import ../rules/gaps { Outcome }

pub view ShortGaps() {
  live outcome = desk.gaps_to_close(listing.table.positions)
  live count = @outcome.moved

  fn close() {
    news = report(@outcome)
    desk.close_gaps(listing.table.positions)
    toasts.show("{news} One Undo takes it back.")
  }

  <div class="short-gaps">
    <button class="ghost" disabled={@count == 0} on.click={close()}>
      <Icon name={icons.fold_horizontal}/>
      if @count == 0 { "No short gaps to close" } else { "Close {short_gaps(@count)}" }
    </button>
  </div>
}

fn report(outcome: Outcome) -> Text {
  (closed, narrowed) = (outcome.moved - outcome.narrowed, outcome.narrowed)
  if narrowed == 0 { return "Closed {short_gaps(closed)}." }
  if closed == 0 { return "Narrowed {short_gaps(narrowed)}." }
  "Closed {short_gaps(closed)} and narrowed {narrowed.with_commas()}."
}

fn short_gaps(count: Int) -> Text { count.with_noun("short gap", "short gaps") }
