// The button that closes the short gaps after the rows that are showing.
import icons { Icon }
import widgets/toasts
import ../desk
import ../listing

pub view ShortGaps() {
  live count = desk.gaps_to_close(listing.table.positions)

  fn close() {
    closed = short_gaps(@count)
    desk.close_gaps(listing.table.positions)
    toasts.show("Closed {closed}. One Undo takes it back.")
  }

  <div class="short-gaps">
    <button class="ghost" disabled={@count == 0} on.click={close()}>
      <Icon name={icons.fold_horizontal}/>
      if @count == 0 { "No short gaps to close" } else { "Close {short_gaps(@count)}" }
    </button>
  </div>
}

fn short_gaps(count: Int) -> Text { count.with_noun("short gap", "short gaps") }
