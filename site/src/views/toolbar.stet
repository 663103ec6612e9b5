import icons { Icon }
import extra/data_table
import ../desk
import ../listing { Order }

pub view Toolbar() {
  <div class="toolbar">
    <div class="line"><Arrangement/></div>
    // This takes the focus when Re-sort goes.
    <div class="line" tabindex="-1">
      <data_table.Search table={listing.table} label="Find a line" class="find"/>
      // The filter counts the rows as they're placed, so they're unfrozen as it opens.
      <div role="presentation" on.click={desk.keep_words_and_unfreeze()}>
        <data_table.Filter table={listing.table} field="remedy"/>
      </div>
      if listing.can_rearrange {
        <button on.click={listing.rearrange()}>
          <Icon name={icons.arrow_down_up}/><span>"Re-sort edited rows"</span>
        </button>
      }
      <Steps/>
    </div>
  </div>
}

view Arrangement() {
  <div class="orders" role="group" aria-label="Order">
    for order in Order.all {
      <button aria-pressed={listing.order == order} on.click={listing.put_in(order)}>
        {order.label}
      </button>
    }
  </div>
  <button aria-pressed={listing.is_grouped} on.click={listing.toggle_groups()}>
    "Group by remedy"
  </button>
}

view Steps() {
  <div class="steps">
    // If this took the focus, her typing would end before the click could take it back.
    <button
      class="ghost"
      disabled={not desk.can_undo}
      on.mousedown={if desk.is_typing { event.prevent_default() }}
      on.click={desk.undo()}
    >
      <Icon name={icons.undo_2}/><span>"Undo"</span>
    </button>
    <button class="ghost" disabled={not desk.can_redo} on.click={desk.redo()}>
      <Icon name={icons.redo_2}/><span>"Redo"</span>
    </button>
  </div>
}
