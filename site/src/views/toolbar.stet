import icons { Icon }
import extra/data_table
import ../desk
import ../listing { Order }

pub view Toolbar() {
  <div class="toolbar">
    <div class="orders" role="group" aria-label="Order">
      for order in Order.all {
        <button aria-pressed={listing.order == order} on.click={listing.put_in(order)}>
          {order.label}
        </button>
      }
    </div>
    <button aria-pressed={listing.is_grouped} on.click={listing.toggle_groups()}>
      "Group by remedy"
    </button>
    <data_table.Search table={listing.table} label="Find a line" class="find"/>
    <data_table.Filter table={listing.table} field="remedy"/>
    if listing.can_rearrange {
      <button on.click={desk.release_rows()}>
        <Icon name={icons.arrow_down_up}/>"Re-sort edited rows"
      </button>
    }
    <div class="steps">
      <button class="ghost" disabled={not desk.can_undo} on.click={desk.undo()}>
        <Icon name={icons.undo_2}/>"Undo"
      </button>
      <button class="ghost" disabled={not desk.can_redo} on.click={desk.redo()}>
        <Icon name={icons.redo_2}/>"Redo"
      </button>
    </div>
  </div>
}
