import extra/data_table
import ../listing { Order }

pub view Toolbar() {
  <div class="toolbar">
    <div class="orders" role="group" aria-label="Order">
      for order in Order.all {
        <button aria-pressed={listing.order == order} on.click={listing.put_in(order)}>
          {order.label}
        </button>
      }
    </div>
    <data_table.Search table={listing.table} label="Find a line" class="find"/>
    <data_table.Filter table={listing.table} field="remedy"/>
  </div>
}
