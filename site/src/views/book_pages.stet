// The guest book, lying open: each table's passenger, order and entry.
import browser
import fields
import extra/data_table
import widgets/dialog
import ../book { most_stars }
import ../game { Input }
import ../guest_book
import ../orders { Table, line_of, order_at, table_count, tables }
import ../scene/scene
import ../screen
import ../session
import ./stars { Stars }

data Row { table: Int }
Row is fields.Fields

fn own_column(field: Str, label: Str) -> data_table.Column {
  data_table.column(field, label, cell_class: "wrap", has_data: false)
}

pub view BookPages(on.close) {
  live columns = [
    own_column("passenger", "Table"),
    own_column("order", "Order"),
    own_column("entry", "Entry"),
    own_column("choices", "Serve"),
  ]
  live rows = data_table.table(tables.map(table => Row { table }), row => "{row.table}", @columns)

  fn choose(input: Input) {
    session.send(input)
    on.close()
  }

  <dialog.Dialog class="book" aria-label="The guest book" on.close={on.close()}>
    <header>
      <hgroup>
        <h2>"The guest book"</h2>
        <p class="total">"{guest_book.book.stars()} of {table_count * most_stars} stars"</p>
      </hgroup>
      <button on.click={on.close()}>"Close"</button>
    </header>
    <data_table.Table table={@rows} label="The nine tables" class="in-pane">
      view cell(row, field) {
        table = Table(row.table)
        match field {
          "passenger" => <Passenger table={table}/>
          "order" => <Wanted table={table}/>
          "entry" => <Best table={table}/>
          else => <Choices table={table} on.choose={choose(value)}/>
        }
      }
    </data_table.Table>
  </dialog.Dialog>
}

view Passenger(table: Table) {
  <div class="passenger">
    <strong>"{table}. {order_at(table).passenger}"</strong>
    <small>{line_of(table).label}</small>
    if session.status.table == table { <span class="badge">"Serving now"</span> }
  </div>
}

view Wanted(table: Table) {
  live order = order_at(table)

  <div class="wanted">
    for at, helping in @order.helpings key at {
      if at > 0 { ", " }
      <span>"{helping.sauce.label} {helping.ml} ml"</span>
    }
    <small>{@order.wishes.map(wish => wish.label).join(" · ")}</small>
  </div>
}

view Best(table: Table) {
  <div class="best">
    if guest_book.book.at(table) is some(entry) {
      // A picture is drawn only once, so a better entry or a new GPU gets a new canvas.
      if screen.has_gpu == true {
        <canvas
          key={(entry.stars, entry.held)}
          role="img"
          aria-label="The plate that was sent to table {table}"
          on.mount={scene.draw_picture(element, entry.design.dish)}
        ></canvas>
      }
      <div>
        <Stars count={entry.stars}/>
        "{entry.held}% in place"
        if guest_book.unstored.has(table) {
          <small class="warning">"It won't outlast a reload."</small>
        }
      </div>
    } else if guest_book.damaged.has(table) {
      <small class="warning">"This entry couldn't be brought back."</small>
    } else {
      <small>"No entry yet"</small>
    }
  </div>
}

view Choices(table: Table, on.choose: Input) {
  <div class="serve">
    <button
      aria-label="Take the order at table {table}"
      on.click={on.choose(:give(:take_order(table)))}
    >
      "Take the order"
    </button>
    if guest_book.book.at(table) is some(entry) {
      <button
        aria-label="Plate it again for table {table}"
        on.click={on.choose(:plate_again(entry))}
      >
        "Plate it again"
      </button>
    }
  </div>
}
