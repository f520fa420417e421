// Where all of each sauce is just now.
import fields
import extra/data_table
import widgets/dialog
import ../sauces { Sauce }
import ../session
import ../status { Reading }

data Row { sauce: Text, plate: Text, spoon: Text, cloth: Text, total: Text }
Row is fields.Fields

fn row_for(sauce: Sauce) -> Row {
  Reading { plate, spoon, cloth, total } = session.status.reading(sauce)
  Row { sauce: sauce.label, plate, spoon, cloth, total }
}

fn amount_column(field: Str, label: Str) -> data_table.Column {
  data_table.column(field, label, sortable: false, numeric: true)
}

pub view Ledger(on.close) {
  live columns = [
    data_table.column("sauce", "Sauce", sortable: false),
    amount_column("plate", "Plate"),
    amount_column("spoon", "Spoon"),
    amount_column("cloth", "Tablecloth"),
    amount_column("total", "In all"),
  ]
  live table = data_table.table(Sauce.all.map(row_for), row => row.sauce, @columns)

  <dialog.Dialog aria-label="The steward's ledger" on.close={on.close()}>
    <h2 tabindex="-1" autofocus>"The steward's ledger"</h2>
    <p>"Every drop is on the plate, the spoon or the tablecloth."</p>
    <data_table.Table table={@table} label="Where each sauce is" cards={false}/>
    <footer><button on.click={on.close()}>"Close"</button></footer>
  </dialog.Dialog>
}
