// The products, each with tonight's lowest price and the way to get it.
import fields
import icons { Icon }
import extra/data_table
import ../names { Name }
import ../rules/audit { Audit }
import ../rules/money { Money }
import ../state/editor
import ../state/notation
import ../state/plan
import ./findings { Replay, Route }

// The margin is that of the night's worst order.
data Row {
  id: Int,
  name: Text,
  list_price: Money,
  cost: Money,
  limit: Int,
  lowest: Money?,
  margin: Money?,
}

pub Row is fields.Fields

fn row_for(checked: Audit) -> Row {
  product = checked.product
  Row {
    id: product.id,
    name: product.name,
    list_price: product.list_price,
    cost: product.cost,
    limit: product.limit,
    lowest: checked.lowest?.price_each(),
    margin: checked.worst?.amount,
  }
}

pub view Products() {
  live columns = [
    data_table.column("name", "Product", cell_class: "wrap"),
    data_table.column("list_price", "List price"),
    data_table.column("cost", "Cost"),
    data_table.column("limit", "Limit per order"),
    data_table.column("lowest", "Lowest"),
    data_table.column("margin", "Worst after cost and gifts"),
    data_table.column("route", "How to get it", cell_class: "wrap", has_data: false),
  ]
  live rows = plan.audits.map(row_for)
  live table = data_table.table(@rows, row => "{row.id}", @columns)

  <data_table.Table
    table={@table}
    label="Products"
    class="products in-pane"
    empty="There are no products yet."
  >
    view cell(row, field) { <Cell row={row} field={field}/> }
  </data_table.Table>
  <button class="add" on.click={editor.add_product()}>
    <Icon name={icons.plus}/>"Add a product"
  </button>
}

view Cell(row: Row, field: Str) {
  checked = plan.audit_of(row.id) else return
  product = checked.product
  is_for_several = checked.lowest is some(best) and best.quantity > 1

  match field {
    "name" => <button
      class="link"
      aria-label="Edit {row.name}"
      on.click={editor.edit_product(product)}
    >
      <span>"{product.emoji} "<Name name={row.name}/></span>
    </button>
    "list_price" => <Amount amount={row.list_price}/>
    "cost" => <Amount amount={row.cost}/>
    "limit" => <span class="limit">"{row.limit}"</span>
    "lowest" => <b>
      <Amount amount={row.lowest} note={if is_for_several { "each" } else { none }}/>
    </b>
    "margin" => <Amount
      amount={row.margin}
      note={checked.worst.map(it => "at {notation.time(it.order.bought_at)}")}
    />
    else => if checked.lowest is some(best) {
      <div class="how">
        <Route order={best}/>
        <Replay product={product} order={best} about="{row.name} at its lowest"/>
      </div>
    } else {
      <span class="muted">"It isn't on sale until it has a segment."</span>
    }
  }
}

view Amount(amount: Money?, note: Text? = none) {
  <span class="amount" class.negative={(amount else 0) < 0}>
    <span>{amount.map(notation.money) else "–"}</span>
    if note is some(words) { " " <span>{words}</span> }
  </span>
}
