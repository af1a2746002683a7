import fields
import icons { Icon }
import locale
import extra/data_table { column }
import ../private/margin { line_margin }
import ../private/project { Costs }
import ../rules/line { Line, LineId, Role }
import ../words { price_text }

data Row {
  id: LineId,
  name: Text,
  basic: Role,
  standard: Role,
  full: Role,
  price: Text,
  cost: Text,
  margin: F64?,
}

Row is fields.Fields

fn row_of(line: Line, costs: Costs) -> Row {
  cost = costs.get(line.id)
  Row {
    id: line.id,
    name: line.name,
    basic: line.roles.basic,
    standard: line.roles.standard,
    full: line.roles.full,
    price: price_text(line.price),
    cost: if cost is some(known) { price_text(known) } else { "–" },
    margin: if cost is some(known) { line_margin(line.price, known) } else { none },
  }
}

pub view LinesTable(lines: [Line], costs: Costs, on.open: LineId) {
  // Prices and costs mix sums with percentages, so they have no order to sort by.
  live columns = [
    column("name", "Line", cell_class: "wrap"),
    column("basic", "Basic", width: 104),
    column("standard", "Standard", width: 104),
    column("full", "Full", width: 104),
    column("price", "Price", sortable: false, width: 100, numeric: true),
    column("cost", "Cost", sortable: false, width: 100, numeric: true),
    column("margin", "Margin", width: 88),
  ]
  live rows = lines.map(line => row_of(line, costs))
  live table = data_table.table(@rows, row => "{row.id}", @columns, is_paged: false)

  <data_table.Table
    table={@table}
    label="Lines"
    class="lines"
    empty="There are no lines yet. Add the first piece of work that you offer."
  >
    view cell(row, field) {
      match field {
        "name" => <button
          class="plain row-link"
          aria-label="Edit {row.name}"
          on.click={on.open(row.id)}
        >
          <Icon name={icons.pencil}/>{row.name}
        </button>

        "basic" => <RoleBadge role={row.basic}/>
        "standard" => <RoleBadge role={row.standard}/>
        "full" => <RoleBadge role={row.full}/>
        "margin" => if row.margin is some(share) {
          <span class.danger={share < 0.0}>{locale.percent(share)}</span>
        } else {
          "–"
        }
        else => "{@table.cell_text(row, field)}"
      }
    }
  </data_table.Table>
}

view RoleBadge(role: Role) {
  match role {
    :included => <span class="badge success">{role.title}</span>
    :extra => <span class="badge warning">{role.title}</span>
    :absent => <small class="muted">{role.title}</small>
  }
}
