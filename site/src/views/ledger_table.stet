// A row for each item and a column for each step, which is filled in once that's applied.
import fields
import extra/data_table { Column }
import ../rules/departure_words { step_title }
import ../rules/ledger { Ledger }
import ../rules/cases { Case, Item }
import ../rules/money { Pence, pounds }
import ../rules/operations { Operation }
import ../state/desk
import ../state/playback
import ./item_name { ItemName }

data Deduction { key step: Text, amount: Pence }

data Line {
  id: Text,
  name: Text,
  is_agreed: Bool = false,
  claimed: Pence,
  deductions: List<Deduction>,
  payable: Pence,
}

Line is fields.Fields

pub view LedgerTable(is_crowded: Bool, is_departing: Bool) {
  live lines = lines_of(desk.case.items, playback.so_far)
  live columns = columns_for(playback.operations, desk.case)

  // One page holds every line. Unlike a table without pages, it fits its columns to the figures.
  live query = data_table.Query { page_size: @lines.size }
  live table = data_table.table(@lines, line => line.id, @columns, @query)

  <data_table.Table
    table={@table}
    label="Money leaving each item"
    class="ledger"
    class.crowded={is_crowded}
    class.departing={is_departing}
  >
    view cell(line, field) {
      match field {
        "name" => <span class.total={line.id == "total"}>
          <ItemName name={line.name} is_agreed={line.is_agreed}/>
        </span>
        "bar" => <Bar line={line}/>
        "claimed" => "{pounds(line.claimed)}"
        "payable" => <b>{pounds(line.payable)}</b>
        else => <Taken deduction={line.deductions.first_where(it => it.step == field)}/>
      }
    }
  </data_table.Table>
}

view Taken(deduction: Deduction?) {
  match deduction {
    none => <span class="muted" role="img" aria-label="Not applied yet">"·"</span>
    some(made) if made.amount == 0 => <span class="muted">{pounds(0)}</span>
    some(made) => <span class="taken" data-clause={made.step}>{money.deduction(made.amount)}</span>
  }
}

// The whole bar is what was claimed. Each clause eats into it from the right.
view Bar(line: Line) {
  <div class="bar" aria-hidden="true">
    <span style.flex-grow={line.payable}></span>
    for deduction in line.deductions.reversed() {
      <span data-clause={deduction.step} style.flex-grow={deduction.amount}></span>
    }
  </div>
}

fn lines_of(items: [Item], ledger: Ledger) -> List<Line> {
  var lines = List<Line>()
  for i, item in items {
    line = line_of("{i}", item.name, ledger, amounts => amounts[i])
    lines.push(Line { ..line, is_agreed: item.is_agreed })
  }

  lines.push(line_of("total", "Total", ledger, amounts => amounts.sum()))
  lines
}

// `pick` is given an amount for each item, and returns this line's.
fn line_of(id: Str, name: Str, ledger: Ledger, pick: fn([Pence]) -> Pence) -> Line {
  deductions =
    ledger.steps.map(step => Deduction { step: step.operation.id(), amount: pick(step.taken) })
  Line { id, name, claimed: pick(ledger.claimed), deductions, payable: pick(ledger.payable) }
}

// Nothing sorts, so that the total stays at the foot.
fn columns_for(operations: [Operation], case: Case) -> List<Column> {
  var columns: List<Column> = [
    data_table.column("name", "Item", sortable: false, cell_class: "wrap"),
    data_table.column("bar", "Where it goes", has_data: false),
    money_column("claimed", "Claimed"),
  ]
  for operation in operations {
    // An item's name may be too long for a heading, and its row shows which one it is.
    label = if operation is :departing(:item_left_out(_)) {
      "Item left out"
    } else {
      step_title(operation, case)
    }

    columns.push(money_column(operation.id(), label))
  }

  columns.push(money_column("payable", "Payable"))
  columns
}

fn money_column(field: Str, label: Str) -> Column {
  data_table.column(field, label, numeric: true, has_data: false)
}
