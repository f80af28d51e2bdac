// The screen that tries every order of the clauses against the offer.
import fields
import extra/data_table
import ../rules/findings { findings_of, in_words }
import ../rules/listed_departures { is_unexplained }
import ../rules/money { Pence, pounds }
import ../rules/orders { Order }
import ../rules/search { Verdict }
import ../state/desk
import ../state/playback
import ./chain { Chain }
import ./departure_list { DepartureList }
import ./spread { Spread }
import ./summary { VerdictBadge }

data Line { order: Order, pays: Pence, verdict: Verdict }
Line is fields.Fields

pub view EveryOrder() {
  live found = findings_of(desk.searched)

  <div class="every-order">
    <section class="panel findings">
      <h2>{@found.headline}</h2>
      <p>{@found.details.join(" ")}</p>
      <Spread/>
    </section>
    if is_unexplained(desk.searched) { <DepartureList/> }
    <section class="panel" aria-label="The orders"><OrderTable/></section>
  </div>
}

view OrderTable() {
  live nearest_first = desk.trials.sorted_by(trial => trial.gap())
  live lines =
    @nearest_first.map(it => Line { order: it.order, pays: it.pays, verdict: it.verdict })
  live columns = [
    data_table.column("clauses", "Order of the clauses", cell_class: "wrap", has_data: false),
    data_table.column("pays", "Pays"),
    data_table.column("against", "Against the offer", has_data: false),
    data_table.actions_column("Replay", width: 96),
  ]
  live table = data_table.table(@lines, line => in_words(line.order), @columns)

  <data_table.Table table={@table} label="What each order pays" class="orders">
    view cell(line, field) {
      match field {
        "clauses" => <Chain order={line.order}>
          if line.order == desk.order { <small class="muted">"(your order)"</small> }
        </Chain>
        "pays" => <b class="amount">{pounds(line.pays)}</b>
        "against" => <VerdictBadge verdict={line.verdict}/>
        else => <button
          class="small"
          aria-label="Replay {in_words(line.order)}"
          on.click={playback.adopt(line.order)}
        >
          "Replay"
        </button>
      }
    }
  </data_table.Table>

  // A long list keeps its footer even on one page, so that the size of a page can be changed back.
  if @table.page_count > 1 or @lines.size > (data_table.Query {}).page_size {
    <data_table.Footer table={@table}/>
  }
}
