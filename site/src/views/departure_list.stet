// The departures from the terms that pay an offer which no order explains.
import fields
import extra/data_table
import ../rules/departure_words { findings_of_departures, title_of, what_was_done }
import ../rules/listed_departures { ListedDeparture }
import ../state/desk
import ../state/playback
import ./chain { Chain }

data Line { position: Size, title: Text }
Line is fields.Fields

pub view DepartureList() {
  live found = findings_of_departures(desk.listed_departures, desk.case)

  <section class="panel departures" aria-label="Departures from the terms">
    <h2>{@found.headline}</h2>
    <p>{@found.details.join(" ")}</p>
    if not desk.listed_departures.is_empty() { <DepartureTable/> }
  </section>
}

view DepartureTable() {
  live lines = List.filled_by(desk.listed_departures.size, i => Line {
    position: i,
    title: title_of(desk.listed_departures[i].departure, desk.case),
  })

  // Nothing sorts, and one page holds every line, so that they're read in sequence.
  live columns = [
    data_table.column("title", "Departure", sortable: false, cell_class: "wrap"),
    data_table.column("orders", "Pays the offer in", cell_class: "wrap", has_data: false),
    data_table.actions_column("Replay or choose", width: 120),
  ]
  live query = data_table.Query { page_size: @lines.size }
  live table = data_table.table(@lines, line => "{line.position}", @columns, @query)

  <data_table.Table table={@table} label="Departures that pay the offer">
    view cell(line, field) {
      listed = desk.listed_departures.get(line.position) else return
      match field {
        "title" => <div class="departure">
          <span>
            <b>{line.title}</b>
            if desk.case.choice == listed.departure {
              " " <span class="badge warning chosen">"In the letter"</span>
            }
          </span>
          <small class="muted">"By {what_was_done(listed.departure, desk.case)}"</small>
        </div>
        "orders" => <div class="matches">
          <span>
            <span class="tally">
              "{listed.matches} of {listed.tried.with_noun("order", "orders")}"
            </span>
            if listed.matches > 1 { ", such as" }
          </span>
          <Chain order={listed.order}/>
        </div>
        else => <Buttons listed={listed} title={line.title}/>
      }
    }
  </data_table.Table>
}

// One button both chooses and clears, so that it keeps the focus.
view Buttons(listed: ListedDeparture, title: Text) {
  is_chosen = desk.case.choice == listed.departure
  label = if is_chosen { "Clear choice" } else { "Use in letter" }

  <div class="departure-buttons">
    <button class="small" aria-label="Replay {title}" on.click={playback.replay(listed)}>
      "Replay"
    </button>
    <button
      class="small"
      aria-label="{label}: {title}"
      on.click={desk.choose(if is_chosen { none } else { listed.departure })}
    >
      {label}
    </button>
  </div>
}
