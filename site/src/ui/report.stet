// The report that's shown when the winter is over.
import fields
import extra/data_table { column }
import widgets/dialog { Dialog }
import ../game { Game }
import ../rules/crates { Crates, Good }
import ../rules/roads { villages }
import ../wording
import ./session

// Each good is given as the crates that came, and `short` is how many of all kinds didn't.
pub data Outcome {
  village: Text,
  hard_nights: Int,
  fuel: Int,
  flour: Int,
  lumber: Int,
  short: Int,
  order: Crates,
}

pub Outcome is fields.Fields

fn outcomes(game: Game) -> List<Outcome> {
  villages.map(village => {
    (site, had) = (game.sites[village], game.haulage.delivered_to(village))
    Outcome {
      village: site.name,
      hard_nights: game.haulage.store_of(village).hard_nights,
      fuel: had.fuel,
      flour: had.flour,
      lumber: had.lumber,
      short: site.order.less(had).count(),
      order: site.order,
    }
  })
}

pub view Report() {
  live columns = [
    column("village", "Village", width: 130),
    column("hard_nights", "Hard nights", width: 120, numeric: true),
    column("fuel", "Fuel", width: 84, numeric: true),
    column("flour", "Flour", width: 84, numeric: true),
    column("lumber", "Lumber", width: 96, numeric: true),
    column("short", "Short by", width: 96, numeric: true),
  ]
  live rows =
    data_table.table(outcomes(session.game), row => copy row.village, @columns, is_paged: false)

  <Dialog class="report" aria-label="The winter's report" on.close={session.close_report()}>
    <h2>"The ice is out"</h2>
    <p>{wording.verdict(session.game.score(), session.par, session.game.haulage.supply.count())}</p>
    <data_table.Table
      table={@rows}
      label="Hard nights, and crates delivered of those ordered"
      cards={false}
    >
      view cell(outcome, field) {
        "{@rows.cell_text(outcome, field)}"
        if Good.from_name(field) is some(good) { " of {outcome.order.count_of(good)}" }
      }
    </data_table.Table>
    <footer>
      <button class="ghost" on.click={session.close_report()}>"Look around"</button>
      <button on.click={session.begin(session.seed)}>"Try again"</button>
      <button class="primary" autofocus on.click={session.begin_next()}>"Next winter"</button>
    </footer>
  </Dialog>
}
