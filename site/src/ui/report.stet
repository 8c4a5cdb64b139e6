// The report that's shown when the winter is over.
import fields
import extra/data_table { column }
import widgets/dialog { Dialog }
import ../game { Game }
import ../rules/roads { villages }
import ../wording
import ./session

// Each good is given as the crates that came, and `short` is how many of all kinds didn't.
pub data Outcome { village: Text, fuel: Int, flour: Int, lumber: Int, short: Int }
pub Outcome is fields.Fields

fn outcomes(game: Game) -> List<Outcome> {
  villages.map(village => {
    (site, had) = (game.sites[village], game.haulage.delivered_to(village))
    Outcome {
      village: site.name,
      fuel: had.fuel,
      flour: had.flour,
      lumber: had.lumber,
      short: site.order.less(had).count(),
    }
  })
}

pub view Report() {
  live columns = [
    column("village", "Village", width: 130),
    column("fuel", "Fuel", width: 96, numeric: true),
    column("flour", "Flour", width: 96, numeric: true),
    column("lumber", "Lumber", width: 96, numeric: true),
    column("short", "Short by", width: 96, numeric: true),
  ]
  live rows =
    data_table.table(outcomes(session.game), row => copy row.village, @columns, is_paged: false)
  live delivered = session.game.haulage.all_delivered().count()

  <Dialog class="report" aria-label="The winter's report" on.close={session.close_report()}>
    <h2>"The ice is out"</h2>
    <p>{wording.verdict(@delivered, session.game.haulage.supply.count(), session.par)}</p>
    <data_table.Table table={@rows} label="Crates delivered" cards={false}/>
    <footer>
      <button class="ghost" on.click={session.close_report()}>"Look around"</button>
      <button on.click={session.begin(session.seed)}>"Try again"</button>
      <button class="primary" autofocus on.click={session.begin_next()}>"Next winter"</button>
    </footer>
  </Dialog>
}
