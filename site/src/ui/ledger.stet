// Where the crates are, what each village has had and will lack, and what the dispatcher is doing.
import icons { Icon }
import ../rules/crates { Good }
import ../rules/roads { Village, depot, villages }
import ../rules/warnings
import ../wording
import ./session

pub view Ledger() {
  live supply = session.game.haulage.supply.count()
  live delivered = session.game.haulage.all_delivered().count()
  live aboard = session.game.haulage.all_aboard().count()

  <section class="panel ledger" aria-label="Crates">
    <dl>
      <div><dt>"At the depot"</dt><dd>"{session.game.haulage.at_depot.count()}"</dd></div>
      <div class="aboard"><dt>"Aboard"</dt><dd>"{@aboard}"</dd></div>
      <div class="delivered"><dt>"Delivered"</dt><dd>"{@delivered}"</dd></div>
      <div class="hard-nights">
        <dt>"Hard nights"</dt><dd>"{session.game.haulage.all_hard_nights()}"</dd>
      </div>
    </dl>
    <div class="gauge">
      <span class="delivered" style.width="{100.0 * F64(@delivered) / F64(@supply)}%"></span>
      <span class="aboard" style.width="{100.0 * F64(@aboard) / F64(@supply)}%"></span>
    </div>
    <p class="soonest">
      if warnings.soonest(session.next_hard_nights) is some((village, day)) {
        "Next hard night: {session.game.sites[village].name}, day {day}"
      } else {
        "No hard night is ahead."
      }
    </p>
    <p class="news">{wording.dispatch_news(session.game)}</p>
  </section>
}

// The names on the map, which follow the camera.
pub view Signs() {
  live depot_at =
    session.camera.to_window(session.game.sites[depot].at + session.game.sites[depot].sign)

  <span class="signpost depot" style.left="{@depot_at.x}px" style.top="{@depot_at.y}px">
    "Depot"
  </span>
  for village in villages { <VillageSign village={village}/> }
}

view VillageSign(village: Village) {
  live site = session.game.sites[village]
  live at = session.camera.to_window(@site.at + @site.sign)
  live had = session.game.haulage.delivered_to(village)
  live is_favorite = session.game.orders.favorite == village
  live next = session.next_hard_nights[village - 1]
  live is_near = @next is some(night) and warnings.is_near(night.day, session.game.haulage.now)
  live prospect = if session.game.haulage.is_over() {
    wording.hard_nights(session.game.haulage.store_of(village).hard_nights)
  } else {
    wording.warning(@next)
  }

  live tally = Good.all
    .map(good => "{good.title} {@had.count_of(good)} of {@site.order.count_of(good)}")
    .join(", ")

  <button
    class="signpost plain"
    class.near={@is_near}
    style.left="{@at.x}px"
    style.top="{@at.y}px"
    aria-label="Serve {@site.name} first"
    aria-description={@prospect}
    aria-pressed={@is_favorite}
    data-tip="{@tally}. Press to serve it first."
    on.click={session.toggle_favorite(village)}
  >
    <span class="name">
      if @had == @site.order {
        <Icon name={icons.check}/>
      } else if @is_favorite {
        <Icon name={icons.star}/>
      }
      {@site.name}
    </span>
    for good in Good.all {
      <span class="gauge">
        <span
          class="good-{good.name}"
          style.width="{100 * @had.count_of(good) / @site.order.count_of(good)}%"
        ></span>
      </span>
    }
    <span class="prospect">
      if @is_near { <Icon name={icons.triangle_alert}/> }
      {@prospect}
    </span>
  </button>
}
