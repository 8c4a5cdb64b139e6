// The facts about the stretch that's been picked, and what the crew can do to it.
import icons { Icon }
import ../game { flood_cost }
import ../rules/haulage { booked_wear }
import ../rules/ice { flood_kilograms }
import ../rules/weather { ticks_per_hour }
import ../wording { tonnes }
import ./session

pub view StretchCard(id: Size) {
  live stretch = session.game.haulage.stretches[id]
  live wear = booked_wear(session.game.haulage.trips, id)

  <section class="panel stretch" aria-label="Stretch of road">
    <div class="facts">
      match @stretch.surface {
        :land => {
          <strong>"Land road"</strong>
          <p>"Slow, but it bears any load, and outlasts the thaw."</p>
        }
        :ice(sheet) if sheet.strength == 0 => {
          <strong>"Open water"</strong>
          <p>"The thaw has taken this stretch."</p>
        }
        :ice(sheet) => {
          <strong>"This ice bears {tonnes(sheet.strength)}"</strong>
          <p>
            "{wording.current(sheet.current)}. Booked trips will take {@wear.with_commas()} kg."
          </p>
        }
      }
    </div>
    if @stretch.surface is :ice(_) {
      <button
        class="small"
        disabled={not session.game.can_flood(id)}
        data-tip="Adds {tonnes(flood_kilograms)} for {flood_cost / ticks_per_hour} crew hours, in a hard frost."
        on.click={session.flood(id)}
      >
        <Icon name={icons.droplets}/>"Flood"
      </button>
    }
    <button
      class="small"
      data-tip="No new trip is booked over a resting stretch."
      on.click={session.set_resting(id, not @stretch.is_resting)}
    >
      <Icon name={icons.construction}/>
      if @stretch.is_resting { "Reopen" } else { "Rest" }
    </button>
    <button class="icon ghost small" aria-label="Close" on.click={session.pick(none)}>
      <Icon name={icons.x}/>
    </button>
  </section>
}
