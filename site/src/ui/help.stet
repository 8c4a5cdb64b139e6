// How to play.
import widgets/dialog { Dialog }
import ../game { hours_to_undo }
import ../rules/crates { Good }

// The children list the keyboard's shortcuts.
pub view Help(children: view(), on.close) {
  <Dialog class="help" aria-label="How to play" on.close={on.close()}>
    // Otherwise the focus would start at the last button, and scroll down to it.
    <h2 tabindex="-1" autofocus>"One winter, seven villages"</h2>
    <p>
      "Get the fuel, flour and lumber out before the lakes open. You lay the roads. The dispatcher "
      "sizes each load for the weakest ice ahead, and saves enough for the trip home."
    </p>
    <ul>
      <li>
        <b>"Villages live on what they're sent."</b>
        " Each midnight, one uses a crate of flour, and a crate of fuel if the day's low was below "
        "0 °C, or two at −30 °C or colder. Too little of either is a hard night. Fuel lights the "
        "windows, flour keeps the ovens smoking, and lumber builds cabins."
      </li>
      <li>
        <b>"A sign gives the next hard night,"</b>
        " if no more trips are booked. Its gauges show how much of each order has been delivered:"
        <span class="key">
          for good in Good.all {
            <span>{good.title}<span class="gauge good-{good.name}"></span></span>
          }
        </span>
      </li>
      <li>
        <b>"Need comes first."</b>
        " After your favorite, trucks go to a village that would be short within three midnights, "
        "and don't wait for the least load. They take what would run out first. To beat the "
        "foreman, have fewer hard nights, or as many and more crates."
      </li>
      <li>
        <b>"Drag from a road"</b>
        " to lay another. Ice is quick. Land is slow, but outlasts the thaw."
      </li>
      <li>
        <b>"Undo road,"</b>
        " the toolbar's curved arrow or the U key, takes back your last road and the hours spent "
        "laying it. It works for {hours_to_undo} of the winter's hours, but not while a truck has "
        "yet to cross that road."
      </li>
      <li>
        <b>"Keep off dark ice."</b>" A current runs under it, so it's thin, and it melts first."
      </li>
      <li>
        <b>"Watch the pegs."</b>
        " Green ice bears a full truck, and red ice barely an empty one. Cold nights strengthen "
        "a road, and each crossing wears it, so a second road can share the strain."
      </li>
      <li>
        <b>"Trucks are weighed together."</b>
        " A stretch of ice has to bear all the trucks that are on it at once, whichever way "
        "they're going, so a busy road takes lighter loads."
      </li>
      <li>
        <b>"Tap a stretch"</b>
        " to rest it or, in a hard frost, to flood it. Roads and flooding cost the crew's "
        "hours, which come back with time. Tap a village's name to serve it first."
      </li>
      <li><b>"Scroll or pinch"</b>" to look closer."</li>
      <li>
        <b>"Or Tab to the map."</b>
        " The arrows move a cursor, Enter begins a road and then lays it, Space picks a stretch, "
        "and + and − zoom."
      </li>
    </ul>
    children()
    <footer><button class="primary" on.click={on.close()}>"Back to the ice"</button></footer>
  </Dialog>
}
