// The page: a map that fills the window, with the panels over it.
import widgets/toasts
import widgets/tooltips
import ./ui/almanac { Almanac }
import ./ui/ledger { Ledger, Signs }
import ./ui/map { MapCanvas }

view Page() {
  <main class="dark">
    <MapCanvas/>
    <Signs/>
    <Almanac/>
    <Ledger/>
    <tooltips.Tooltips/>
    <toasts.ToastList/>
  </main>
}
