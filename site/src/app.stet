// The page: a map that fills the window, with the panels over it.
import ./ui/map { MapCanvas }

view Page() {
  <main class="dark">
    <MapCanvas/>
  </main>
}
