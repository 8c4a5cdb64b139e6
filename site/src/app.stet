// The page: a map that fills the window, with the panels over it.
import widgets/toasts
import ./ui/map { MapCanvas }

view Page() {
  <main class="dark">
    <MapCanvas/>
    <toasts.ToastList/>
  </main>
}
