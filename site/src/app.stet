// The page: the map, and the panels that float over it.
import site
import widgets/toasts
import ./panels/toolbar { Toolbar }
import ./stage { Stage }

const config = site.Config { wasm: ["site/src/engine"] }

view Page() {
  <main class="light">
    <Stage/>
    <Toolbar/>
    <toasts.ToastList/>
  </main>
}
