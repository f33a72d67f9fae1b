// The page: the map, and the panels that float over it.
import site
import ./stage { Stage }

const config = site.Config { wasm: ["site/src/engine"] }

view Page() {
  <main><Stage/></main>
}
