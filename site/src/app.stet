// The page: the map, and the panels that float over it.
import ./stage { Stage }

view Page() {
  <main><Stage/></main>
}
