import ./grid { cell_at, columns }
import ./weather { Swell }

fn first_beach() -> List<Pile> {
  List.filled_by(cell_count, cell => Pile { natural: geography.sand_at(cell) })
}

fn open_sea() -> List<Cover> { List.filled(cell_count, Cover.open) }

// All the sand that the cells of Middlewick's shore would send to their neighbors in a day.
fn sand_sent(swell: Swell, covers: [Cover]) -> Int {
  cells = first_beach()
  plan(cells, covers, Waves(swell, cells, covers))
    .filter(move => 42 <= move.cell % columns < 84)
    .sum(move => move.grains)
}

// The first day's beach is far within its allowance, so the ledger wouldn't notice the difference.
test "a sheltered beach moves as much sand in a storm as an open one does in waves that weak" {
  slant = each(-40, 0, 25)
  var covers = open_sea()
  covers[cell_at(0, 10)..cell_at(0, 11)].fill(:barrier)
  storm = Swell { slant, energy: storm_energy }
  reduced = Waves(storm, first_beach(), covers).energy[cell_at(60, 20)]
  (sheltered, open) =
    (sand_sent(storm, covers), sand_sent(Swell { slant, energy: reduced }, open_sea()))
  expect open > 0 and (sheltered - open).abs() < open / 10
}

// Gentle waves pile a beach up harder for their size, so it isn't exactly a half.
test "waves of half the strength move about half the sand" {
  energy = each(100, 400, 1000)
  strong = sand_sent(Swell { slant: 32, energy }, open_sea())
  weak = sand_sent(Swell { slant: 32, energy: energy / 2 }, open_sea())
  expect strong * 45 <= weak * 100 <= strong * 57 and weak > 0
}

test "each day, an end of the map gives up half its surplus, or has half its lack made up" {
  (column, row) = each((0, 37), (columns - 1, 44))
  (change, route) = each((700, sand.Route.leaving), (-700, sand.Route.arriving))
  cell = cell_at(column, row)
  var cells = first_beach()
  cells[cell].natural += change
  moves = plan(cells, open_sea(), Waves(Swell { slant: 0, energy: 500 }, cells, open_sea()))
  expect moves.filter(move => move.route is not :toward(_) and move.grains > 0)
    == [Move { cell, route, grains: 350 }]
}
