import ./rules/lots { target_at }

test "a snapshot shows tipped sand in its own color, and only on the real coast" {
  color = each(Color.pink, Color.violet, Color.orange)
  var started = start()
  _ = started.tip_load(target_at(vec2(100, 10)), Lot { color })
  (seen, island) = (started.snapshot(), grid.cell_at(100, 10))
  expect [seen.pink[island], seen.violet[island], seen.orange[island]]
    == [Color.pink, :violet, :orange].map(dye => if dye == color { F32(1) } else { 0 })
  expect seen.is_dry(vec2(100, 10)) and not seen.is_dry_on_ghost(vec2(100, 10))
}
