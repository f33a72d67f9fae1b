import ./grid { cell_at }
import ./waves { Cover, Length, block_of, open_water }
import ./weather { Swell }

expect [1, 16, 17, 24, 32].map(distance => fading_at(distance)) == [0, 0, 6, 50, 100]

test "each cell of the margins has an item of the list to itself" {
  var indexes = List<Int>()
  for row in 0..rows {
    for column in -margin..0 { indexes.push(index_of(column, row)) }
    for column in columns..columns + margin { indexes.push(index_of(column, row)) }
  }

  expect indexes.sorted() == List.filled_by(rows * 2 * margin, k => k)
}

test "past an end, a work's shadow goes on as it would in the middle, and then fades out" (
  swell: Swell,
  cover: Cover,
  width: Length,
  depth: Length,
) {
  set_time_limit(5m)
  middle = Waves(swell, open_water(), block_of(cover, 80, width, depth))
  [western, eastern] = [0, columns - width].map(
    west => energy_of(Waves(swell, open_water(), block_of(cover, west, width, depth)), open_water())
  ) else panic("there are two ends")
  for row in 0..rows {
    for step in 0..margin / 2 {
      expect western[index_of(-1 - step, row)] == middle.energy[cell_at(79 - step, row)]
      expect eastern[index_of(columns + step, row)]
        == middle.energy[cell_at(80 + width + step, row)]
    }

    expect western[index_of(-margin, row)] == middle.energy[0]
    expect eastern[index_of(columns + margin - 1, row)] == middle.energy[0]
  }
}
