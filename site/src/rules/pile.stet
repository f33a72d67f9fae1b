// Sand is counted in whole grains, so that none is ever lost to rounding.

pub type Grains = Int where it >= 0
pub type Color = natural | pink | violet | orange

// A cell with this much sand is as high as the top of the beach.
pub const full = 1_000_000

// A cell with this much sand is just out of the water.
pub const sea_level = 550_000

pub const grains_per_cubic_meter = 2000

pub data Pile { natural: Grains = 0, pink: Grains = 0, violet: Grains = 0, orange: Grains = 0 }

pub fn Pile.total(self) -> Grains { @natural + @pink + @violet + @orange }

// This is 0 on the bare seabed, and 1 at the top of the beach.
pub fn Pile.height(self) -> F32 { F32(@total()) / full }

pub fn Pile.is_dry(self) -> Bool { @total() >= sea_level }

pub fn Pile.count(self, color: Color) -> Grains {
  match color {
    :natural => @natural
    :pink => @pink
    :violet => @violet
    :orange => @orange
  }
}

// Up to this many of the pile's grains, all of one color.
pub fn Pile.pick(self, color: Color, most: Grains) -> Pile {
  grains = min(most, @count(color))
  match color {
    :natural => Pile { natural: grains }
    :pink => Pile { pink: grains }
    :violet => Pile { violet: grains }
    :orange => Pile { orange: grains }
  }
}

// Up to this many of the pile's grains, with its colors in proportion.
pub fn Pile.scoop(self, most: Grains) -> Pile {
  claim result.total() <= most
  claim every color: Color { result.count(color) <= @count(color) }

  total = @total()
  if most >= total { return self }
  Pile {
    natural: @natural * most / total,
    pink: @pink * most / total,
    violet: @violet * most / total,
    orange: @orange * most / total,
  }
}

pub fn Pile.add(edit self, other: Pile) {
  @natural += other.natural
  @pink += other.pink
  @violet += other.violet
  @orange += other.orange
}

pub fn Pile.remove(edit self, part: Pile) {
  proved require every color: Color { part.count(color) <= @count(color) }

  @natural -= part.natural
  @pink -= part.pink
  @violet -= part.violet
  @orange -= part.orange
}

expect Pile { natural: 60, pink: 30, orange: 10 }.scoop(10)
  == Pile { natural: 6, pink: 3, orange: 1 }

expect Pile { violet: 4 }.scoop(10) == Pile { violet: 4 }
expect Pile { natural: 60, pink: 30 }.pick(:pink, 50) == Pile { pink: 30 }
