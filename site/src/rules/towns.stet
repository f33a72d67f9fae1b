// The four towns, from west to east. Each has the shore from its `west` column up to its `east`.
pub table Town | label: Str   | west: Int | east: Int | center: F32 {
  upton        | "Upton"      | 0         | 42        | 21
  middlewick   | "Middlewick" | 42        | 84        | 61
  netherby     | "Netherby"   | 84        | 126       | 101
  last_haven   | "Last Haven" | 126       | 192       | 171
}

// A boundary belongs to the western town.
pub fn town_at(x: F32) -> Town {
  Town.all.first_where(town => x <= F32(town.east)) else :last_haven
}

expect town_at(-3) == :upton and town_at(200) == :last_haven
expect town_at(42) == :upton and town_at(42.1) == :middlewick
