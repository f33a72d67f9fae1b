// What a click or a drag did, with all that's needed to take it back.
import ./rules/comparison { Comparison }
import ./rules/history { Removal }
import ./rules/lots { Lot }
import ./rules/works { Work }

// Grains of one color can't be told apart, so a lot can only be undone for this long.
pub const days_to_undo_sand = 180

pub type Step = built(Work) | removed(Removal) | sent(Lot)

// It's the only change between the two. Sending for sand changes nothing until a truck tips.
pub spec fn Step.is_done(self, before: Comparison, after: Comparison) -> Bool {
  identical(after.real.sand, before.real.sand) and match self {
    :built(work) => identical(after.works, before.works + [work])
    :removed(removal) => removal.position < before.works.size
      and identical(before.works[removal.position], removal.work)
      and identical(after.works, before.works.without(removal.position))
    :sent(_) => identical(after, before)
  }
}

// Undoing a work moves no sand, and undoing sand moves no work.
pub spec fn Step.is_undone(self, before: Comparison, after: Comparison) -> Bool {
  match self {
    :built(work) => identical(after.real.sand, before.real.sand)
      and before.works.find(work) is some(position)
      and identical(after.works, before.works.without(position))
    :removed(removal) => identical(after.real.sand, before.real.sand)
      and removal.position < after.works.size
      and identical(after.works[removal.position], removal.work)
      and identical(after.works.without(removal.position), before.works)
    :sent(lot) => identical(after.works, before.works)
      and history.without_lot(before.real, lot) is some(cleared)
      and identical(after.real, cleared)
  }
}

// What the viewer is told once it's undone.
pub fn Step.notice(self) -> Text {
  match self {
    :built(work) => "Undone: the {work.kind.name} is taken away."
    :removed(removal) => "Undone: the {removal.work.kind.name} is put back."
    :sent(lot) => "Undone: the {lot.color.name} sand is sent back."
  }
}
