// Undo, which takes back the latest click or drag. rules/digging.stet digs up its sand.
import ./engine { Engine }
import ./rules/comparison { Comparison }
import ./rules/history { Removal }
import ./rules/lots { Lot }
import ./rules/works { Work }
import ./trucks { Fleet }

// Grains of one color can't be told apart, so a lot can only be undone for this long.
pub const days_to_undo_sand = 180

// What a click or a drag did, with all that's needed to take it back.
pub type Step = built(Work) | removed(Removal) | sent(Lot)

// It's the only change between the two. Sending for sand changes nothing until a truck tips.
pub spec fn Step.is_done(self, before: Comparison, after: Comparison) -> Bool {
  identical(after.real.sand, before.real.sand) and match self {
    :built(work) => identical(after.real.works, before.real.works + [work])
    :removed(removal) => removal.position < before.real.works.size
      and identical(before.real.works[removal.position], removal.work)
      and identical(after.real.works, before.real.works.without(removal.position))
    :sent(_) => identical(after, before)
  }
}

// Undoing a work moves no sand, and undoing sand moves no work.
spec fn Step.is_undone(self, before: Comparison, after: Comparison) -> Bool {
  match self {
    :built(work) => identical(after.real.sand, before.real.sand)
      and before.real.works.find(work) is some(position)
      and identical(after.real.works, before.real.works.without(position))
    :removed(removal) => identical(after.real.sand, before.real.sand)
      and removal.position < after.real.works.size
      and identical(after.real.works[removal.position], removal.work)
      and identical(after.real.works.without(removal.position), before.real.works)
    :sent(lot) => identical(after.real.works, before.real.works)
      and history.without_lot(before.real, lot) is some(cleared)
      and identical(after.real, cleared)
  }
}

// Takes the last of the steps, and undoes it unless it's too old. Either way, a notice says so.
pub fn latest(
  edit steps: List<Step>,
  edit engine: Engine,
  edit fleet: Fleet,
  edit notices: List<Text>,
) {
  spec before = old engine.comparison()
  claim identical(engine.comparison().ghost, before.ghost)
    and engine.comparison().swells == before.swells
  claim engine.comparison().is_touched or identical(engine, old engine)
  claim match (old steps).last() {
    some(step) => identical(steps + [step], old steps)
      and if step is :sent(lot) and has_settled(lot, old engine, old fleet) {
        identical(engine, old engine) and identical(fleet, old fleet)
      } else {
        step.is_undone(before, engine.comparison())
      }
    none => identical(engine, old engine)
      and identical(fleet, old fleet)
      and steps.is_empty()
      and notices == old notices
  }

  // The trucks of that click or drag won't tip, and all the others go on as they were.
  claim fleet.trucks.size == (old fleet).trucks.size and every k, truck in (old fleet).trucks {
    if (old steps).last() is some(:sent(lot)) and lot == truck.lot {
      not fleet.trucks[k].is_due()
    } else {
      identical(fleet.trucks[k], truck)
    }
  }

  step = steps.pop() else return
  match step {
    :built(work) => {
      engine.remove(work)
      notices.push("Undone: the {work.kind.name} is taken away.")
    }
    :removed(removal) => {
      engine.put_back(removal)
      notices.push("Undone: the {removal.work.kind.name} is put back.")
    }
    :sent(lot) if has_settled(lot, engine, fleet) =>
      notices.push("The {lot.color.name} sand has been on the coast too long to take back.")
    :sent(lot) => {
      fleet.turn_back(lot)
      engine.take_back(lot)
      notices.push("Undone: the {lot.color.name} sand is sent back.")
    }
  }
}

// Whether it's too late to undo a lot.
fn has_settled(lot: Lot, engine: Engine, fleet: Fleet) -> Bool {
  not fleet.is_bringing(lot)
    and engine.days_since_load_of(lot) is some(days)
    and days > days_to_undo_sand
}
