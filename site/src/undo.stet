// What a click or a drag did, with all that's needed to take it back.
import ./rules/history { Removal }
import ./rules/lots { Lot }
import ./rules/works { Work }

pub type Step = built(Work) | removed(Removal) | sent(Lot)

// What the viewer is told once it's undone.
pub fn Step.notice(self) -> Text {
  match self {
    :built(work) => "Undone: the {work.kind.name} is taken away."
    :removed(removal) => "Undone: the {removal.work.kind.name} is put back."
    :sent(lot) => "Undone: the {lot.color.name} sand is sent back."
  }
}
