// The species or the good that the player has picked in the picture, which narrows the deals.
import ./goods { Good, Species }
import ./swap { Swap }

pub type Subject = species(Species) | good(Good)

pub var subject: Subject? = none

pub fn toggle(choice: Subject) {
  @subject = if @subject == choice { none } else { choice }
}

pub fn clear() { @subject = none }

pub fn includes(swap: Swap) -> Bool {
  match @subject {
    none => true
    some(:species(species)) => swap.seller == species or swap.buyer() == species
    some(:good(good)) => swap.sighting().shows(good)
  }
}
