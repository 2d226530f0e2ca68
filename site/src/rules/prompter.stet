// What the prompter whispers from below the stage.
import ./directions
import ./performance { Performance }
import ./turns { Turn }

// The first turn of a shortest way to the next prop, unless she's already in its scene.
pub fn hint(now: Performance) -> Turn? {
  directions.shortest_way(now.script.stage, now.scene(), try now.errand()).first()
}

pub fn line(now: Performance, hinted: Turn?) -> Text {
  errand = now.errand() else return "Brava! That's every prop."
  if now.is_wobbling() { return "Oof! Steady now." }
  if now.prop_at_hand() is some(early) {
    return "Not yet! The {errand.prop} comes before the {early.prop}."
  }

  if now.scene() == errand { return "This is the place. Fetch the {errand.prop}!" }
  whereabouts = "The {errand.prop} is {errand.whereabouts}."
  turn = hinted else return whereabouts
  "{whereabouts} Circle the {turn.tree.name} {turn.way.name}."
}
