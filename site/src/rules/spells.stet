// The history of a lake's bed or of the ground under a bridge is told in spells.
import ./runs { Run }

pub type Cover = river | lake | grass
pub type Spell = Run<Cover>
