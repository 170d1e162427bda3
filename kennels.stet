// Assigns shelter animals to kennels, so that each serves its quarantine without sharing a kennel
// or air with another animal.

pub module

must be proved

import ./animal
import ./rules

pub type Animal = animal.Animal
pub type Name = animal.Name
pub type Species = animal.Species
pub type Kennel = rules.Kennel
pub type Stay = rules.Stay
pub type Conflict = rules.Conflict
