// Assigns shelter animals to kennels, so that each serves its quarantine without sharing a kennel
// or air with another animal.

pub module

must be proved

import ./animal

pub type Animal = animal.Animal
pub type Name = animal.Name
pub type Species = animal.Species
