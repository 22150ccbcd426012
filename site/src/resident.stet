// Worms and cocoons.
import json { Json }
import ./grid { Spot }
import ./scrap { Mass }

pub const full_grown = 600
pub const cocoon_mass = 20

// A cocoon holds the tick at which it hatches.
pub type Stage = cocoon(Int) | worm
pub Stage is Json

pub data Resident is Json { id: Int, spot: Spot, mass: Mass, stage: Stage }

pub fn Resident.is_worm(self) -> Bool { @stage is :worm }

pub fn Resident.is_adult(self) -> Bool { @is_worm() and @mass >= full_grown * 3 / 4 }

// The most that it eats in one tick.
pub fn Resident.appetite(self) -> Mass { 150 + @mass / 2 }

// What it breathes out in one tick. A hungry worm shrinks and slows down, but never starves.
pub fn Resident.breath(self) -> Mass {
  claim result <= @mass

  @mass / 150
}
