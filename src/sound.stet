// Sound levels, and the energy that they stand for.
//
// Energy is a whole number, so a sum is exact, doesn't depend on the order of the machines, and
// can't lose a quiet machine beside a loud one. A level is found from the same table that gives a
// limit its energy, so a reported level and a verdict never disagree.

// A-weighted decibels, or a difference of them.
pub type Decibels = Decimal(2)

// The top is more than the loudest machines can reach, with a site's whole quota of them running.
pub type Level = Decibels where -50 <= it <= 230

pub const quietest: Level = -50
pub const loudest: Level = 230

pub type Energy = i128

// The energy of each level, in hundredths of a decibel from `quietest` to `loudest`.
type Scale { energies: List<Energy> }
  where energies.size == 28_001 and energies[0] > 0 and energies.is_sorted()

const scale = Scale { energies: List.filled_by(28_001, step => step_energy(step)) }

// Ten decibels more is exactly ten times the energy.
fn step_energy(step: Int) -> Energy {
  within_tenfold = F64(10.0).pow(8.0 + F64(step % 1000) / 1000.0)
  var energy: Energy = within_tenfold.round().to_int() else panic("it has nine digits")
  for _ in 0..step / 1000 { energy *= 10 }
  energy
}

pub fn energy_of(level: Level) -> Energy {
  claim result > 0

  scale.energies[level.units - quietest.units]
}

// The level that has this energy, rounded up to a hundredth of a decibel.
pub fn level_of(energy: Energy) -> Level {
  require energy <= energy_of(loudest)

  claim every limit: Level { (result <= limit) == (energy <= energy_of(limit)) }

  Decibels.units(quietest.units + scale.energies.partition_point(step => step < energy))
}
