// How much sound is lost between a machine and a neighbor, by the formulas in a site's permit.
import json { Json }
import ./geometry { Meters, Point, Wall }
import ./names { Name }
import ./sound { Decibels, Level }

pub type SoundPower = Decibels where 0 <= it <= 150
pub type Loss = Decibels where 0 <= it <= 150
pub type Reflection = Decibels where 0 <= it <= 10

// `facade_db` is added for the echo from the neighbor's own wall.
pub data Formulas is Json {
  distance: DistanceFormula,
  screening: ScreeningFormula,
  facade_db: Reflection,
}

pub type DistanceFormula = logarithmic(Logarithmic) | steps(Steps)
pub DistanceFormula is Json { tag = :member("type") }

// The loss at d meters is db_at_1_m + db_per_tenfold * log10(d).
pub data Logarithmic { db_at_1_m: Loss, db_per_tenfold: Loss }

// Each step's loss applies from its distance to the next step's. Before the first, there's none.
pub data Steps { steps: List<Step> }
  where steps.size <= 200 and every i in 1..steps.size { steps[i - 1].from_m < steps[i].from_m },
    "must have up to 200 steps, from nearest to farthest"

pub data Step { from_m: Meters, loss_db: Loss }

// `fixed` credits a barrier with its `loss_db`. `path_difference` is Maekawa's formula, up to that.
pub type ScreeningFormula = fixed | path_difference(PathDifference)
pub ScreeningFormula is Json { tag = :member("type") }

pub type Hertz = Int where 20 <= it <= 20_000
pub data PathDifference { frequency_hz: Hertz }

pub data Barrier is Json { name: Name, wall: Wall, loss_db: Loss }

const speed_of_sound = 343.0  // in meters a second

// Losses are rounded down, so that rounding never helps a plan to pass. On the whole grid, they're
// from -300 to 981 dB. The prover can't see that through a logarithm, so the clamp tells it.
fn rounded_loss(db_per_tenfold: Loss, ratio: F64) -> Decibels {
  // A float holds 1990 hundredths exactly, but not 19.9.
  hundredths = F64(db_per_tenfold.units) * ratio.log10()
  Decibels.units(hundredths.floor().to_int_clamped(-1000_00, 1000_00))
}

fn DistanceFormula.loss(self, meters: F64) -> Decibels {
  match self {
    :logarithmic(formula) => {
      // Right beside a machine the formula goes below zero, but distance can't add to its power.
      if meters == 0.0 { return 0 }
      max(formula.db_at_1_m + rounded_loss(formula.db_per_tenfold, meters), 0)
    }
    :steps(formula) => formula.steps.last_where(step => F64(step.from_m) <= meters)?.loss_db else 0
  }
}

fn ScreeningFormula.loss(self, barrier: Barrier, machine: Point, neighbor: Point) -> Decibels {
  match self {
    :fixed => barrier.loss_db
    :path_difference(formula) => {
      detour = barrier.wall.detour(machine, neighbor)
      fresnel_number = 2.0 * detour * F64(formula.frequency_hz) / speed_of_sound
      min(rounded_loss(10, 3.0 + 20.0 * fresnel_number), barrier.loss_db)
    }
  }
}

// What happens to sound on its way. `barrier` is the index of the one that screens it. Only the
// echo from a facade adds anything.
pub data SoundPath { gain: Decibels, barrier: Size? } where gain <= 10

pub fn Formulas.open_air_gain(self, machine: Point, neighbor: Point) -> Decibels {
  @facade_db - @distance.loss(geometry.distance(machine, neighbor))
}

// Of several barriers in the way, only the best one counts.
pub fn Formulas.path(self, barriers: [Barrier], machine: Point, neighbor: Point) -> SoundPath {
  claim never panics
  claim match result.barrier {
    none => result.gain == @open_air_gain(machine, neighbor)
    some(at) => at < barriers.size
      and barriers[at].wall.crosses(machine, neighbor)
      and 0 < @open_air_gain(machine, neighbor) - result.gain <= barriers[at].loss_db
  }

  claim if result.barrier is some(at) {
    @open_air_gain(machine, neighbor) - result.gain
      == @screening.loss(barriers[at], machine, neighbor)
  }

  claim every barrier in barriers {
    if barrier.wall.crosses(machine, neighbor) {
      @open_air_gain(machine, neighbor) - result.gain >= @screening.loss(barrier, machine, neighbor)
    }
  }

  var best: Size? = none, best_loss: Decibels = 0
  for at, barrier in barriers {
    if barrier.loss_db <= best_loss or not barrier.wall.crosses(machine, neighbor) { continue }
    loss = @screening.loss(barrier, machine, neighbor)
    if loss > best_loss { (best, best_loss) = (at, loss) }
  }

  SoundPath { gain: @open_air_gain(machine, neighbor) - best_loss, barrier: best }
}

// The level of one machine at the end of this path. Anything fainter than the scale's lowest level
// counts as that level.
pub fn SoundPath.level(self, power: SoundPower) -> Level { max(power + @gain, sound.quietest) }
