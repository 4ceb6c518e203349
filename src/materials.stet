// What a wing is built of. Each week has its own batch, which differs from the handbook's figures
// in ways that only a tunnel test or the flight shows.
import json { Json }
import ./chance { Dice }

pub data Materials is Json {
  max_lift_percent: Percent,
  skin_drag_percent: Percent,
  spar_strength_percent: Percent,

  // How much of its maximum lift a part loses for being narrow. This is what a part of almost no
  // width would lose, and one that's 1 m wide loses nothing.
  narrow_loss_percent: Loss,
}

pub type Percent = Int where 80 <= it <= 120
pub type Loss = Int where 0 <= it <= 30

pub const handbook = Materials {
  max_lift_percent: 100,
  skin_drag_percent: 100,
  spar_strength_percent: 100,
  narrow_loss_percent: 15,
}

pub fn draw(edit dice: any Dice) -> Materials {
  Materials {
    max_lift_percent: 94 + dice.below(13),
    skin_drag_percent: 85 + dice.below(31),
    spar_strength_percent: 80 + dice.below(41),
    narrow_loss_percent: 5 + dice.below(21),
  }
}

// The figures of a batch that a team has learned from its tests.
pub data Known is Json {
  max_lift_percent: Percent? = none,
  skin_drag_percent: Percent? = none,
  spar_strength_percent: Percent? = none,
  narrow_loss_percent: Loss? = none,
}

pub fn Materials.corrected_by(self, known: Known) -> Materials {
  Materials {
    max_lift_percent: known.max_lift_percent else @max_lift_percent,
    skin_drag_percent: known.skin_drag_percent else @skin_drag_percent,
    spar_strength_percent: known.spar_strength_percent else @spar_strength_percent,
    narrow_loss_percent: known.narrow_loss_percent else @narrow_loss_percent,
  }
}

// The lift coefficient at which a part of this width stalls.
pub fn Materials.max_lift(self, width: F64) -> F64 {
  narrowness = max(1.0 - width, 0.0)
  1.5 * ratio(@max_lift_percent) * (1.0 - ratio(@narrow_loss_percent) * narrowness)
}

// An airfoil's drag coefficient. It's higher for a narrow or a slow part, whose Reynolds number is
// lower. Past 2 million, earlier turbulence cancels the gain.
pub fn Materials.section_drag(self, width: F64, speed: F64, lift: F64) -> F64 {
  reynolds = min(speed * width / air_viscosity, 2e6)
  usual = 0.006 + 0.005 * (lift - 0.45).powi(2)
  usual * ratio(@skin_drag_percent) * (1.5e6 / reynolds).sqrt().sqrt()
}

const air_viscosity = 1.46e-5  // m²/s

// The bending moment, in N·m, at which a part of this width gives way. The spar's depth, breadth
// and thickness all grow with the width.
pub fn Materials.spar_strength(self, width: F64) -> F64 {
  12000.0 * ratio(@spar_strength_percent) * width.powi(3)
}

// In kg for each meter of span. A longer wing needs far more stiffening, or it would flutter. Every
// batch weighs the same.
pub fn mass_per_meter(width: F64, span: F64) -> F64 {
  (skin, spar, stiffening) = (2.0 * width, 7.0 * width * width, width * (span / 10.0).powi(4))
  skin + spar + stiffening
}

fn ratio(percent: Int) -> F64 { F64(percent) / 100.0 }
