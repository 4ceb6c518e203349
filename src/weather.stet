// A week's course of rising air, and the outline of it that's announced.
import json { Json }
import server/store
import ./chance { Dice }
import ./figures { Tenths }

pub const leg_count = 8

// A straight glide, and then a climb in a thermal.
pub data Leg is Json {
  distance_km: LegLength,
  headwind_m_s: Headwind,  // A tailwind is below 0.
  sinking_air_m_s: SinkingAir,
  gust_m_s: Gust,
  thermal_m_s: Updraft,      // at its core
  thermal_radius_m: Radius,  // where it has fallen to 37% of that
}

pub type LegLength = Tenths where 8 <= it <= 15
pub type Headwind = Tenths where -9 <= it <= 9
pub type SinkingAir = Tenths where 0 <= it <= 0.5
pub type Gust = Tenths where 4 <= it <= 12
pub type Updraft = Tenths where 1.8 <= it <= 5.5
pub type Radius = Tenths where 100 <= it <= 260

// A word for one side of the weather, and the range that every leg will be in.
pub data Outlook is Json { called: Text, from: Tenths, to: Tenths } where from <= to

pub data Outline is Json {
  thermal_m_s: Outlook,
  thermal_radius_m: Outlook,
  headwind_m_s: Outlook,
  gust_m_s: Outlook,
}

pub type Weather { pub readonly outline: Outline, pub readonly legs: List<Leg> }
  claim @legs.size == leg_count

  // The announcement is true of every leg.
  claim every leg in @legs { @outline.covers(leg) }

pub Weather is store.Row

pub fn Outline.covers(self, leg: Leg) -> Bool {
  @thermal_m_s.from <= leg.thermal_m_s <= @thermal_m_s.to
    and @thermal_radius_m.from <= leg.thermal_radius_m <= @thermal_radius_m.to
    and @headwind_m_s.from <= leg.headwind_m_s <= @headwind_m_s.to
    and @gust_m_s.from <= leg.gust_m_s <= @gust_m_s.to
}

// Nothing is derived from the date or from a seed, so no week says anything about another.
pub fn draw() -> Weather {
  outline = Outline {
    thermal_m_s: one_of([("weak", 1.8, 2.6), ("moderate", 2.6, 3.8), ("strong", 3.8, 5.5)]),
    thermal_radius_m: one_of([("narrow", 100, 150), ("wide", 150, 260)]),
    headwind_m_s: one_of([("calm", -2, 2), ("breezy", -5, 5), ("windy", -9, 9)]),
    gust_m_s: one_of([("smooth", 4, 7), ("bumpy", 6, 9.5), ("rough", 8, 12)]),
  }

  var dice = chance.Fresh {}
  Weather { outline, legs: outline.draw_course(edit dice) }
}

pub fn Outline.draw_course(self, edit dice: any Dice) -> List<Leg> {
  claim result.size == leg_count
  claim every leg in result { @covers(leg) }

  var legs = List<Leg>()
  for _ in 0..leg_count {
    legs.push(Leg {
      distance_km: between(8, 15, edit dice),
      headwind_m_s: @headwind_m_s.draw(edit dice),
      sinking_air_m_s: between(0, 0.5, edit dice),
      gust_m_s: @gust_m_s.draw(edit dice),
      thermal_m_s: @thermal_m_s.draw(edit dice),
      thermal_radius_m: @thermal_radius_m.draw(edit dice),
    })
  }

  legs
}

fn one_of(choices: [(Str, Tenths, Tenths)]) -> Outlook {
  (called, from, to) = choices[Random.below(choices.size)]
  Outlook { called, from, to }
}

fn Outlook.draw(self, edit dice: any Dice) -> Tenths { between(@from, @to, edit dice) }

fn between(from: Tenths, to: Tenths, edit dice: any Dice) -> Tenths {
  require from <= to
  claim from <= result <= to

  from + Tenths.units(dice.below((to - from).units + 1))
}
