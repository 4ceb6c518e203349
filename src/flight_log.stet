// What happened on a flight, and where its time went.
import json { Json }
import ./figures { Hundredths, Tenths }
import ./wing { Part }

pub type Seconds = Tenths

pub data Flight { legs: List<FlownLeg>, ending: Ending }

// Every ending but `finished` came on the leg after the last that was flown.
pub type Ending =
  | finished
  | out_of_height
  | no_climb
  | stalled(Fault)
  | overloaded(Fault)
  | stalled_and_overloaded(stall: Fault, overload: Fault)
  | stalled_and_no_climb(Fault)  // It couldn't have climbed in that thermal even without the stall.

pub spec fn Ending.stalled_part(self) -> Part? {
  match self {
    :stalled(fault) | :stalled_and_overloaded(fault, _) | :stalled_and_no_climb(fault) => fault.part
    :finished | :out_of_height | :no_climb | :overloaded(_) => none
  }
}

pub spec fn Ending.overloaded_part(self) -> Part? {
  if self is :overloaded(fault) | :stalled_and_overloaded(_, fault) { fault.part } else { none }
}

// More was asked of the wing than it could give: lift in a stall, or g in an overload.
pub data Fault { phase: Phase, asked: Hundredths, limit: Hundredths, part: Part }
pub type Phase = gliding | circling

pub data FlownLeg {
  glide: Glide,
  climb: Climb,
  stall: Stall?,  // One that the pilot recovered from.
  causes: Causes,
}

pub data Glide is Json {
  speed_m_s: Tenths,
  height_lost_m: Tenths,
  gust_load_g: Hundredths,
  breaking_load_g: Hundredths,
}

pub data Climb is Json { bank_deg: Int, speed_m_s: Tenths, radius_m: Tenths, rate_m_s: Hundredths }
pub data Stall { fault: Fault, height_lost_m: Tenths }

// Drag and sinking air cost height, and are charged the time that it would take to regain it in the
// thermal's core.
pub data Causes is Json {
  cruising: Seconds = 0,  // The glide, had there been no wind.
  wind: Seconds = 0,      // A tailwind gives time back.
  induced_drag: Seconds = 0,
  profile_drag: Seconds = 0,
  fuselage_drag: Seconds = 0,
  sinking_air: Seconds = 0,
  circling: Seconds = 0,  // Climbing more slowly than the core rises.
  stalls: Seconds = 0,    // The height that's dropped, and the wider circles afterward.
}

pub fn Causes.total(self) -> Seconds {
  @cruising
    + @wind
    + @induced_drag
    + @profile_drag
    + @fuselage_drag
    + @sinking_air
    + @circling
    + @stalls
}

// The claims' own total, in tenths of a second.
pub spec fn exact_total(causes: Causes) -> Int {
  Causes {
    cruising,
    wind,
    induced_drag,
    profile_drag,
    fuselage_drag,
    sinking_air,
    circling,
    stalls,
  } = causes

  cruising.units
    + wind.units
    + induced_drag.units
    + profile_drag.units
    + fuselage_drag.units
    + sinking_air.units
    + circling.units
    + stalls.units
}

pub fn Flight.time(self) -> Seconds { @causes().total() }

pub fn Flight.causes(self) -> Causes {
  claim exact_total(result) == @legs.sum(leg => exact_total(leg.causes))

  add_up(@legs)
}

// For each cause, the other flight's time less this one's, over the legs that both completed.
pub fn Flight.gained_on(self, other: Flight) -> Causes {
  spec shared_legs = min(@legs.size, other.legs.size)
  claim exact_total(result)
    == other.legs[..shared_legs].sum(leg => exact_total(leg.causes))
      - @legs[..shared_legs].sum(leg => exact_total(leg.causes))

  both = min(@legs.size, other.legs.size)
  (theirs, ours) = (add_up(other.legs[..both]), add_up(@legs[..both]))
  Causes {
    cruising: theirs.cruising - ours.cruising,
    wind: theirs.wind - ours.wind,
    induced_drag: theirs.induced_drag - ours.induced_drag,
    profile_drag: theirs.profile_drag - ours.profile_drag,
    fuselage_drag: theirs.fuselage_drag - ours.fuselage_drag,
    sinking_air: theirs.sinking_air - ours.sinking_air,
    circling: theirs.circling - ours.circling,
    stalls: theirs.stalls - ours.stalls,
  }
}

fn add_up(legs: [FlownLeg]) -> Causes {
  claim exact_total(result) == legs.sum(leg => exact_total(leg.causes))

  var all = Causes {}
  for leg in legs {
    all.cruising += leg.causes.cruising
    all.wind += leg.causes.wind
    all.induced_drag += leg.causes.induced_drag
    all.profile_drag += leg.causes.profile_drag
    all.fuselage_drag += leg.causes.fuselage_drag
    all.sinking_air += leg.causes.sinking_air
    all.circling += leg.causes.circling
    all.stalls += leg.causes.stalls
  }

  all
}
