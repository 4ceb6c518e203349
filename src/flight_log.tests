import ./materials { handbook }
import ./pilot
import ./samples { fair, hook, trainer }
import ./weather { Leg }

test "a gain is for each cause, over just the legs that both completed" {
  breezy = Leg { ..fair, headwind_m_s: 5 }
  (short, long) =
    (pilot.fly(hook(), handbook, [breezy]), pilot.fly(trainer(), handbook, [breezy, fair]))
  (slow, fast) = (short.legs[0].causes, long.legs[0].causes)
  expect long.gained_on(short) == Causes {
    cruising: slow.cruising - fast.cruising,
    wind: slow.wind - fast.wind,
    induced_drag: slow.induced_drag - fast.induced_drag,
    profile_drag: slow.profile_drag - fast.profile_drag,
    fuselage_drag: slow.fuselage_drag - fast.fuselage_drag,
    sinking_air: slow.sinking_air - fast.sinking_air,
    circling: slow.circling - fast.circling,
    stalls: slow.stalls,
  }

  expect slow.stalls > 0 and short.gained_on(long).total() == fast.total() - slow.total()
}
