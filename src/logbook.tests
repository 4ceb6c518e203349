import ./materials { Materials, handbook }
import ./pilot
import ./samples { fair, hook, paddle, plain, pointed, taper, tight, tiny, trainer, waist, wasp }
import ./weather { Leg }

test "a clean flight has no faults, and names its biggest loss" {
  page = write_up(pilot.fly(trainer(), handbook, [fair, fair]))
  expect page.is_finished and page.faults.is_empty() and page.legs.map(line => line.leg) == [1, 2]
  expect page.summary == "Finished in 1175.8 s. The wing lost most to circling: 271.6 s."
}

test "each stall is written up with its part of the span" {
  page = write_up(pilot.fly(hook(), handbook, [fair, fair]))
  expect page.faults.map(line => line.leg) == [1, 2]
  expect page.faults[0].note
    == "While circling, the wing stalled 6.99 m from the root, between stations 2 and 3. "
      + "It needed a lift of 1.27, and had 1.23. That cost 89.9 m of height, and 62.0 s in all."
}

test "a stall at a waist is written up like any other" {
  page = write_up(pilot.fly(waist(), handbook, [plain(4, 3, 200)]))
  expect page.is_finished
  expect page.faults.map(line => (line.kind, line.phase)) == [(:stall, :circling)]
  expect page.faults[0].part.worst_at_m == 1.16
  expect page.faults[0].note.contains("That cost 35.5 m of height")
}

test "a near miss says that the wing had less than it needed" {
  page = write_up(pilot.fly(pointed(), handbook, [Leg { ..fair, gust_m_s: 9.6 }]))
  expect page.faults[0].asked > page.faults[0].limit
}

test "an overload is written up with its part of the span" {
  page = write_up(pilot.fly(wasp(), handbook, [fair]))
  expect not page.is_finished and page.faults.size == 1
  expect page.summary == "Overloaded 3.00 m from the root, and landed on leg 1."
  expect page.faults[0].note
    == "While gliding, the wing was overloaded 3.00 m from the root, between stations 3 and 4. "
      + "It met 2.44 g, and could take 0.69. The pilot had to land."
}

test "a leg on which the wing stalls and is overloaded names both" {
  page = write_up(pilot.fly(paddle(), handbook, [tight]))
  expect page.summary == "Stalled 0.00 m and overloaded 0.00 m from the root, and landed on leg 1."
  expect page.faults.map(line => line.leg) == [1, 1]
  expect page.faults[0].note
    == "While circling, the wing stalled 0.00 m from the root, between stations 1 and 2. "
      + "It needed a lift of 1.23, and had 1.12. It was overloaded too."
  expect page.faults[1].note
    == "While circling, the wing was overloaded 0.00 m from the root, between stations 1 and 2. "
      + "It met 1.62 g, and could take 1.59. The pilot had to land."
}

test "a glide that's both too slow and too rough for the wing names both faults" {
  page = write_up(pilot.fly(tiny(), handbook, [fair]))
  expect page.faults.map(line => (line.leg, line.kind, line.phase))
    == [(1, :stall, :gliding), (1, :overload, :gliding)]
}

fn taper_through(leg: Leg) -> Page {
  batch = Materials {
    max_lift_percent: 95,
    skin_drag_percent: 91,
    spar_strength_percent: 100,
    narrow_loss_percent: 24,
  }

  write_up(pilot.fly(taper(), batch, [leg]))
}

test "a stall isn't blamed for a thermal that the wing couldn't have climbed in anyway" {
  page = taper_through(plain(6.1, 1.8, 114))
  expect page.summary
    == "Stalled 4.82 m from the root on leg 1, but couldn't have climbed in its thermal anyway."
  expect page.faults.map(line => (line.kind, line.phase)) == [(:stall, :circling)]
  expect page.faults[0].asked == 1.27 and page.faults[0].limit == 1.26
  expect page.faults[0].note
    == "While circling, the wing stalled 4.82 m from the root, between stations 1 and 2. "
      + "It needed a lift of 1.27, and had 1.26. It couldn't have climbed here even without the stall."
}

test "with no stall, that thermal is just too weak" {
  page = taper_through(plain(4, 1.8, 114))
  expect page.summary == "Couldn't climb in the thermal of leg 1." and page.faults.is_empty()
}

test "a stall is blamed if the usual circle would have climbed" {
  page = taper_through(plain(12, 2, 115))
  expect page.summary == "Stalled 4.82 m from the root, and came down on leg 1."
  expect page.faults[0].note.ends_with("It couldn't stay up.")
}
