import ./samples { moment, parkes, parkes_mount, south_pole, vela }
import ./sky { Position, Track }

// Vela is near its highest.
fn midnight() -> Moment { moment("2027-01-07T15:00:00Z") }

fn scan_of(source: Position, after: Duration) -> Scan {
  start = midnight() + after
  Scan.of(Track.new(parkes, source, start), start, start + 5m) else panic("it's up")
}

fn dish_recording_vela() -> Dish {
  var dish = Dish.new(parkes_mount, midnight() - 1h)
  expect dish.begin_recording(scan_of(vela, 0s))
  dish
}

test "a new dish needs time for the longest turn" {
  var dish = Dish.new(parkes_mount, midnight())
  expect not dish.begin_recording(scan_of(vela, 459s))
  expect dish.begin_recording(scan_of(vela, 460s))
}

test "a recorder that overruns keeps the dish, and turning time counts from its real end" {
  var dish = dish_recording_vela()
  expect not dish.begin_recording(scan_of(vela, 20m))
  dish.end_recording(midnight() + 20m)
  expect not dish.begin_recording(scan_of(vela, 20m + 10s))
  expect not dish.begin_recording(scan_of(south_pole, 23m))
  expect dish.begin_recording(scan_of(south_pole, 24m))
}

test "a turn that begins late ends late" {
  var dish = dish_recording_vela()
  dish.end_recording(midnight() + 5m)
  needed = parkes_mount.turn_time(dish.stance.pointing, scan_of(south_pole, 9m).first)
  dish.idle_until(midnight() + 5m + 10s)
  expect not dish.begin_recording(scan_of(south_pole, 5m + 9s + needed))
  expect dish.begin_recording(scan_of(south_pole, 5m + 10s + needed))
}

test "a dish that stood idle, or whose recorder was seen to end long after its scan, could be anywhere" {
  var dish = dish_recording_vela()
  dish.end_recording(midnight() + each(5m, 7m))
  dish.idle_until(midnight() + 7m)
  expect not dish.begin_recording(scan_of(south_pole, 7m + 459s))
  expect dish.begin_recording(scan_of(south_pole, 7m + 460s))
}

test "a dish that was left alone needs the longest turn again" {
  var dish = dish_recording_vela()
  dish.end_recording(midnight() + 5m)
  dish.forget_pointing()
  expect not dish.begin_recording(scan_of(vela, 12m))
  expect dish.begin_recording(scan_of(vela, 13m))
}
