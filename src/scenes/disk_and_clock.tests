// A disk that fails or hangs, and a clock that jumps.
import server/scenarios {
  becomes_true, move_clock, set_disk_fault, start_command, wait, write_file,
}
import ../main {
  at_vela_site, lasting, programs_started, scan_start, status_of, submit, vela, wait_until,
}

with scenarios

test "a request that can't be saved is refused" {
  at_vela_site(_ => {
    set_disk_fault(:full)
    expect submit().stderr.contains("couldn't be saved")
    set_disk_fault(:ok)
    expect status_of(1) == "" and submit().stdout == "1\n"
  })
}

test "a daemon that can't save what it has done stops before it records any more" {
  at_vela_site(process => {
    _ = submit()
    wait(14s)
    set_disk_fault(:full)
    expect process.wait_for_exit(10s) == 1 and programs_started() == "turn scan"
    set_disk_fault(:ok)
  })
}

test "a turn that a stuck disk holds up still gets all of its time" {
  at_vela_site(_ => {
    write_file("kept/dish.lock", "")
    set_disk_fault(:stalled("kept/dish.lock"))
    _ = submit()
    wait(8s)
    set_disk_fault(:ok)
    turn_began = Clock.now()

    // The longest turn takes 10 s, and 2 s to settle.
    expect scan_start(1) - turn_began >= 12s
  })
}

test "a recorder that a stuck disk holds up isn't started once its scan is over" {
  at_vela_site(_ => {
    _ = submit()
    wait_until(scan_start(2) - 500ms)  // The dish has turned, and is settling on the target.
    set_disk_fault(:stalled("kept/dish.lock"))
    wait(30s)
    set_disk_fault(:ok)
    wait(5s)
    expect programs_started() == "turn scan turn turn"  // The last is for the next attempt.
    wait(2m)
    expect status_of(1)
      == "1 Vela calibrated 2 the target's recording couldn't start: its time had run out"
  })
}

test "a disk that holds up a recorder's start doesn't make it look short" {
  at_vela_site(_ => {
    Exec.register("brief", lasting(950ms))
    _ = submit(vela, 1s, program: "brief")
    start = scan_start(2)
    wait_until(start - 500ms)
    set_disk_fault(:stalled("kept/dish.lock"))
    wait_until(start + 500ms)
    set_disk_fault(:ok)
    wait(1m)
    expect status_of(1) == "1 Vela calibrated 1"
  })
}

test "a gap counts from a recorder's real end, even if the daemon is stuck on a disk just then" {
  at_vela_site(_ => {
    // If it's stuck sooner, it doesn't know that the recorder ran for long enough.
    (stuck_after, setback) = each(
      (18.5s, "the second reference scan couldn't start in time"),
      (10s, "the target's recording ended early"),
    )
    _ = submit()
    wait_until(scan_start(3) + stuck_after)
    set_disk_fault(:stalled("kept/observations"))
    _ = start_command("submit {vela} --duration 20s -- record --seconds 20")
    wait(50s)
    set_disk_fault(:ok)
    wait(2s)

    // The attempt is over, and the dish is already turning for the next.
    expect status_of(1) == "1 Vela running 1 {setback}"
  })
}

test "a jump of the clock spoils the attempt that it falls in" {
  at_vela_site(_ => {
    _ = submit()
    wait(each(18s, 30s, 42s))
    move_clock(each(-1h, -300ms, 300ms, 1s, 1h))
    wait(80s)
    expect status_of(1) == "1 Vela calibrated 2 the clock jumped"
  })
}

test "a recording stops if the clock jumps to when its target has set" {
  at_vela_site(_ => {
    _ = submit()
    wait(25s)
    move_clock(12h)
    expect becomes_true(2s, () => Exec.signals.has(:term))
    wait(2m)
    expect status_of(1).starts_with("1 Vela waiting 1")
      and programs_started() == "turn scan turn record"
  })
}

test "a waiting observation starts if the clock jumps to when its target is up" {
  at_vela_site(_ => {
    _ = submit("--name late --ra 12:00:00 --dec -45:00:00")
    wait(1m)
    move_clock(3h)
    wait(70s)
    expect status_of(1) == "1 late calibrated 1"
  })
}
