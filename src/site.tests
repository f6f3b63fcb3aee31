import ./samples { parkes, parkes_json, parkes_mount, parkes_site }

test "the sample site file is read" {
  expect parkes_site().place == parkes and parkes_site().mount() == parkes_mount
  expect parkes_site().scan_length(120) == 135s
}

test "a site file with a mistake is refused" {
  (right, wrong) = each(
    ("-32.9984", "-92"),
    ("30.25", "90"),
    (": 24", ": 0"),
    (`"settle_seconds": 10`, `"settle_seconds": 0`),
    ("19:39:25.026", "294.85"),
    ("Hydra A", `Hydra\nA`),
    (": 600", ": 25"),
    ("turn_command", "turn_comand"),
  )
  expect json.decode_strict<Site>(parkes_json.replace(right, wrong)) fails json.Error { .. }
}

test "a command needs a program that can be found from any folder" {
  expect is_command_line(["record", "./out", ""]) and is_command_line(["/opt/record"])
  expect not is_command_line([]) and not is_command_line([""])
  expect not is_command_line(["./record"]) and not is_command_line(["record", "a\u{0}b"])
}
