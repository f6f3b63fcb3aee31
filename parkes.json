{
  "place": { "latitude": -32.9984, "longitude": 148.2635, "elevation_limit": 30.25 },
  "azimuth_degrees_per_minute": 24,
  "elevation_degrees_per_minute": 12,
  "settle_seconds": 10,
  "turn_command": ["sh", "-c", "echo turning to $STARTIME_AZIMUTH $STARTIME_ELEVATION"],
  "references": [
    { "name": "1934-638", "ra": "19:39:25.026", "dec": "-63:42:45.63" },
    { "name": "0407-658", "ra": "04:08:20.380", "dec": "-65:45:09.08" },
    { "name": "Hydra A", "ra": "09:18:05.7", "dec": "-12:05:44" },
    { "name": "3C 273", "ra": "12:29:06.7", "dec": "+02:03:09" }
  ],
  "reference_command": ["sh", "-c", "echo scanning $STARTIME_NAME; sleep $STARTIME_SECONDS"],
  "reference_seconds": 120,
  "allowed_gap_seconds": 600
}
