{
  "place": { "latitude": -32.9984, "longitude": 148.2635, "elevation_limit": 30.25 },
  "azimuth_degrees_per_minute": 5400,
  "elevation_degrees_per_minute": 2700,
  "settle_seconds": 1,
  "turn_command": ["sh", "-c", "echo turning to $STARTIME_AZIMUTH $STARTIME_ELEVATION"],
  "references": [{ "name": "A", "ra": "00:00:00", "dec": "-89:00:00" }],
  "reference_command": ["sh", "-c", "echo scanning $STARTIME_NAME; sleep $STARTIME_SECONDS"],
  "reference_seconds": 2,
  "allowed_gap_seconds": 20,
  "overrun_seconds": 1,
  "stop_seconds": 1,
  "retry_seconds": 2
}
