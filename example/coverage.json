{
  "collectors": {
    "jhb-1": { "check": ["./probe"] },
    "jhb-2": { "check": ["./probe"] },
    "jhb-3": { "check": ["./probe"], "check_seconds": 120 }
  },
  "substations": {
    "Orlando": { "required": 1, "collectors": ["jhb-1", "jhb-2"] },
    "Kelvin": { "required": 2, "collectors": ["jhb-1", "jhb-2", "jhb-3"] }
  }
}
