{
  "jhb-3": [{ "from": "2027-06-01T18:00:00+02:00", "until": "2027-06-01T20:30:00+02:00" }]
}
