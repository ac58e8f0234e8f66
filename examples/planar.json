{
  "joints": [
    { "length": 0.4, "min": -90, "max": 90 },
    { "length": 0.3, "min": -150, "max": 150 }
  ]
}
