{
  "joints": [
    { "length": 0, "offset": 0.67, "twist": 90, "min": -160, "max": 160 },
    { "length": 0.43, "min": -45, "max": 110 },
    { "length": 0.35, "min": -135, "max": 135 }
  ]
}
