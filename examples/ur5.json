{
  "joints": [
    { "length": 0, "offset": 0.089159, "twist": 90, "min": -180, "max": 180 },
    { "length": -0.425, "min": -180, "max": 180 },
    { "length": -0.39225, "min": -180, "max": 180 },
    { "length": 0, "offset": 0.10915, "twist": 90, "min": -180, "max": 180 },
    { "length": 0, "offset": 0.09465, "twist": -90, "min": -180, "max": 180 },
    { "length": 0, "offset": 0.0823, "min": -180, "max": 180 }
  ]
}
