{
  "past": [
    {
      "twigs": {"tips":[{"x":1500,"y":520},{"x":4750,"y":640},{"x":5480,"y":3400},{"x":3100,"y":4950},{"x":520,"y":3500}]},
      "strikes": [
        {"insect":"fly","point":{"x":3810,"y":1777},"sector":"upper_right","outcome":"caught"},
        {"insect":"gnat","point":{"x":2002,"y":2555},"sector":"left","outcome":"escaped"},
        {"insect":"gnat","point":{"x":2002,"y":2555},"sector":"left","outcome":"escaped"},
        {"insect":"beetle","point":{"x":3032,"y":3605},"sector":"bottom","outcome":"tore"},
        {"insect":"moth","point":{"x":734,"y":627},"sector":"upper_left","outcome":"missed"}
      ]
    },
    {
      "twigs": {"tips":[{"x":1500,"y":520},{"x":4750,"y":640},{"x":5480,"y":3400},{"x":3100,"y":4950},{"x":520,"y":3500}]},
      "strikes": [
        {"insect":"gnat","point":{"x":4052,"y":2555},"sector":"right","outcome":"escaped"},
        {"insect":"gnat","point":{"x":3668,"y":3191},"sector":"lower_right","outcome":"escaped"},
        {"insect":"gnat","point":{"x":2297,"y":3290},"sector":"lower_left","outcome":"caught"},
        {"insect":"gnat","point":{"x":2290,"y":1813},"sector":"upper_left","outcome":"escaped"},
        {"insect":"beetle","point":{"x":2962,"y":3352},"sector":"bottom","outcome":"tore"}
      ]
    },
    {
      "twigs": {"tips":[{"x":1300,"y":1300},{"x":200,"y":2600},{"x":300,"y":5100},{"x":3000,"y":4300},{"x":5700,"y":5150},{"x":5800,"y":2700},{"x":5750,"y":300},{"x":3000,"y":200},{"x":250,"y":250}]},
      "strikes": [
        {"insect":"gnat","point":{"x":2000,"y":2674},"sector":"left","outcome":"caught"},
        {"insect":"moth","point":{"x":2300,"y":2698},"sector":"left","outcome":"caught"},
        {"insect":"moth","point":{"x":3000,"y":1224},"sector":"top","outcome":"tore"},
        {"insect":"gnat","point":{"x":2700,"y":2674},"sector":"left","outcome":"escaped"},
        {"insect":"fly","point":{"x":2710,"y":2674},"sector":"left","outcome":"escaped"}
      ]
    },
    {
      "twigs": {"tips":[{"x":650,"y":4800},{"x":5300,"y":4900},{"x":5400,"y":450},{"x":700,"y":500}]},
      "strikes": [
        {"insect":"beetle","point":{"x":2126,"y":2659},"sector":"left","outcome":"tore"},
        {"insect":"beetle","point":{"x":1728,"y":2591},"sector":"left","outcome":"tore"},
        {"insect":"gnat","point":{"x":2428,"y":2711},"sector":"left","outcome":"caught"},
        {"insect":"moth","point":{"x":3792,"y":3302},"sector":"lower_right","outcome":"caught"},
        {"insect":"fly","point":{"x":2512,"y":3272},"sector":"lower_left","outcome":"caught"}
      ]
    },
    {
      "twigs": {"tips":[{"x":5600,"y":3459},{"x":5600,"y":300},{"x":400,"y":300}]},
      "strikes": [
        {"insect":"fly","point":{"x":3209,"y":1114},"sector":"left","outcome":"caught"},
        {"insect":"beetle","point":{"x":4217,"y":747},"sector":"upper_right","outcome":"tore"},
        {"insect":"fly","point":{"x":4217,"y":747},"sector":"upper_right","outcome":"missed"}
      ]
    },
    {
      "twigs": {"tips":[{"x":2115,"y":4223},{"x":4332,"y":4307},{"x":5285,"y":2321},{"x":4557,"y":1300},{"x":730,"y":636},{"x":302,"y":562}]},
      "strikes": []
    },
    {
      "twigs": {"tips":[{"x":1300,"y":1300},{"x":200,"y":2600},{"x":300,"y":5100},{"x":3000,"y":4300},{"x":5700,"y":5150},{"x":5800,"y":2700},{"x":5750,"y":300},{"x":3000,"y":200},{"x":250,"y":250}]},
      "strikes": [
        {"insect":"moth","point":{"x":1100,"y":2674},"sector":"left","outcome":"tore"},
        {"insect":"moth","point":{"x":1605,"y":2796},"sector":"left","outcome":"caught"},
        {"insect":"moth","point":{"x":2103,"y":2596},"sector":"left","outcome":"caught"},
        {"insect":"fly","point":{"x":3000,"y":1774},"sector":"top","outcome":"caught"},
        {"insect":"beetle","point":{"x":3985,"y":2848},"sector":"right","outcome":"tore"}
      ]
    },
    {
      "twigs": {"tips":[{"x":650,"y":4800},{"x":5300,"y":4900},{"x":5400,"y":450},{"x":700,"y":500}]},
      "strikes": [
        {"insect":"fly","point":{"x":3026,"y":3559},"sector":"bottom","outcome":"caught"},
        {"insect":"gnat","point":{"x":3733,"y":1952},"sector":"upper_right","outcome":"escaped"}
      ]
    },
    {
      "twigs": {"tips":[{"x":1500,"y":520},{"x":4750,"y":640},{"x":5480,"y":3400},{"x":3100,"y":4950},{"x":520,"y":3500}]},
      "strikes": [
        {"insect":"gnat","point":{"x":4032,"y":2555},"sector":"right","outcome":"escaped"},
        {"insect":"gnat","point":{"x":4032,"y":2555},"sector":"right","outcome":"escaped"},
        {"insect":"gnat","point":{"x":4042,"y":2555},"sector":"right","outcome":"escaped"},
        {"insect":"gnat","point":{"x":4052,"y":2555},"sector":"right","outcome":"escaped"},
        {"insect":"gnat","point":{"x":4072,"y":2555},"sector":"right","outcome":"escaped"}
      ]
    },
    {
      "twigs": {"tips":[{"x":1500,"y":520},{"x":4750,"y":640},{"x":5480,"y":3400},{"x":3100,"y":4950},{"x":520,"y":3500}]},
      "strikes": [
        {"insect":"beetle","point":{"x":4032,"y":2555},"sector":"right","outcome":"caught"},
        {"insect":"beetle","point":{"x":2608,"y":2979},"sector":"lower_left","outcome":"tore"},
        {"insect":"beetle","point":{"x":2372,"y":3497},"sector":"lower_left","outcome":"tore"},
        {"insect":"beetle","point":{"x":1796,"y":3212},"sector":"lower_left","outcome":"tore"}
      ]
    }
  ],
  "tonight": {
    "twigs": {"tips":[{"x":650,"y":4800},{"x":5300,"y":4900},{"x":5400,"y":450},{"x":700,"y":500}]},
    "strikes": [
      {"insect":"beetle","point":{"x":3026,"y":1759},"sector":"top","outcome":"tore"}
    ]
  },
  "phase": "dawn"
}
