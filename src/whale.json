{
  "box": {
    "red 2x2": 6,
    "red 2x4": 10,
    "yellow 1x2": 8,
    "yellow 2x4": 8,
    "blue 1x1": 12,
    "blue 1x2": 24,
    "blue 1x3": 10,
    "blue 1x4": 12,
    "blue 1x6": 4,
    "blue 2x2": 12,
    "blue 2x3": 8,
    "blue 2x4": 14,
    "blue 2x6": 2,
    "black 1x1": 4,
    "white 1x1": 6,
    "white 1x2": 12,
    "white 1x4": 6,
    "white 2x2": 6,
    "white 2x3": 4,
    "white 2x4": 8
  },
  "layers": [
    [
      "",
      "",
      "",
      "",
      "",
      ".....WWWWWWW",
      "....WWWWWWWWWW",
      "...WWWWWWWWWWW",
      "...WWWWWWWWWWW",
      "....WWWWWWWWWW",
      ".....WWWWWWW"
    ],
    [
      "",
      ".........BB",
      ".........BB",
      "",
      "......WWWWW",
      "....WW*****WWW",
      "...W**********W",
      "..W***********WW",
      "..W***********WW",
      "...W**********W",
      "....WW*****WWW",
      "......WWWWW",
      "",
      ".........BB",
      ".........BB"
    ],
    [
      "",
      "",
      "........BB",
      "........BB",
      ".....BBB**BB",
      "...BB*******BBB",
      "..B************B",
      "..B*************BB",
      "..B*************BB",
      "..B************B",
      "...BB*******BBB",
      ".....BBB**BB",
      "........BB",
      "........BB"
    ],
    [
      "",
      "",
      "",
      "",
      ".....BBBBBBB",
      "...BK*******BBB",
      "..B************B",
      "..B*************BBBB",
      "..B*************BBBB",
      "..B************B",
      "...BK*******BBB",
      ".....BBBBBBB"
    ],
    [
      "",
      "",
      "",
      "",
      "......BBBBB",
      "....BB*****BBB",
      "...B**********B",
      "..B************BBBBBB",
      "..B************BBBBBB",
      "...B**********B",
      "....BB*****BBB",
      "......BBBBB"
    ],
    [
      "",
      "",
      "",
      "",
      "",
      ".....BBBBBBB",
      "....BB*****BBB",
      "...BB*******BBB...BBB",
      "...BB*******BBB...BBB",
      "....BB*****BBB",
      ".....BBBBBBB"
    ],
    [
      "",
      "",
      "",
      "",
      "",
      "",
      "......BBBBB",
      ".....B*BBBBB.......BBB",
      ".....B*BBBBB.......BBB",
      "......BBBBB"
    ],
    [
      "",
      "",
      "",
      "",
      "",
      "....................BB",
      "....................BB",
      "......W.............BB",
      "......W.............BB",
      "....................BB",
      "....................BB"
    ],
    [
      "",
      "",
      "",
      ".....................BB",
      ".....................BB",
      ".....................BB",
      ".....................BB",
      "......W",
      "......W",
      ".....................BB",
      ".....................BB",
      ".....................BB",
      ".....................BB"
    ],
    [
      "",
      "",
      "",
      "",
      "",
      "",
      "",
      ".....WWW",
      ".....WWW"
    ],
    [
      "",
      "",
      "",
      "",
      "",
      "",
      "",
      "....WW.WW",
      "....WW.WW"
    ]
  ]
}
