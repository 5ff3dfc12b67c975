{
  "blocks": [
    {
      "frame": {"x": 72, "y": 100},
      "characters": [
        {"text": "P", "box": [0, 0, 6, 10]},
        {"text": "a", "box": [6, 0, 12, 10]},
        {"text": "y", "box": [12, 0, 18, 10]},
        {"text": " ", "box": [18, 0, 24, 10]},
        {"text": "A", "box": [24, 0, 30, 10]},
        {"text": "n", "box": [30, 0, 36, 10]},
        {"text": "n", "box": [36, 0, 42, 10]},
        {"text": " ", "box": [42, 0, 48, 10]},
        {"text": "L", "box": [48, 0, 54, 10]},
        {"text": "e", "box": [54, 0, 60, 10]},
        {"text": "e", "box": [60, 0, 66, 10]},
        {"text": ",", "box": [66, 0, 72, 10]},
        {"text": " ", "box": [72, 0, 78, 10]},
        {"text": "t", "box": [78, 0, 84, 10]},
        {"text": "o", "box": [84, 0, 90, 10]},
        {"text": "d", "box": [90, 0, 96, 10]},
        {"text": "a", "box": [96, 0, 102, 10]},
        {"text": "y", "box": [102, 0, 108, 10]}
      ]
    },
    {
      "frame": {"x": 72, "y": 140, "angle": -3},
      "characters": [
        {"text": "N", "box": [0, 0, 6, 10]},
        {"text": "o", "box": [6, 0, 12, 10]},
        {"text": ".", "box": [12, 0, 18, 10]},
        {"text": " ", "box": [18, 0, 24, 10]},
        {"text": "4", "box": [24, 0, 30, 10]},
        {"text": "0", "box": [30, 0, 36, 10]},
        {"text": "1", "box": [36, 0, 42, 10]},
        {"text": "2", "box": [42, 0, 48, 10]},
        {"text": "7", "box": [48, 0, 54, 10]}
      ]
    },
    {
      "frame": {"x": 300, "y": 100, "angle": 90},
      "characters": [
        {"text": "P", "box": [0, 0, 6, 10]},
        {"text": "I", "box": [6, 0, 12, 10]},
        {"text": "N", "box": [12, 0, 18, 10]},
        {"text": " ", "box": [18, 0, 24, 10]},
        {"text": "7", "box": [24, 0, 30, 10]},
        {"text": "7", "box": [30, 0, 36, 10]},
        {"text": "3", "box": [36, 0, 42, 10]},
        {"text": "1", "box": [42, 0, 48, 10]}
      ]
    }
  ],
  "blackouts": [
    {"box": [94, 99, 122.5, 111]},
    {"box": [123, 98, 141, 112]},
    {"box": [95, 138, 128, 150]},
    {"box": [289, 123, 301, 149], "opacity": 0.85}
  ],
  "withhold": [
    {"text": "Ann Lee"},
    {"text": "40127"},
    {"span": {"block": 3, "first": 5, "last": 8}}
  ]
}
