fn problem(source: Str) -> Text {
  _ = read(source) catch e { return e.message }
  "none"
}

fn blackout_problem(blackout: Str) -> Text {
  problem(`{"blocks":[],"withhold":[],"blackouts":[` + blackout + "]}")
}

test "a page with every part of the format is read" {
  page = read(`
    {
      "blocks": [{"frame": {"x": 72, "angle": -1.5}, "characters": [{"text": "A", "box": [0, 1, 6.25, 9]}]}],
      "blackouts": [{"box": [1, 2, 3, 4]}, {"frame": {"y": 5}, "box": [1, 2, 3, 4], "opacity": 0.5}],
      "withhold": [{"text": "A"}, {"span": {"block": 1, "first": 1, "last": 1}}]
    }
    `)
  letter = Character { text: "A", box: Rect { left: 0, top: 1, right: 6.25, bottom: 9 } }
  box = Rect { left: 1, top: 2, right: 3, bottom: 4 }
  expect page == Page {
    blocks: [Block { frame: Frame { x: 72, angle: -1.5 }, characters: [letter] }],
    blackouts: [Blackout { box }, Blackout { frame: Frame { y: 5 }, box, opacity: 0.5 }],
    withhold: [:text("A"), :span(Span { block: 1, first: 1, last: 1 })],
  }
}

test "a page that's written reads back the same" (page: Page) { expect read(page.encode()) == page }

test blackout_problem {
  `{"box":[0,0,1,1]}`             => "none"
  `{"box":[0,0,0,1]}`             => "blackouts[0].box: must be [left, top, right, bottom], with left < right and top < bottom"
  `{"box":[0,0,1]}`               => "blackouts[0].box: has the wrong number of items"
  `{"box":[0,0,1,1.00001]}`       => "blackouts[0].box[3]: must have at most 4 digits after the point"
  `{"box":[0,0,1,100001]}`        => "blackouts[0].box[3]: must be -100000 to 100000"
  `{"box":[0,0,1,1],"opacity":2}` => "blackouts[0].opacity: must be 0 to 1"
  `{"box":[0,0,1,1],"opactiy":0}` => "blackouts[0]: line 1: opactiy isn't allowed here. Did you mean opacity?"
}

expect problem(`{"blocks":[],"blackouts":[]}`) == "withhold: is needed"

test "a complaint doesn't quote the page" {
  passages = each(`"Ann"`, `Ann`, `{"Ann":1}`, `{"text":"Ann","Ann":1}`, `{"span":"Ann"}`)
  message = problem(`{"blocks":[],"blackouts":[],"withhold":[` + passages + "]}")
  expect message != "none" and not message.contains("Ann")
}

test "an older cleaned page is still read, if its proposals are well formed" {
  start = `{"blocks":[],"blackouts":[],"withhold":[],"proposed":`
  listed = each("[]", `[{"frame":{},"box":[0,0,1,1],"touches_other_text":true}]`)
  expect problem(start + listed + "}") == "none"
  expect problem(start + each("null", "[1]") + "}").starts_with("proposed")
}
