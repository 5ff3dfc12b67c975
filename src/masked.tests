import ./samples { line, rect }

test "cleaning removes the withheld characters, the passages and empty blocks' frames alone" {
  blocks: List<Block> = [line("a#b", Frame { angle: 30 }), line("#", Frame { x: 9, angle: 5 })]
  blackouts: List<Blackout> = [Blackout { box: rect(1, 2, 3, 4), opacity: 0.5 }]
  withheld = Set.of([Place { block: 0, index: 1 }, Place { block: 1, index: 0 }])
  kept: List<Character> = [
    Character { text: "a", box: rect(0, 0, 6, 10) },
    Character { text: "b", box: rect(12, 0, 18, 10) },
  ]
  expect mask(Page { blocks, blackouts, withhold: [:text("#")] }, withheld).cleaned() == Page {
    blocks: [Block { frame: Frame { angle: 30 }, characters: kept }, Block { characters: [] }],
    blackouts,
    withhold: [],
  }
}
