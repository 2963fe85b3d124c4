const pile: List<Int> = [591, 600].repeat(6)

test "each length is counted in its own window" {
  expect pileup(pile + [580, 581, 590, 590, 601, 601, 610, 610, 611], 600, 10)
    == Pileup { limit: 600, window: 10, earlier: 3, piled: 12, over: 4 }
}

test "a pile has to stand out from both of its sides" {
  expect pileup(pile + List.filled(5, each(585, 605)), 600, 10) is none
}

expect pileup(pile[..9], 600, 10) is none
expect pileup(pile[..10], 600, 10)?.piled == 10
