// Asks one question about a cube, learns the answer, and returns what was predicted.
fn Network.train(edit self, clues: [Clue], answer: Bool) -> Chance {
  var surface = @describe(clues)
  chance = @chance_of_yes(surface, 1)
  @learn_answer(edit surface, 1, chance, answer)
  @learn_clues(surface, clues)
  chance
}

test "the curve rises, is even in the middle, and is never certain" {
  expect chances.is_sorted()
  expect chances[0] > 0
  for i in 0..1024 { expect Int(chances[i]) + chances[2047 - i] == 65_536 }
}

test "it learns an answer that no single clue gives" {
  var network = Network.new()
  for round in 0..8000 {
    (a, b) = (u16(round % 2), u16(round / 2 % 2))
    chance = network.train([a, 2 + b], a != b)
    if round >= 7996 {
      expect if a != b { chance > 60_000 } else { chance < 5000 }
    }
  }
}

test "weights that have blown up still give a chance" {
  var network = Network.new()
  network.by_clue[0] = [each(F32.infinity(), F32.max_value()); lanes]
  for _ in 0..3 { expect network.train([0], true) > 0 }
}
