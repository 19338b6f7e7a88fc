import ./space { point }

test "the earliest part wins where two overlap, and gut fills the rest" {
  skull = Matter { tissue: :bone, lamb: 0 }
  anatomy = Anatomy {
    lamb_count: 1,
    parts: [
      Part { shape: Shape.ball(point(0.0, 0.0, 50.0), 10.0), matter: skull },
      Part { shape: Shape.ball(point(0.0, 0.0, 50.0), 30.0), matter: Matter { tissue: :fluid } },
    ],
  }

  expect anatomy.matter_at(point(0.0, 0.0, 55.0)) == skull
  expect anatomy.matter_at(point(0.0, 0.0, 75.0)) == Matter { tissue: :fluid }
  expect anatomy.matter_at(point(0.0, 0.0, 85.0)) == Matter { tissue: :gut }
}
