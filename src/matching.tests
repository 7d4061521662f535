import ./helpers { names }

fn market_of(students: [(Name, Str)], advisers: [(Name, Size, Str)]) -> Market {
  Market {
    students: Map.of(students, ((name, list)) => (name, names(list))),
    advisers: Map.of(
      advisers,
      ((name, places, list)) => (name, Opening { places, ranking: names(list) }),
    ),
  }
}

fn outcome(market: Market) -> Text {
  deferred_acceptance(market).map(pair => "{pair.student}:{pair.adviser}").join(" ")
}

expect outcome(market_of([], [])) == ""

test "a student who is dropped goes on down their list, and may displace another" {
  market = market_of(
    [("a", "x y"), ("b", "y z"), ("c", "x")],
    [("x", 1, "c a"), ("y", 1, "a b"), ("z", 1, "b")],
  )
  expect outcome(market) == "a:y b:z c:x"
}

test "of two stable matchings, the students get the one that they like better" {
  market = market_of([("a", "x y"), ("b", "y x")], [("x", 1, "b a"), ("y", 1, "a b")])
  expect outcome(market) == "a:x b:y"
}

test "an adviser keeps their best applicants" {
  market = market_of([("a", "x"), ("b", "x"), ("c", "x"), ("d", "x")], [("x", 2, "d b a c")])
  expect outcome(market) == "b:x d:x"
}

test "a place stays empty unless both sides listed each other" {
  market =
    market_of([("a", "x"), ("b", ""), ("c", "gone full")], [("x", 3, "b gone"), ("full", 0, "c")])
  expect outcome(market) == ""
}
