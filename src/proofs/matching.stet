// Why deferred acceptance works.
part of matching

spec fn is_held(held: [Hold], student: Name) -> Bool {
  any pair in held { pair.student == student }
}

spec fn held_count(held: [Hold], adviser: Name) -> Int {
  held.count(pair => pair.adviser == adviser)
}

// This is `adviser_would_take`, partway through.
spec fn would_hold(market: Market, held: [Hold], student: Name, adviser: Name) -> Bool {
  market.advisers.get(adviser) is some(opening)
    and opening.ranking.has(student)
    and (held_count(held, adviser) < opening.places or any pair in held {
      pair.adviser == adviser
        and position(opening.ranking, student) < position(opening.ranking, pair.student)
    })
}

spec fn holds_each_once(held: [Hold]) -> Bool {
  every i in 0..held.size {
    every j in 0..held.size { i == j or held[i].student != held[j].student }
  }
}

spec fn has_rank(market: Market, student: Name, adviser: Name, rank: Int) -> Bool {
  market.advisers.get(adviser) is some(opening)
    and opening.ranking.has(student)
    and position(opening.ranking, student) == rank
}

spec fn is_least_liked(held: [Hold], adviser: Name, at: Int) -> Bool {
  0 <= at < held.size
    and held[at].adviser == adviser
    and every pair in held { pair.adviser != adviser or pair.rank <= held[at].rank }
}

spec fn choices_left(market: Market, student: Name, choice: Int) -> Int {
  if market.students.get(student) is some(list) { max(list.size - choice, 0) } else { 0 }
}

// Some stable matching has this pair.
spec fn is_attainable(market: Market, student: Name, adviser: Name) -> Bool {
  opaque
  any rival: List<Match> {
    is_stable_matching(market, rival)
      and any pair in rival { pair.student == student and pair.adviser == adviser }
  }
}

// None of the first advisers in the student's list would take them now, or has them in any stable
// matching. An adviser's students only get better, so once that's true it stays true.
spec fn was_refused_by_first(market: Market, held: [Hold], student: Name, count: Int) -> Bool {
  market.students.get(student) is some(list)
    and 0 <= count <= list.size
    and every i in 0..count { not would_hold(market, held, student, list[i]) }
    and every i in 0..count { not is_attainable(market, student, list[i]) }
}

spec fn is_settled(market: Market, held: [Hold], student: Name) -> Bool {
  is_held(held, student)
    or (market.students.get(student) is some(list)
      and was_refused_by_first(market, held, student, list.size))
}

spec fn is_sound(market: Market, held: [Hold]) -> Bool {
  every adviser, opening in market.advisers { held_count(held, adviser) <= opening.places }
    and holds_each_once(held)
    and every pair in held {
      market.students.get(pair.student) is some(list)
        and list.get(pair.choice) == pair.adviser
        and has_rank(market, pair.student, pair.adviser, pair.rank)
        and was_refused_by_first(market, held, pair.student, pair.choice)
    }
}

spec fn students_with(matches: [Match], adviser: Name) -> [Name] {
  matches.filter(pair => pair.adviser == adviser).map(pair => pair.student)
}

// If a stable matching gave this student the adviser, it would have to give the adviser all whom
// they hold now too, since none of those can do better. That's one more than there's room for.
proof fn refusal_is_final(market: Market, held: [Hold], student: Name, adviser: Name) {
  require is_sound(market, held), not is_held(held, student)
  require not would_hold(market, held, student, adviser)
  claim not is_attainable(market, student, adviser)

  prove every rival: List<Match> {
    if is_stable_matching(market, rival) {
      every pair in rival { not (pair.student == student and pair.adviser == adviser) }
    }
  } by {
    refused_pair_is_absent(market, held, rival, student, adviser)
  }
}

// The same, for one stable matching.
proof fn refused_pair_is_absent(
  market: Market,
  held: [Hold],
  rival: [Match],
  student: Name,
  adviser: Name,
) {
  require is_sound(market, held), not is_held(held, student)
  require not would_hold(market, held, student, adviser)
  require is_stable_matching(market, rival)
  claim every pair in rival { not (pair.student == student and pair.adviser == adviser) }

  if rival.first_where(pair => pair.student == student and pair.adviser == adviser) is not none {
    prove every kept in held {
      if kept.adviser == adviser {
        any pair in rival { pair.student == kept.student and pair.adviser == adviser }
      }
    } by {
      // The adviser likes them more than the refused student, so they mustn't want to switch.
      prove adviser_would_take(market, rival, kept.student, adviser)
      prove not student_would_switch(market, rival, kept.student, adviser)
    }

    load_is_no_more(held + [Hold { student, adviser, choice: 0, rank: 0 }], rival, adviser)
  }
}

// An adviser who has all the same students in a second matching has at least as many there.
proof fn load_is_no_more(some_pairs: [Hold], more_pairs: [Match], adviser: Name) {
  require holds_each_once(some_pairs)
  require every pair in some_pairs {
    if pair.adviser == adviser {
      any other in more_pairs { other.student == pair.student and other.adviser == adviser }
    }
  }

  claim held_count(some_pairs, adviser) <= load(more_pairs, adviser)

  pigeonhole(
    some_pairs.filter(pair => pair.adviser == adviser),
    pair => pair.student,
    students_with(more_pairs, adviser),
  )
}

// Once nobody has anywhere left to apply, the pairs that are held make the students' best stable
// matching, in any order.
proof fn settled_is_best(market: Market, held: [Hold], matches: [Match]) {
  require is_sound(market, held)
  require every student, _ in market.students { is_settled(market, held, student) }
  require is_permutation(matches, held.map(hold => Match {
    student: hold.student,
    adviser: hold.adviser,
  }))

  claim is_stable_matching(market, matches)
  claim is_best_for_students(market, matches)

  // Every hold became a match.
  prove every hold in held {
    any pair in matches {
      hold.student == pair.student and hold.adviser == pair.adviser
    }
  }

  // No student was held twice.
  prove has_one_adviser_each(matches)

  // What an adviser would do now is what they would have done with the final holds.
  prove every student: Name {
    every adviser: Name {
      if adviser_would_take(market, matches, student, adviser) {
        would_hold(market, held, student, adviser)
      }
    }
  }

  prove every rival: List<Match> {
    if is_stable_matching(market, rival) {
      every pair in rival {
        not student_would_switch(market, matches, pair.student, pair.adviser)
      }
    }
  } by {
    prove every pair in rival { is_attainable(market, pair.student, pair.adviser) }
  }
}
