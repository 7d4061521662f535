// Deferred acceptance. Students apply in the order of their lists, and each adviser keeps the best
// applicants so far.
part proofs/matching

import ./people { Name }

// An adviser's free places, and the students whom they would take, best first.
pub data Opening { places: Size, ranking: List<Name> }

// Those who take part in one matching. A list may name people who don't, and they're passed over.
pub data Market { students: Map<Name, List<Name>>, advisers: Map<Name, Opening> }

// Only this module can make one.
pub type Match { pub readonly student: Name, pub readonly adviser: Name }

// ## What a good matching is

// Someone who isn't in a list comes after all who are.
pub spec fn position(list: [Name], name: Name) -> Int { list.find(name) else list.size }

pub spec fn load(matches: [Match], adviser: Name) -> Int {
  matches.count(pair => pair.adviser == adviser)
}

spec fn listed_each_other(market: Market, student: Name, adviser: Name) -> Bool {
  market.students.get(student) is some(list)
    and list.has(adviser)
    and market.advisers.get(adviser) is some(opening)
    and opening.ranking.has(student)
}

// The student has no adviser, or has one whom they like less than this one.
pub spec fn student_would_switch(
  market: Market,
  matches: [Match],
  student: Name,
  adviser: Name,
) -> Bool {
  market.students.get(student) is some(list) and every pair in matches {
    if pair.student == student { position(list, adviser) < position(list, pair.adviser) }
  }
}

// The adviser listed this student, and has a free place or a student whom they like less.
pub spec fn adviser_would_take(
  market: Market,
  matches: [Match],
  student: Name,
  adviser: Name,
) -> Bool {
  market.advisers.get(adviser) is some(opening)
    and opening.ranking.has(student)
    and (load(matches, adviser) < opening.places or any pair in matches {
      pair.adviser == adviser
        and position(opening.ranking, student) < position(opening.ranking, pair.student)
    })
}

spec fn is_stable(market: Market, matches: [Match]) -> Bool {
  every student, list in market.students {
    every adviser in list {
      not (student_would_switch(market, matches, student, adviser)
        and adviser_would_take(market, matches, student, adviser))
    }
  }
}

spec fn fits_places(market: Market, matches: [Match]) -> Bool {
  every adviser, opening in market.advisers { load(matches, adviser) <= opening.places }
}

spec fn has_one_adviser_each(matches: [Match]) -> Bool {
  every i in 0..matches.size {
    every j in 0..matches.size { i == j or matches[i].student != matches[j].student }
  }
}

spec fn is_by_consent(market: Market, matches: [Match]) -> Bool {
  every pair in matches { listed_each_other(market, pair.student, pair.adviser) }
}

pub spec fn is_stable_matching(market: Market, matches: [Match]) -> Bool {
  is_stable(market, matches)
    and fits_places(market, matches)
    and has_one_adviser_each(matches)
    and is_by_consent(market, matches)
}

// No student would switch to an adviser whom any stable matching gives them.
pub spec fn is_best_for_students(market: Market, matches: [Match]) -> Bool {
  every rival: List<Match> {
    if is_stable_matching(market, rival) {
      every pair in rival {
        not student_would_switch(market, matches, pair.student, pair.adviser)
      }
    }
  }
}

pub spec fn is_in_name_order(matches: [Match]) -> Bool {
  matches.strictly_sorted((a, b) => a.student < b.student)
}

// ## Finding one

// An application that's been accepted so far. The positions would give away part of each ranking,
// so they never leave this module.
data Hold {
  student: Name,
  adviser: Name,
  choice: Size,  // Where the adviser is in the student's list.
  rank: Size,    // Where the student is in the adviser's list.
}

pub fn deferred_acceptance(market: Market) -> List<Match> {
  // **Stable.** No student and adviser would both rather have each other than what they got.
  claim is_stable(market, result)

  // **Places.** No adviser gets more students than they have places, and no student two advisers.
  claim fits_places(market, result) and has_one_adviser_each(result)

  // **Consent.** Nobody is matched with someone they left off their list.
  claim is_by_consent(market, result)

  // **Students apply.** Each gets the best adviser that any stable matching would give them.
  claim is_best_for_students(market, result)

  // The order in which the pairs were found would give away part of the rankings too.
  claim is_in_name_order(result)
  claim terminates

  var held = List<Hold>()
  students = market.students.keys()
  for at, student in students {
    // What's held is a matching, in which nobody has passed over an adviser who would take them.
    invariant is_sound(market, held)

    // Each student so far is held, or has been refused by their whole list.
    invariant every i in 0..at { is_settled(market, held, students[i]) }
    invariant every i in at..students.size { not is_held(held, students[i]) }

    admit(market, edit held, student)
  }

  matches = held
    .map(hold => Match { student: hold.student, adviser: hold.adviser })
    .sorted_by(pair => pair.student)
  proof settled_is_best(market, held, matches)
  matches
}

// Lets a new student apply, and then anyone who loses their place as a result, until each of them
// is held or has run out of advisers.
fn admit(market: Market, edit held: List<Hold>, newcomer: Name) {
  proved require is_sound(market, held)
  proved require market.students.has(newcomer) and not is_held(held, newcomer)
  claim is_sound(market, held)
  claim every other: Name {
    if other == newcomer or is_settled(market, old held, other) { is_settled(market, held, other) }
  }

  claim every other: Name {
    if is_held(held, other) { other == newcomer or is_held(old held, other) }
  }

  claim terminates

  var student = newcomer, choice: Size = 0
  while market.students[student].get(choice) is some(adviser) {
    invariant is_sound(market, held)
    invariant market.students.has(student) and not is_held(held, student)
    invariant student == newcomer or is_held(old held, student)
    invariant was_refused_by_first(market, held, student, choice)
    invariant every other: Name {
      if other != student and (other == newcomer or is_settled(market, old held, other)) {
        is_settled(market, held, other)
      }
    }

    invariant every other: Name {
      if is_held(held, other) { other == newcomer or is_held(old held, other) }
    }

    decreases choices_left(market, student, choice)
      + held.sum(pair => choices_left(market, pair.student, pair.choice))

    match answer(market, held, student, adviser) {
      :refuse => {
        proof refusal_is_final(market, held, student, adviser)
        choice += 1
      }
      :accept(rank) => {
        held.push(Hold { student, adviser, choice, rank })
        return
      }
      :replace(at, rank) => {
        dropped = replace(edit held[at], Hold { student, adviser, choice, rank })
        proof refusal_is_final(market, held, dropped.student, adviser)
        student = dropped.student
        choice = dropped.choice + 1
      }
    }
  }
}

// What an adviser does with an application. `at` is the match that has to make way for it.
type Answer = refuse | accept(rank: Size) | replace(at: Size, rank: Size)

fn answer(market: Market, held: [Hold], student: Name, adviser: Name) -> Answer {
  proved require is_sound(market, held)
  claim match result {
    :refuse => not would_hold(market, held, student, adviser)
    :accept(rank) => has_rank(market, student, adviser, rank)
      and held_count(held, adviser) < market.advisers[adviser].places
    :replace(at, rank) => has_rank(market, student, adviser, rank)
      and held_count(held, adviser) >= market.advisers[adviser].places
      and is_least_liked(held, adviser, at)
      and rank < held[at].rank
  }

  opening = market.advisers.get(adviser) else return :refuse
  rank = opening.ranking.find(student) else return :refuse
  if held.count(pair => pair.adviser == adviser) < opening.places { return :accept(rank) }
  at = least_liked(held, adviser) else return :refuse
  if rank < held[at].rank { :replace(at, rank) } else { :refuse }
}

fn least_liked(held: [Hold], adviser: Name) -> Size? {
  claim if result is some(at) {
    is_least_liked(held, adviser, at)
  } else {
    every pair in held { pair.adviser != adviser }
  }

  var least: Size? = none
  for at, pair in held {
    if pair.adviser != adviser { continue }
    if least is some(found) and held[found].rank >= pair.rank { continue }
    least = at
  }

  least
}
