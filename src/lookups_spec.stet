// What a lookup has to find, for the claims in lookups.stet. Keep it apart from the code that
// searches, so that one slip can't change both.
part of lookups

// `mileposts` has one for each bridge of the route, which is none if it's on another road.
spec fn is_right_finding(finding: Finding, mileposts: [Milepost?], here: Milepost) -> Bool {
  match finding {
    :answers(answers) => answers.size > 0 and are_all_answers(answers, mileposts, here)
    :nearest(indexes, distance) => {
      are_all_answers([], mileposts, here)
        and indexes.size > 0
        and are_all_nearest(indexes, distance, mileposts, here)
    }
    :unlisted_road => every milepost in mileposts { milepost is none }
  }
}

// None is wrong, none is left out, and they're in route order.
spec fn are_all_answers(answers: [Answer], mileposts: [Milepost?], here: Milepost) -> Bool {
  every answer in answers {
    match answer {
      :at(i) => is_at(mileposts, i, here)
      :between(i) => is_between(mileposts, i, here)
    }
  }
    and every i in 0..mileposts.size {
      if is_at(mileposts, i, here) { answers.has(:at(i)) }
    }
    and every i in 0..mileposts.size {
      if is_between(mileposts, i, here) { answers.has(:between(i)) }
    }
    and every n in 1..answers.size { index_of(answers[n - 1]) < index_of(answers[n]) }
}

spec fn index_of(answer: Answer) -> Int {
  match answer {
    :at(i) | :between(i) => i
  }
}

spec fn is_at(mileposts: [Milepost?], i: Size, here: Milepost) -> Bool {
  i < mileposts.size and mileposts[i] == here
}

spec fn is_between(mileposts: [Milepost?], i: Size, here: Milepost) -> Bool {
  i + 1 < mileposts.size
    and mileposts[i] is some(behind)
    and mileposts[i + 1] is some(ahead)
    and (behind < here < ahead or ahead < here < behind)
}

// Each is that far away, every other bridge on the road is further, and they're in route order.
spec fn are_all_nearest(
  indexes: [Size],
  distance: Miles,
  mileposts: [Milepost?],
  here: Milepost,
) -> Bool {
  every i in indexes {
    i < mileposts.size and mileposts[i] is some(milepost) and gap(milepost, here) == distance.units
  }
    and every i in 0..mileposts.size {
      if mileposts[i] is some(milepost) { indexes.has(i) or gap(milepost, here) > distance.units }
    }
    and every n in 1..indexes.size { indexes[n - 1] < indexes[n] }
}

// In thousandths of a mile.
spec fn gap(a: Milepost, b: Milepost) -> Int { max(a.units - b.units, b.units - a.units) }

spec fn is_on(road: RoadKey, bridge: Bridge) -> Bool {
  bridge.place is some(place) and road_key(place.road) == road
}

// A page can't name a road and then say that it has no bridges, or give bridges and name no road.
pub proof fn road_is_named_just_if_found(route: [Bridge], lookup: Lookup) {
  claim (spelling_of(route, lookup.road) is none) == (find(route, lookup) is :unlisted_road)
}
