// A score that's no better than an earlier one of its kind might as well not have been given.
part of scores

// `given` without such scores, when it comes after `earlier`.
pub spec fn unreached(earlier: [Score], given: [Score]) -> [Score] {
  score = given.last() else return []
  before = given[..given.size - 1]
  kept = unreached(earlier, before)
  if has_reached(earlier + before, score) { kept } else { kept + [score] }
}

pub spec fn have_same_bests(one: [Score], other: [Score]) -> Bool {
  (every score in one { has_reached(other, score) })
    and every score in other { has_reached(one, score) }
}

pub proof fn reached_scores_change_nothing(one: [Score], other: [Score], given: [Score]) {
  require have_same_bests(one, other)

  spec kept = unreached(other, given)
  claim last_new_best(one, given) == last_new_best(other, kept)
  claim have_same_bests(one + given, other + kept)

  if given.size > 0 {
    reached_scores_change_nothing(one, other, given[..given.size - 1])
  }
}
