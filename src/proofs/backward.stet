// What happens when a path is run backward.

part of series

pub proof fn retracing_cancels(steps: [Step]) {
  decreases steps.size

  claim are_alike(steps + backward(steps), []) and are_alike(backward(steps) + steps, [])

  if steps.size == 0 {
    prove steps + backward(steps) == [] and backward(steps) + steps == []
    return
  }

  (v, rest) = (steps[0], steps[1..])
  retracing_cancels(rest)
  prove backward(steps) == backward(rest) + [opposite(v)]
  step_cancels(v)

  alike_within([v], rest + backward(rest), [], [opposite(v)])
  prove steps + backward(steps) == [v] + (rest + backward(rest)) + [opposite(v)]
  alike_carries_over(steps + backward(steps), [v, opposite(v)], [])

  alike_within(backward(rest), [opposite(v), v], [], rest)
  prove backward(steps) + steps == backward(rest) + [opposite(v), v] + rest
  alike_carries_over(backward(steps) + steps, backward(rest) + rest, [])
}

proof fn step_cancels(v: Step) {
  claim are_alike([v, opposite(v)], []) and are_alike([opposite(v), v], [])

  still = v.map(_ => whole(0))
  prove every i in 0..v.size {
    v[i].plus(opposite(v)[i]) == whole(0)
      and opposite(v)[i].plus(v[i]) == whole(0)
      and v[i].times(whole(0)) == whole(0)
      and whole(0).times(v[i]) == whole(0)
      and opposite(v)[i].times(whole(0)) == whole(0)
      and whole(0).times(opposite(v)[i]) == whole(0)
  } by {
    rational.cancels(v[i])
    zero_and_one(v[i])
    zero_and_one(opposite(v)[i])
  }

  standing_still_is_nothing(still)
  straight_steps_merge(v, opposite(v), still)
  straight_steps_merge(opposite(v), v, still)
  alike_carries_over([v, opposite(v)], [still], [])
  alike_carries_over([opposite(v), v], [still], [])
}

pub proof fn standing_still_is_nothing(still: Step) {
  require every x in still { x == whole(0) }

  claim are_alike([still], [])

  prove every word: Word { term([still], word.letters) == term([], word.letters) } by {
    opens([still], word.letters, 1)
    opens([], word.letters, 1)
    if word.letters.size > 0 {
      segment_opens(still, word.letters, 1)
      divides(whole(0), 1)
      zero_and_one(Rational(1, 1))
      zero_and_one(bracket([still], word.letters[1..], 2))
    }
  }
}
