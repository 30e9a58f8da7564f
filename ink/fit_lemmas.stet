// The lemmas that the proofs about a fit use.
part of change

proof fn old_places_gain_as_listed<Id: Key + Copy + Owned, Data: PointData>(
  change: Change<Id, Data>,
  splices: [Splice<Id, Data>],
  page: [Stroke<Id, Data>],
) {
  require are_in_old_places(splices, change.replacements)
  require are_alike(kin_in(page, change.replacements), change.before.kin)

  claim every id: Id {
    splices.sum(splice => splice.replacement.gain(id)) == gain(id, change.replacements)
  }

  claim every id: Id {
    if is_listed(id, change.replacements) { count_of(id, page) == count_of(id, change.before.kin) }
  } by {
    alike_are_counted(kin_in(page, change.replacements), change.before.kin, id)
  }
}

proof fn steps_gain_as_listed<Id: Key + Copy + Owned, Data: PointData>(
  steps: [Step<Id, Data>],
  replacements: [Replacement<Id, Data>],
) {
  require are_steps_of(steps, replacements)

  claim every id: Id {
    steps.sum(step => step.replacement.gain(id)) == gain(id, replacements)
  }
}

proof fn made_gain_alike<Id: Key + Copy + Owned, Data: PointData>(
  made: [Replacement<Id, Data>],
  splices: [Splice<Id, Data>],
  id: Id,
) {
  require are_made_from(made, splices)

  claim gain(id, made) == splices.sum(splice => splice.replacement.gain(id))

  prove every index, one in made { one.gain(id) == splices[index].replacement.gain(id) }
}

pub proof fn alike_are_counted<Id: Key + Copy + Owned, Data: PointData>(
  a: [Stroke<Id, Data>],
  b: [Stroke<Id, Data>],
  id: Id,
) {
  require are_alike(a, b)

  claim count_of(id, a) == count_of(id, b)
}
