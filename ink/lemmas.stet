// The lemmas that the proofs in ink/fit.stet and proved.stet use. They only guide the prover, so
// you needn't read them to know what's proved.
part of change

// After a change, each id has the strokes that it had, and those that the change gains it.
pub proof fn counts_follow<Id: Key + Copy + Owned, Data: PointData>(
  change: Change<Id, Data>,
  before: [Stroke<Id, Data>],
  after: [Stroke<Id, Data>],
  id: Id,
) {
  require change.rewrites(before, after), all_found(change.replacements, before)

  claim count_of(id, after) == count_of(id, before) + gain(id, change.replacements)

  counts_follow_up_to(change.replacements, change.replacements.size, before, after, id)
}

// That's so as far as the first `done` replacements reach.
proof fn counts_follow_up_to<Id: Key + Copy + Owned, Data: PointData>(
  replacements: [Replacement<Id, Data>],
  done: Int,
  before: [Stroke<Id, Data>],
  after: [Stroke<Id, Data>],
  id: Id,
) {
  require 0 <= done <= replacements.size,
    all_written(replacements, before, after),
    all_found(replacements, before)

  claim 0 <= size_before(replacements[..done]) <= before.size
    and 0 <= size_after(replacements[..done]) <= after.size
  claim count_of(id, after[..size_after(replacements[..done])])
    == count_of(id, before[..size_before(replacements[..done])]) + gain(id, replacements[..done])

  if done > 0 {
    counts_follow_up_to(replacements, done - 1, before, after, id)
    spec replacement = replacements[done - 1]
    spec start = size_before(replacements[..done - 1]) + replacement.kept_before
    alike_are_counted(before[start..start + replacement.removed.size], replacement.removed, id)
  }
}

// Lists that are alike have as many strokes with each id.
proof fn alike_are_counted<Id: Key + Copy + Owned, Data: PointData>(
  a: [Stroke<Id, Data>],
  b: [Stroke<Id, Data>],
  id: Id,
) {
  require are_alike(a, b)

  claim count_of(id, a) == count_of(id, b)
}

// Lists whose kin are alike have as many strokes with each id that's listed.
pub proof fn kin_are_counted<Id: Key + Copy + Owned, Data: PointData>(
  replacements: [Replacement<Id, Data>],
  a: [Stroke<Id, Data>],
  b: [Stroke<Id, Data>],
  id: Id,
) {
  require are_alike(kin_in(a, replacements), kin_in(b, replacements))

  claim if is_listed(id, replacements) { count_of(id, a) == count_of(id, b) }
}

// An id that no stroke had before a gesture isn't in its change, or among its survivors.
pub proof fn ids_are_not_invented<Id: Key + Copy + Owned, Data: PointData>(
  change: Change<Id, Data>,
  originals: [Stroke<Id, Data>],
  survivors: [Stroke<Id, Data>],
  id: Id,
) {
  require change.turns(originals, survivors), all_found(change.replacements, originals)
  require every stroke in originals { stroke.id != id }
  require every replacement in change.replacements { replacement.is_erasure() }

  claim not is_listed(id, change.replacements) and count_of(id, survivors) == 0

  counts_follow(change, originals, survivors, id)
}

// A fit under new strokes gains each id what the change does, and starts from as many.
proof fn old_places_gain_as_listed<Id: Key + Copy + Owned, Data: PointData>(
  change: Change<Id, Data>,
  splices: [Splice<Id, Data>],
  page: [Stroke<Id, Data>],
) {
  require are_in_old_places(splices, change.replacements)
  require are_alike(kin_in(page, change.replacements), change.before.kin)

  claim every id: Id {
    splices.sum(splice => splice.replacement.gain(id)) == gain(id, change.replacements)
  }

  claim every id: Id {
    if is_listed(id, change.replacements) { count_of(id, page) == count_of(id, change.before.kin) }
  } by {
    alike_are_counted(kin_in(page, change.replacements), change.before.kin, id)
  }
}

// A change's steps gain each id what its replacements do.
proof fn steps_gain_as_listed<Id: Key + Copy + Owned, Data: PointData>(
  steps: [Step<Id, Data>],
  replacements: [Replacement<Id, Data>],
) {
  require are_steps_of(steps, replacements)

  claim every id: Id {
    steps.sum(step => step.replacement.gain(id)) == gain(id, replacements)
  }
}

// Replacements that were made from splices gain each id what those do.
proof fn made_gain_alike<Id: Key + Copy + Owned, Data: PointData>(
  made: [Replacement<Id, Data>],
  splices: [Splice<Id, Data>],
  id: Id,
) {
  require are_made_from(made, splices)

  claim gain(id, made) == splices.sum(splice => splice.replacement.gain(id))

  prove every index, one in made { one.gain(id) == splices[index].replacement.gain(id) }
}

// As far as a fit's first `done` replacements reach, the strokes of the other ids are as they were.
pub proof fn rest_is_kept_up_to<Id: Key + Copy + Owned, Data: PointData>(
  change: Change<Id, Data>,
  fit: Fit<Id, Data>,
  done: Int,
  before: [Stroke<Id, Data>],
  after: [Stroke<Id, Data>],
) {
  spec replacements = fit.change.replacements

  require 0 <= done <= replacements.size,
    all_written(replacements, before, after),
    all_found(replacements, before)
  require every id: Id {
    if is_listed(id, replacements) { goes_ahead(id, change, fit) }
  }

  claim 0 <= size_before(replacements[..done]) <= before.size
    and 0 <= size_after(replacements[..done]) <= after.size
  claim identical(
    rest_of(after[..size_after(replacements[..done])], change, fit),
    rest_of(before[..size_before(replacements[..done])], change, fit),
  )

  if done > 0 {
    rest_is_kept_up_to(change, fit, done - 1, before, after)
    spec replacement = replacements[done - 1]
    spec from = size_before(replacements[..done - 1])
    spec start = from + replacement.kept_before
    spec removed = before[start..start + replacement.removed.size]
    prove every index, stroke in removed {
      stroke.id == replacement.removed[index].id and is_listed(stroke.id, replacements)
    }

    prove rest_of(removed, change, fit).size == 0
    prove every stroke in replacement.added { is_listed(stroke.id, replacements) }
    prove rest_of(replacement.added, change, fit).size == 0
  }
}

// As far as the first `done` replacements reach, making the same ones under new strokes gives the
// same list.
pub proof fn same_is_written_up_to<Id: Key + Copy + Owned, Data: PointData>(
  made: [Replacement<Id, Data>],
  listed: [Replacement<Id, Data>],
  done: Int,
  from: [Stroke<Id, Data>],
  to: [Stroke<Id, Data>],
  drawn: [Stroke<Id, Data>],
  after: [Stroke<Id, Data>],
) {
  require 0 <= done <= listed.size, are_made_alike(made, listed)
  require all_match(listed, from, to), all_written(made, from + drawn, after)

  claim size_before(made[..done]) == size_before(listed[..done])
  claim size_after(made[..done]) == size_after(listed[..done])
  claim 0 <= size_after(listed[..done]) <= min(to.size, after.size)
  claim identical(after[..size_after(listed[..done])], to[..size_after(listed[..done])])

  if done > 0 {
    same_is_written_up_to(made, listed, done - 1, from, to, drawn, after)
  }
}
