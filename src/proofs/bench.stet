// Lemmas for the claims in bench.stet.
part of bench

// A change to a step's product and history leaves it with the same open runs, and where it was
// against its shares.
proof fn need_is_unchanged(before: State, after: State, makes: Text) {
  require after.materials.differs_only_at(before.materials, makes)
  require identical(after.drawn, before.drawn)
  require books.open_runs(after, makes) == books.open_runs(before, makes)
  claim if before.steps.row(makes) is some(earlier) and after.steps.row(makes) is some(now) {
    if earlier.id == now.id
        and identical(earlier.inputs, now.inputs)
        and not now.inputs.has(makes) {
      books.needs_success(after, makes, now) == books.needs_success(before, makes, earlier)
    }
  }
}

// A step's count of successes moves just as its own runs do.
spec fn successes_follow_runs(before: State, after: State) -> Bool {
  every makes: Text, step_id: Text {
    audit.successes_on_record(after, makes, step_id)
        - audit.successes_on_record(before, makes, step_id)
      == if audit.is_step(after, makes, step_id) {
        audit.successes_in_runs(after, makes, step_id)
          - audit.successes_in_runs(before, makes, step_id)
      } else {
        0
      }
  }
}
