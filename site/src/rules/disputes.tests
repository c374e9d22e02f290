import ./books { rebuild }
import ./examples { Step, ledger_of }

// The proof is about the moment when a dispute is recorded. This covers all that may come after it.
test "a customer is never worse off than if a dispute hadn't been raised" (steps: List<Step>) {
  entries = ledger_of(steps)
  for at, entry in entries {
    if entry.kind is not :dispute { continue }
    for day in [170, 260] {
      undisputed = rebuild(entries[..at] + entries[at + 1..], day).accounts
      for place, account in rebuild(entries, day).accounts {
        expect account.owed == undisputed[place].owed
        call = call_for(account, day) else continue
        expect call_for(undisputed[place], day) is some(other)
          and call.habit.slip <= other.habit.slip
          and call.to_chase <= other.to_chase
      }
    }
  }
}
