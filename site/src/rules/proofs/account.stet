// The steps that carry the claims of Account through the loop in `raise`.
part of account

// The credits that the loop has been through, as they were before it.
spec fn passed(credits: [Credit], at: Int, before: [Credit]) -> [Credit] {
  before[..(before.size - (credits.size - at)).clamp(0, before.size)]
}

spec fn has_passed(credits: [Credit], at: Int, before: [Credit], entry: Entry) -> Bool {
  0 <= at <= credits.size <= before.size
    and identical(credits[at..], before[passed(credits, at, before).size..])
    and credits[..at] == left_by(passed(credits, at, before), entry)
}

proof fn the_rest_give_nothing(
  parts: [PaymentPart],
  earlier: [PaymentPart],
  credits: [Credit],
  count: Int,
  entry: Entry,
  due: Day,
) {
  require 0 <= count <= credits.size and every it in credits { it.amount > 0 }
  require prepaid(credits[..count], entry) == prepaid(credits, entry)
  require adds_prepayments(parts, earlier, credits[..count], entry, due)
  claim left_by(credits, entry) == left_by(credits[..count], entry) + credits[count..]
  claim adds_prepayments(parts, earlier, credits, entry, due)

  if count < credits.size {
    the_rest_give_nothing(parts, earlier, credits[..credits.size - 1], count, entry, due)
  }
}

proof fn what_is_left(credits: [Credit], before: [Credit], entry: Entry) {
  require credits == left_by(before, entry)
  claim credits.sum(it => it.amount) == before.sum(it => it.amount) - prepaid(before, entry)
  claim every number: Text {
    sent_for(credits, number)
      == sent_for(before, number) - if number == entry.invoice { prepaid(before, entry) } else { 0 }
  }

  claim every credit in credits {
    credit.amount > 0 and any it in before { it.invoice == credit.invoice }
  }

  last = before.last() else return
  earlier = before[..before.size - 1]
  what_is_left(credits[..left_by(earlier, entry).size], earlier, entry)
}
