import ./drums { front }
import ./job { Placement }

test "it keeps the best distinct plans" (slots: List<u8>) {
  width = each(1, 3)
  var shortlist = Shortlist<List<Placement>, u8>.new(width)
  for slot in slots {
    if not shortlist.wants(F64(slot)) { continue }
    shortlist.offer([Placement { slot, bin: 0, weight: front(1.0, 0.0) }], slot, F64(slot))
  }

  expected = Set.of(slots).keys().sorted().map(slot => Int(slot))
  expect shortlist.into_plans().map(plan => Int(plan[0].slot)) == expected.first_items(width)
}
