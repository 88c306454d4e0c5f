// A step on the way to the claim of `Order.fleets_of`.
part of order

proof fn fleets_add_up(starts: [Start]) {
  spec fleets = starts.flat_map(counted_fleets)
  claim every fleet: Fleet {
    fleets.count(it => it == fleet) == starts.sum(start => entries_in_start(fleet, start))
  }

  if starts.size > 0 { fleets_add_up(starts[..starts.size - 1]) }
}
