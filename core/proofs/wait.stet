part of wait

// Whether a moment is after each turn that's over. It also has to be the first such moment, or else
// no later than the next turn of any list that's present.
pub spec fn is_reached(lists: [Progress], now: Int) -> Bool {
  0 <= now <= whole_wait
    and (every list in lists { list.wait_at(now) < whole_wait })
    and ((now > 0 and any list in lists { list.wait_at(now - 1) >= whole_wait })
      or every list in lists {
        if list.is_present { list.wait_at(now) >= 0 }
      })
}
