// The lemmas behind order.stet's claims.
part of order

proof fn counted_twice(slots: [Slot], i: Int, counter: Counter) {
  require 0 <= i < slots.size and counter_of(slots[i]) == counter
  claim (slots.filter_map(counter_of).count(other => other == counter) > 1)
    == any j in 0..slots.size { j != i and have_one_counter(slots[i], slots[j]) }
}

proof fn ranks_give_the_order(entries: [Entry], slots: [Slot], oldest: Counter) {
  require every slot in slots {
    if slot is :intact(own) { steps_between(oldest, own.counter) < 2048 }
  }

  require every entry in entries {
    entry.position < slots.size and entry.slot == slots[entry.position]
  }

  require every later in 0..entries.size {
    every earlier in 0..later {
      rank(entries[earlier], slots, oldest) <= rank(entries[later], slots, oldest)
    }
  }

  claim follow_the_counter(entries)
  claim have_damage_in_place(entries, slots)
}
