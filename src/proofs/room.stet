// The lemmas behind room.stet's claims, and the terms that only its private functions need.
part of room

spec fn is_split(before: [Pair], after: [Pair], treatment: [Bucket], first_new: Int) -> Bool {
  after.size == before.size
    and (every index, was in before {
      if was is :barred or not has_pair(treatment, index) {
        after[index] == was
      } else {
        after[index] is :held(class, lead) and class >= first_new and treatment.has(lead)
      }
    })
    and every i, a in after {
      every j, b in after {
        if a is :held(class, ours)
            and b is :held(same, theirs)
            and class == same
            and class >= first_new {
          before[i].origin(ours) == before[j].origin(theirs)
        }
      }
    }
}

proof fn split_leans_alike(before: [Pair], after: [Pair], other: Booking, first_new: Int) {
  require is_split(before, after, other.treatment, first_new)
  require every index, pair in before { fits(pair, index, first_new) }
  claim classes_lean_alike(after, other)

  // It treats the lead of every pair in a new class, and touches no other pair that's held.
  prove every pair in after {
    if pair is :held(class, lead) { lean(other, lead) == Int(class >= first_new) }
  }
}

spec fn class_of(pairs: [Pair], bucket: Bucket) -> Int {
  if pairs.get(bucket / 2) is some(:held(class, _)) { class } else { -1 }
}

spec fn is_lead(pairs: [Pair], bucket: Bucket, class: Int) -> Bool {
  pairs.get(bucket / 2) is some(:held(own, lead)) and own == class and lead == bucket
}

spec fn are_leads_of(pairs: [Pair], leads: [Bucket], class: Int) -> Bool {
  leads.all_distinct(lead => lead / 2) and every lead in leads { is_lead(pairs, lead, class) }
}

spec fn is_couple(pairs: [Pair], first: Bucket, second: Bucket) -> Bool {
  class = class_of(pairs, first)
  is_lead(pairs, first, class) and is_lead(pairs, twin(second), class)
}

spec fn are_couples(pairs: [Pair], buckets: [Bucket]) -> Bool {
  buckets.size % 2 == 0 and every i in 0..buckets.size {
    if i % 2 == 1 { is_couple(pairs, buckets[i - 1], buckets[i]) }
  }
}

proof fn choice_suits(room: Room, singles: [Bucket], couples: [Bucket], other: Booking) {
  require room.allows_for(other), are_couples(room.pairs, couples)
  require every bucket in singles { room.pairs.get(bucket / 2) is some(:free) }
  claim suits(room.parts, singles + couples, other)

  if not booking.are_related(other.parts, room.parts) {
    couples_cancel(room.pairs, couples, other)
    sum_bounds(singles, bucket => lean(other, bucket), 0, 0)
  }
}

proof fn couples_cancel(pairs: [Pair], couples: [Bucket], other: Booking) {
  require classes_lean_alike(pairs, other), are_couples(pairs, couples)
  claim couples.sum(bucket => lean(other, bucket)) == 0

  if couples.size > 0 {
    last = couples.size - 1
    couples_cancel(pairs, couples[..last - 1], other)
    prove is_couple(pairs, couples[last - 1], couples[last])
    prove lean(other, couples[last - 1]) + lean(other, couples[last]) == 0
  }
}

proof fn sum_over_keys(entries: [MapEntry<Int, List<Bucket>>], sizes: [Int]) {
  require entries.all_distinct(entry => entry.key)
  require every entry in entries { sizes.get(entry.key) == entry.value.size }
  require every class, size in sizes {
    size == 0 or any entry in entries { entry.key == class }
  }

  claim entries.sum(entry => entry.value.size / 2) == sizes.sum(size => size / 2)
  decreases entries.size

  if entries.last() is some(last) {
    sum_over_keys(entries[..entries.size - 1], sizes.with_item_at(last.key, 0))
  }
}

// The room's reasoning about buckets agrees with the spec's.
pub proof fn suited_can_stand(new: Booking, other: Booking) {
  require suits(new.parts, new.treatment, other)
  claim booking.can_both_stand(new, other)

  if not booking.are_related(other.parts, new.parts) {
    leans_add_up(new.treatment, other)
    booking.equal_by_twins(new, other)
  }
}

proof fn leans_add_up(group: [Bucket], other: Booking) {
  claim group.sum(bucket => lean(other, bucket))
    == group.count(bucket => other.treatment.has(bucket))
      - group.count(bucket => other.treatment.has(twin(bucket)))
}

proof fn free_group_is_counted(room: Room, group: Group) {
  claim if room.has_free(group) { group.size <= room.tally.free_count }
  claim room.tally.couple_count >= 0

  if room.has_free(group) {
    free = range_list(0, room.pairs.size).filter(index => room.pairs.get(index) is some(:free))
    prove every bucket in group { free.has(bucket / 2) }
    pigeonhole(group, bucket => bucket / 2, free)
  }
}
