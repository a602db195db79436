// Finds buckets for a new experiment among the bookings that it would overlap.
//
// A pair of twins that nobody holds can be taken as it is. The pairs that unrelated experiments
// hold fall into classes, and the pairs of a class have been treated alike by every one of those
// experiments. Taking two pairs of a class, and treating the lead of one and the other's twin,
// touches all of their groups equally. Two such pairs are called a couple.
part proofs/room

import ./booking { Booking, Bucket, BucketCount, Group, Part, twin }

// `lead` is the twin that was treated by the last booking to be added.
type Pair = free | barred | held(class: Int, lead: Bucket)

pub type Room { pub readonly parts: [Part], pairs: List<Pair>, tally: Tally }
  claim @pairs.size <= booking.max_bucket_count / 2
  claim @tally.free_count == @pairs.count(pair => pair is :free)
  claim every class, size in @tally.class_sizes { size == @pairs.count(pair => is_in(pair, class)) }
  claim every index, pair in @pairs { fits(pair, index, @tally.class_sizes.size) }

type Tally { free_count: Int, class_sizes: List<Int> = [], couple_count: Int = 0 }
  claim @couple_count == @class_sizes.sum(size => size / 2)

// The room that an experiment which alters `parts` has on an empty calendar.
pub fn Room.new(buckets: BucketCount, parts: [Part]) -> Room {
  claim result.parts == parts and result.bucket_count() == buckets
  claim every group: Group {
    if every bucket in group { bucket < buckets } { result.has_free(group) }
  }

  Room {
    parts,
    pairs: List.filled(buckets / 2, Pair.free),
    tally: Tally { free_count: buckets / 2 },
  }
}

// The size of the largest group that `pick` can find. Adding a booking never raises it.
pub fn Room.capacity(self) -> Int {
  claim every group: Group {
    if @has_free(group) { result >= group.size }
  } by {
    free_group_is_counted(self, group)
  }

  @tally.free_count + 2 * @tally.couple_count
}

// Takes account of a booking that the new experiment would overlap.
pub fn Room.add(edit self, other: Booking, is_related: Bool) {
  proved require is_related == booking.are_related(other.parts, @parts)
  claim @parts == old @parts and @bucket_count() == old @bucket_count()
  claim @allows_for(other)
  claim every earlier: Booking {
    if (old self).allows_for(earlier) { @allows_for(earlier) }
  }

  claim every group: Group {
    if (old self).has_free(group) and keeps_off(group, other) { @has_free(group) }
  }

  if is_related { return @bar(other.treatment) }
  @split_classes(other.treatment)
  proof split_leans_alike(old @pairs, @pairs, other, old @tally.class_sizes.size)
}

fn Room.bar(edit self, treatment: Group) {
  claim @parts == old @parts and @pairs.size == old @pairs.size
  claim every index, pair in old @pairs {
    @pairs[index] == if has_pair(treatment, index) { :barred } else { pair }
  }

  for bucket in treatment { @set(bucket / 2, :barred) }
}

// The pairs that a group takes from a class form two new ones, by whether it treats their lead.
fn Room.split_classes(edit self, treatment: Group) {
  claim @parts == old @parts
  claim is_split(old @pairs, @pairs, treatment, old @tally.class_sizes.size)

  var new_classes = Map<Origin, Int>()
  spec first_new = @tally.class_sizes.size
  proof booking.has_no_repeats(treatment)
  for done, bucket in treatment {
    invariant @parts == old @parts and @pairs.size == old @pairs.size
    invariant first_new <= @tally.class_sizes.size
    invariant every _, class in new_classes { first_new <= class < @tally.class_sizes.size }
    invariant every a, class in new_classes {
      every b, same in new_classes {
        if class == same { a == b }
      }
    }

    invariant every index, was in old @pairs {
      if was is :barred or not has_pair(treatment[..done], index) {
        @pairs[index] == was
      } else {
        @pairs[index] is :held(class, lead)
          and treatment.has(lead)
          and new_classes.get(was.origin(lead)) == class
      }
    }

    pair = @pairs[bucket / 2]
    if pair is :barred { continue }
    class = new_classes.get_or_insert(pair.origin(bucket), @tally.class_sizes.size)
    if class == @tally.class_sizes.size { @tally.add_class() }
    @set(bucket / 2, :held(class, bucket))
  }
}

// The class that a treated bucket was in, if any, and whether it was its pair's lead.
type Origin = (Int?, Bool)

fn Pair.origin(self, treated: Bucket) -> Origin {
  if self is :held(class, lead) { (class, lead == treated) } else { (none, true) }
}

// Replaces a pair, and keeps the counts in step.
fn Room.set(edit self, index: Int, pair: Pair) {
  proved require fits(pair, index, @tally.class_sizes.size)
  claim @pairs == (old @pairs).with_item_at(index, pair) and @parts == old @parts
  claim @tally.class_sizes.size == old @tally.class_sizes.size

  @tally.adjust(@pairs[index], -1)
  @tally.adjust(pair, 1)
  @pairs[index] = pair
}

fn Tally.add_class(edit self) { @class_sizes.push(0) }

fn Tally.adjust(edit self, pair: Pair, step: Int) {
  match pair {
    :barred => {}
    :free => @free_count += step
    :held(class, _) => {
      size = @class_sizes[class]
      @couple_count += (size + step) / 2 - size / 2
      @class_sizes[class] = size + step
    }
  }
}

// The size of the smallest group that `pick` can find with at least `needed` buckets.
pub fn Room.size_for(self, needed: Int) -> Int? {
  claim every group: Group {
    if @has_free(group) and needed <= group.size { result == needed }
  } by {
    free_group_is_counted(self, group)
  }

  // An odd size takes a free pair, since the others only come in couples.
  size = if @tally.free_count == 0 { needed.round_up(2) } else { needed }
  if size <= @capacity() { size } else { none }
}

// Chooses a treatment group, from free pairs as far as they go.
pub fn Room.pick(self, size: Int) -> Group {
  require size >= 1 and @size_for(size) == size
  claim never panics
  claim result.size == size
  claim every bucket in result { bucket < @bucket_count() }
  claim every other: Booking {
    if @allows_for(other) { suits(@parts, result, other) }
  }

  from_couples = max(size - @tally.free_count, 0).round_up(2)
  singles = @free_buckets()[..size - from_couples]
  couples = @coupled_buckets()[..from_couples]
  chosen = singles + couples
  prove chosen.all_distinct(bucket => bucket / 2)
  prove every other: Booking {
    if @allows_for(other) { suits(@parts, chosen, other) }
  } by {
    choice_suits(self, singles, couples, other)
  }

  chosen.sorted()
}

// The bucket to treat in each free pair.
fn Room.free_buckets(self) -> List<Bucket> {
  claim result.size == @tally.free_count and result.all_distinct(bucket => bucket / 2)
  claim every bucket in result { @pairs.get(bucket / 2) is some(:free) }

  var buckets = List<Bucket>()
  for index, pair in @pairs {
    invariant buckets.size == @pairs[..index].count(each => each is :free)
    invariant every bucket in buckets { bucket / 2 < index and @pairs[bucket / 2] is :free }

    if pair is :free { buckets.push(2 * index) }
  }

  buckets
}

// The two buckets to treat in each couple. The largest classes come first, so that a group splits
// few of them and leaves more couples for later experiments.
fn Room.coupled_buckets(self) -> List<Bucket> {
  claim result.size == 2 * @tally.couple_count and result.all_distinct(bucket => bucket / 2)
  claim are_couples(@pairs, result)

  classes = @leads_by_class().sorted_by(leads => -leads.size)
  var buckets = List<Bucket>()
  for done, leads in classes {
    invariant buckets.size == 2 * classes[..done].sum(each => each.size / 2)
    invariant are_couples(@pairs, buckets) and buckets.all_distinct(bucket => bucket / 2)
    invariant every bucket in buckets {
      any earlier in classes[..done] { class_of(@pairs, earlier[0]) == class_of(@pairs, bucket) }
    }

    buckets.append(pair_off(leads))
  }

  buckets
}

// The leads of each class that has any pairs.
fn Room.leads_by_class(self) -> List<List<Bucket>> {
  claim result.sum(leads => leads.size / 2) == @tally.couple_count
  claim every leads in result {
    leads.size >= 1 and are_leads_of(@pairs, leads, class_of(@pairs, leads[0]))
  }

  claim result.all_distinct(leads => class_of(@pairs, leads[0]))

  var by_class = Map<Int, List<Bucket>>()
  for index, pair in @pairs {
    invariant every class, leads in by_class {
      leads.size >= 1
        and are_leads_of(@pairs, leads, class)
        and every lead in leads { lead / 2 < index }
    }

    invariant every class: Int {
      (by_class.get(class)?.size else 0) == @pairs[..index].count(each => is_in(each, class))
    }

    if pair is :held(class, lead) { by_class.get_or_insert(class, []).push(lead) }
  }

  proof sum_over_keys(by_class.entry_list(), @tally.class_sizes)
  by_class.values()
}

// Makes a couple of every two leads in a class, by treating one and the other's twin.
fn pair_off(leads: [Bucket]) -> List<Bucket> {
  claim result.size == leads.size / 2 * 2
  claim every index, bucket in result {
    bucket == if index % 2 == 0 { leads[index] } else { twin(leads[index]) }
  }

  List.filled_by(leads.size / 2 * 2, index => if index % 2 == 0 {
    leads[index]
  } else {
    twin(leads[index])
  })
}

// The terms that the claims above are written in.

pub spec fn Room.bucket_count(self) -> Int { 2 * @pairs.size }

pub spec fn Room.has_free(self, group: [Bucket]) -> Bool {
  every bucket in group { @pairs.get(bucket / 2) is some(:free) }
}

pub spec fn keeps_off(group: [Bucket], other: Booking) -> Bool {
  every bucket in group { not uses_pair(other, bucket / 2) }
}

spec fn is_in(pair: Pair, class: Int) -> Bool { pair is :held(own, _) and own == class }

spec fn fits(pair: Pair, index: Int, class_count: Int) -> Bool {
  if pair is :held(class, lead) { 0 <= class < class_count and lead / 2 == index }
}

// Whether the room is arranged so that any group that it picks will suit `other`.
pub spec fn Room.allows_for(self, other: Booking) -> Bool {
  if booking.are_related(other.parts, @parts) {
    every index, pair in @pairs {
      if uses_pair(other, index) { pair is :barred }
    }
  } else {
    (every index, pair in @pairs {
      if uses_pair(other, index) { pair is not :free }
    }) and classes_lean_alike(@pairs, other)
  }
}

spec fn uses_pair(other: Booking, index: Int) -> Bool { has_pair(other.treatment, index) }

spec fn has_pair(buckets: [Bucket], index: Int) -> Bool {
  any bucket in buckets { bucket / 2 == index }
}

spec fn classes_lean_alike(pairs: [Pair], other: Booking) -> Bool {
  every a in pairs {
    every b in pairs {
      if a is :held(class, ours) and b is :held(same, theirs) and class == same {
        lean(other, ours) == lean(other, theirs)
      }
    }
  }
}

// 1 if a booking treats a bucket, -1 if it compares with it, and otherwise 0.
spec fn lean(other: Booking, bucket: Bucket) -> Int {
  Int(other.treatment.has(bucket)) - Int(other.treatment.has(twin(bucket)))
}

// Whether a group for an experiment on `parts` may overlap `other`.
pub spec fn suits(parts: [Part], group: [Bucket], other: Booking) -> Bool {
  if booking.are_related(other.parts, parts) {
    keeps_off(group, other)
  } else {
    group.sum(bucket => lean(other, bucket)) == 0
  }
}
