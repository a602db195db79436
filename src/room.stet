// Finds buckets for a new experiment among the bookings that it would overlap.
//
// A pair of twins that nobody holds can be taken as it is. The pairs that unrelated experiments
// hold fall into classes, and the pairs of a class have been treated alike by every one of those
// experiments. Taking two pairs of a class, and treating the lead of one and the other's twin,
// touches all of their groups equally. Two such pairs are called a couple.
import ./booking { Booking, Bucket, BucketCount, Group, Part, twin }

// `lead` is the twin that was treated by the last booking to be added.
type Pair = free | barred | held(class: Int, lead: Bucket)

pub type Room {
  parts: [Part],
  pairs: List<Pair>,
  free_count: Int,
  class_sizes: List<Int> = [],
  couple_count: Int = 0,
}

// The room that an experiment which alters `parts` has on an empty calendar.
pub fn Room.new(buckets: BucketCount, parts: [Part]) -> Room {
  Room { parts, pairs: List.filled(buckets / 2, Pair.free), free_count: buckets / 2 }
}

// The size of the largest group that `pick` can find. Adding a booking never raises it.
pub fn Room.capacity(self) -> Int { @free_count + 2 * @couple_count }

// Takes account of a booking that the new experiment would overlap.
pub fn Room.add(edit self, other: Booking) {
  if other.alters_any(@parts) {
    for bucket in other.treatment { @set(bucket / 2, :barred) }
    return
  }

  // The pairs that it takes from a class form two new ones, by whether it treats their lead.
  var new_classes = Map<(Int?, Bool), Int>()
  for bucket in other.treatment {
    origin: (Int?, Bool) = match @pairs[bucket / 2] {
      :barred => continue
      :free => (none, true)
      :held(class, lead) => (class, lead == bucket)
    }

    class = new_classes.get_or_insert(origin, @class_sizes.size)
    if class == @class_sizes.size { @class_sizes.push(0) }
    @set(bucket / 2, :held(class, bucket))
  }
}

// Replaces a pair, and keeps the counts in step.
fn Room.set(edit self, index: Int, pair: Pair) {
  @adjust_counts(@pairs[index], -1)
  @adjust_counts(pair, 1)
  @pairs[index] = pair
}

fn Room.adjust_counts(edit self, pair: Pair, step: Int) {
  match pair {
    :barred => {}
    :free => @free_count += step
    :held(class, _) => {
      size = @class_sizes[class]
      @couple_count += (size + step) / 2 - size / 2
      @class_sizes[class] = size + step
    }
  }
}

// The size of the smallest group that `pick` can find with at least `needed` buckets.
pub fn Room.size_for(self, needed: Int) -> Int? {
  // An odd size takes a free pair, since the others only come in couples.
  size = if @free_count == 0 { needed.round_up(2) } else { needed }
  if size <= @capacity() { size } else { none }
}

// Chooses a treatment group, from free pairs as far as they go.
pub fn Room.pick(self, size: Int) -> Group {
  require size >= 1 and @size_for(size) == size
  claim result.size == size

  from_couples = max(size - @free_count, 0).round_up(2)
  chosen = @free_buckets()[..size - from_couples] + @coupled_buckets()[..from_couples]
  chosen.sorted()
}

// The bucket to treat in each free pair.
fn Room.free_buckets(self) -> List<Bucket> {
  var buckets = List<Bucket>()
  for index, pair in @pairs {
    if pair is :free { buckets.push(2 * index) }
  }

  buckets
}

// The two buckets to treat in each couple. The largest classes come first, so that a group splits
// few of them and leaves more couples for later experiments.
fn Room.coupled_buckets(self) -> List<Bucket> {
  var leads_by_class = Map<Int, List<Bucket>>()
  for pair in @pairs {
    if pair is :held(class, lead) { leads_by_class.get_or_insert(class, []).push(lead) }
  }

  var buckets = List<Bucket>()
  for leads in leads_by_class.values().sorted_by(leads => -leads.size) {
    for second in 1..leads.size by 2 {
      buckets.push(leads[second - 1])
      buckets.push(twin(leads[second]))
    }
  }

  buckets
}
