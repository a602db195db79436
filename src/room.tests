fn booked(part: Part, take treatment: Group) -> Booking {
  Booking { parts: [part], treatment, start: 0, weeks: 1, rest_weeks: 0 }
}

const own_parts: List<Part> = ["own"]

fn room_among(buckets: BucketCount, others: [Booking]) -> Room {
  var room = Room(buckets, own_parts)
  for other in others { room.add(other, other.alters_any(own_parts)) }
  room
}

test "free buckets go first, and those of the same part are never taken" {
  room = room_among(12, [booked("own", [1]), booked("other", [2, 4])])
  expect room.capacity() == 5 and room.size_for(6) is none
  expect room.pick(3) == [6, 8, 10]
  expect room.pick(4) == [2, 5, 6, 8]
  expect room.pick(5) == [2, 5, 6, 8, 10]
}

test "an odd group grows by one when no bucket is free" {
  room = room_among(8, [booked("other", [0, 2, 4, 6])])
  expect room.size_for(1) == 2 and room.size_for(3) == 4 and room.size_for(5) is none
}

test "nine unrelated experiments can each have all of 512 buckets" {
  var others = List<Booking>()
  for layer in 0..9 {
    new = booked("part-{layer}", room_among(512, others).pick(256))
    expect others.all(other => booking.are_compatible(new, other))
    others.push(new)
  }
}

type Treats = neither | even | odd
data Layout { is_related: Bool, pairs: [Treats; 12] }

test "every group that it offers suits every booking, however those lie" (layouts: [Layout?; 4]) {
  var others = List<Booking>()
  for drawn in layouts {
    layout = drawn else continue
    var buckets = List<Bucket>()
    for index, treats in layout.pairs {
      if treats is not :neither { buckets.push(2 * index + Int(treats is :odd)) }
    }

    treatment = Group.of(buckets) else continue
    others.push(booked(if layout.is_related { "own" } else { "other" }, treatment))
  }

  room = room_among(24, others)
  expect room.capacity() == room.free_buckets().size + room.coupled_buckets().size
  for fewer in 0..others.size {
    expect room_among(24, others[..fewer]).capacity() >= room.capacity()
  }

  for needed in 1..=room.capacity() {
    size = room.size_for(needed) else panic("it's within the capacity")
    new = booked("own", room.pick(size))
    expect needed <= new.treatment.size <= needed + 1
    expect others.all(other => booking.are_compatible(new, other))
  }
}
