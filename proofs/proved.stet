// Takes the packets that arrived, some of them more than once, to what the decoder makes of them.
// Then it shows that salvaging takes the same packets, wherever decoding succeeds.

part of proved

spec fn are_read_as(arrivals: [List<u8>], packets: [Packet]) -> Bool {
  arrivals.size == packets.size
    and every at in 0..arrivals.size { packet.packet_in(arrivals[at]) == packets[at] }
}

proof fn each_arrival_is_read(arrivals: [List<u8>], bytes: [u8]) {
  require bytes.size <= Size.max_items(), bytes == arrivals.flat_map(arrival => arrival)
  require every arrival in arrivals { packet.packet_in(arrival) is not none }
  decreases arrivals.size

  claim decoder.is_undamaged(bytes) and are_read_as(arrivals, decoder.packets_in(bytes))

  if arrivals.size == 0 { return }
  rest = arrivals[1..].flat_map(arrival => arrival)
  prove bytes == arrivals[0] + rest
  packet.later_bytes_are_ignored(arrivals[0], bytes)
  each_arrival_is_read(arrivals[1..], rest)
}

proof fn repeats_are_dropped(arrivals: [List<u8>], packets: [Packet]) {
  require are_read_as(arrivals, packets), coder.are_joined(arrivals.deduped())
  decreases arrivals.size

  claim decoder.is_unbroken(packets)
  claim decoder.once_each(packets) == coder.received(arrivals.deduped())

  if arrivals.size == 0 { return }
  repeats_are_dropped(arrivals[..arrivals.size - 1], packets[..packets.size - 1])
}

// From a packet's end in bytes that decode, salvaging takes just the packets that `decode` does.
// `taken` has those before it, with their repeats.
proof fn salvage_goes_by_sizes(rest: packet.Salvage, taken: [Packet]) {
  require rest.bytes.size <= Size.max_items(), rest.latest == taken.last()
  require rest.end() <= rest.bytes.size, decoder.is_undamaged(rest.bytes[rest.end()..])
  require decoder.is_unbroken(taken + decoder.packets_in(rest.bytes[rest.end()..]))
  decreases rest.bytes.size - rest.end()

  later = decoder.packets_in(rest.bytes[rest.end()..])
  claim taken.deduped() + rest.remaining() == (taken + later).deduped()

  if later.size == 0 { return }

  next = later[0]
  prove packet.packet_at(rest.bytes, rest.end()) == next
  prove if taken.last() is some(before) { next == before or next.follows(before) }
  prove rest.upcoming() is some((at, found)) and at == rest.end() and found == next
  moved = rest.moved_to(rest.end(), next)
  salvage_goes_by_sizes(moved, taken + [next])
  prove (taken + [next]).deduped()
    == taken.deduped() + if rest.latest == next { [] } else { [next] }
}

spec fn does_each_follow(packets: [Packet]) -> Bool {
  every at in 1..packets.size { packets[at].follows(packets[at - 1]) }
}

proof fn each_follows_once(packets: [Packet]) {
  require decoder.is_unbroken(packets)
  decreases packets.size

  claim does_each_follow(packets.deduped())

  if packets.size > 0 { each_follows_once(packets[..packets.size - 1]) }
}

proof fn samples_follow_on(packets: [Packet]) {
  require does_each_follow(packets)
  decreases packets.size

  samples = report.samples_of(packets)
  claim steps.has_no_gap(samples)
  claim if packets.last() is some(last) {
    samples.last()?.number == last.first_sample + last.sample_count - 1
  }

  last = packets.last() else return
  samples_follow_on(packets[..packets.size - 1])
  prove samples == report.samples_of(packets[..packets.size - 1]) + last.contents()
}
