// Takes the packets that arrived, some of them more than once, to what the decoder makes of them.

part of proved

spec fn are_read_as(arrivals: [List<u8>], packets: [Packet]) -> Bool {
  arrivals.size == packets.size
    and every at in 0..arrivals.size { packet.packet_in(arrivals[at]) == packets[at] }
}

proof fn each_arrival_is_read(arrivals: [List<u8>], bytes: [u8]) {
  require bytes.size <= Size.max_items(), bytes == arrivals.flat_map(arrival => arrival)
  require every arrival in arrivals { packet.packet_in(arrival) is not none }
  decreases arrivals.size

  claim decoder.is_undamaged(bytes) and are_read_as(arrivals, decoder.packets_in(bytes))

  if arrivals.size == 0 { return }
  rest = arrivals[1..].flat_map(arrival => arrival)
  prove bytes == arrivals[0] + rest
  packet.later_bytes_are_ignored(arrivals[0], bytes)
  each_arrival_is_read(arrivals[1..], rest)
}

proof fn repeats_are_dropped(arrivals: [List<u8>], packets: [Packet]) {
  require are_read_as(arrivals, packets), coder.are_joined(arrivals.deduped())
  decreases arrivals.size

  claim decoder.is_unbroken(packets)
  claim decoder.once_each(packets) == coder.received(arrivals.deduped())

  if arrivals.size == 0 { return }
  repeats_are_dropped(arrivals[..arrivals.size - 1], packets[..packets.size - 1])
}
