// Picks the good packets out of bytes that may be damaged.

part of packet

// Returns where the first good packet starts. To get all that follow it too, use Packet.salvage,
// since going on by each one's size can miss a good packet after damage.
pub fn Packet.find(bytes: [u8]) -> Size? {
  claim if result is some(start) { start < bytes.size and Packet.read(bytes[start..]) succeeds }

  // No good packet is passed over.
  claim every at in 0..(result else bytes.size) { Packet.read(bytes[at..]) fails }

  claim never panics
  claim never allocates
  claim terminates

  first_ending_after(bytes, 0, 0)?.0
}

// The good packets in bytes that may be damaged, which are found one at a time as a `for` asks for
// them.
pub type Salvage {
  internal readonly bytes: [u8],

  // The packet that was given last, and where the latest copy of it starts.
  internal readonly latest: Packet? = none,
  internal readonly offset: Size = 0,
}
  claim if @latest is not none { packet_at(@bytes, @offset) == @latest }

// Gives the good packets, in the order that they're stored, and passes over anything else. A loss
// shows only as a gap in the samples' numbers. A packet that's the same as the good one before it
// isn't given again, since a send can fail after its bytes have gone out, and then be repeated.
// Nothing checks that a packet follows on, so the caller has to keep each shoe's packets apart.
//
// A packet's markers and turns can spell another that was never sent. So one that starts inside a
// good packet is given only if that packet may have lost its end.
pub fn Packet.salvage(bytes: [u8]) -> Salvage { Salvage { bytes } }

pub Salvage is Iterator {
  fn next(edit self) -> Packet? {
    claim @bytes == old @bytes
    claim (old self).remaining() == if result is some(given) { [given] + @remaining() } else { [] }
    claim if result is none {
      @latest == old @latest
    } else {
      @passed() > (old self).passed() and @latest == result and result != old @latest
    }

    // No good packet is passed over, unless it's a repeat or is spelled by the one before.
    claim every at in (old self).passed()..(if result is none { @bytes.size } else { @offset }) {
      if packet_at(@bytes, at) is some(good) {
        old @latest is some(before) and (good == before or is_spelled_by(before, @bytes, at))
      }
    }

    claim never panics
    claim never allocates
    claim terminates

    while @upcoming() is some((offset, found)) {
      invariant @bytes == old @bytes and @latest == old @latest
      invariant @passed() >= (old self).passed() and @remaining() == (old self).remaining()
      invariant every at in (old self).passed()..@passed() {
        if packet_at(@bytes, at) is some(good) {
          @latest is some(before) and (good == before or is_spelled_by(before, @bytes, at))
        }
      }

      decreases @bytes.size - @passed()

      is_repeat = @latest == found
      (@offset, @latest) = (offset, found)
      if not is_repeat { return found }
    }

    none
  }
}

// Returns the next packet to take, which may be a repeat, and where it starts.
//
// A good packet can start inside the latest one for two reasons. It may be a false one, which the
// latest's bytes spell. Or it may be real, if the latest lost its end and the bytes that came next
// happened to be the same. So the first of these wins:
//
// 1. The packet at the latest's end, if it's a repeat or has the next numbers. That's the one that
//    `decode` would take.
// 2. The packet at the latest's end with any other numbers, as after a loss, unless the latest may
//    have lost its last byte. Then that packet could be a false one, inside the real one.
// 3. The first packet that goes past the latest's end. One that lies wholly inside is false.
internal fn Salvage.upcoming(self) -> (Size, Packet)? {
  claim if result is some((at, found)) {
    @passed() <= at and packet_at(@bytes, at) == found and at + found.size > @end()
  }

  claim every at in @passed()..(result?.0 else @bytes.size) {
    packet_at(@bytes, at) is none or (@latest is some(before) and is_spelled_by(before, @bytes, at))
  }

  claim never panics
  claim terminates

  before = @latest else return first_ending_after(@bytes, 0, 0)
  end = @offset + before.size
  if packet_at(@bytes, end) is some(next) {
    if next == before or next.numbering_after(before) == :follows_on { return (end, next) }
    if not may_have_lost_last_byte(@bytes, end) { return (end, next) }
  }

  first_ending_after(@bytes, @offset + 1, end)
}

// One packet in 256 ends with the byte that starts every packet, so it's still good if it loses
// that byte and another packet follows. That other packet then starts one byte before its `end`.
fn may_have_lost_last_byte(bytes: [u8], end: Size) -> Bool {
  require end > 0

  packet_at(bytes, end - 1) is not none
}

// Returns the first good packet, starting at `from` or later, that goes past `end`.
fn first_ending_after(bytes: [u8], from: Size, end: Size) -> (Size, Packet)? {
  claim if result is some((at, found)) {
    from <= at and packet_at(bytes, at) == found and at + found.size > end
  }

  claim every at in from..(result?.0 else bytes.size) {
    if packet_at(bytes, at) is some(good) { at + good.size <= end }
  }

  for at in from..bytes.size {
    if bytes[at] != format.version { continue }  // This is only for speed.
    if packet_at(bytes, at) is some(found) and at + found.size > end { return (at, found) }
  }

  none
}

internal fn packet_at(bytes: [u8], at: Size) -> Packet? {
  claim if result is some(good) { format.overhead <= good.size <= bytes.size - at }
  claim never panics

  if at > bytes.size { return none }
  Packet.read(bytes[at..]) catch _ { none }
}

// ## Definitions for claims

// The packets that are still to come.
internal spec fn Salvage.remaining(self) -> List<Packet> {
  decreases @bytes.size - @passed()

  (offset, found) = @upcoming() else return []
  (if @latest == found { [] } else { [found] }) + @moved_to(offset, found).remaining()
}

// No packet that's still to come starts before this.
internal spec fn Salvage.passed(self) -> Int {
  if @latest is none { 0 } else { @offset + 1 }
}

// Where the latest packet ends.
internal spec fn Salvage.end(self) -> Int {
  if @latest is some(good) { @offset + good.size } else { 0 }
}

internal spec fn Salvage.moved_to(self, offset: Size, found: Packet) -> Salvage {
  if packet_at(@bytes, offset) == found {
    Salvage { bytes: @bytes, latest: found, offset }
  } else {
    self
  }
}

// Whether the good packet that's here starts inside a copy of `outer`, and either ends inside it
// too, or runs on into a good packet that starts just where `outer` ends. If it starts at the last
// byte of `outer`, that packet also has to be a repeat or have the next numbers.
internal spec fn is_spelled_by(outer: Packet, bytes: [u8], at: Size) -> Bool {
  opaque
  packet_at(bytes, at) is some(inner) and any start in 0..at {
    end = start + outer.size
    packet_at(bytes, start) == outer
      and (at + inner.size <= end
        or (at < end
          and packet_at(bytes, end) is some(next)
          and (at < end - 1
            or next == outer
            or next.first_sample == outer.first_sample + outer.sample_count)))
  }
}
