// Guards the format, and the codes that the encoder chooses, against changing by accident.

import codec
import sha256
import ./gyropack { Turn }
import ./helpers/movements { shaking, strides }
import ./helpers/packets { from_hex }
import ./helpers/readers { decode_all }
import ./helpers/recordings { Choices, encode, in_tenths, in_tenths_by_hundreds }
import ./plain

// Coaches keep their recordings, so these bytes have to go on meaning the same. The expected values
// are from a separate decoder, which was written from the layout in format.stet.
test "a stored recording still decodes to the same samples" {
  first =
    "d12d0000000000001e0000000040000000000000000000000000111aa234ad860b0ac25a2fe6674a01cac3b416"
  second =
    "d12f001e000000001e005c299f3f2c24d6042b6505034cc907fc13029c400f9891124646d02953d5e56a004138a560"
  samples = decode_all(from_hex([first, second]))
  expect samples.size == 60 and samples.count(sample => sample.contact is not none) == 2
  expect samples[20].contact == :landing and samples[45].contact == :takeoff
  expect samples[30].turn == Turn { x: 0, y: 0, z: 0 }
  expect samples[59].turn == Turn { x: -5_177_344, y: 6_651_904, z: -2_916_352 }

  middle = [0.9940894508263356, 0.07557014782833399, 0.047204296064263934, -0.06202476074983188]
  end = [0.9741189209508663, 0.010552693870817174, 0.19822779536008067, -0.10810508475269516]
  expect plain.degrees_between(samples[29].orientation.quaternion(), middle) < 1e-12
  expect plain.degrees_between(samples[59].orientation.quaternion(), end) < 1e-12
}

// How many packets and bytes there are, and the last four of those.
fn fingerprint(packets: [List<u8>]) -> (Int, Int, Text) {
  bytes = packets.join([])
  (packets.size, bytes.size, codec.hex(bytes.last_items(4)))
}

test "the encoder codes three strides to the stored sizes and checksums" {
  expect fingerprint(encode(in_tenths, strides(3))) == (1, 115, "142c292d")
  expect fingerprint(encode(in_tenths_by_hundreds, strides(3))) == (18, 631, "fdd49294")
}

test "the encoder codes shaking to the stored digests, under settings of every kind" {
  base = Choices { rate: :common, limit: :common, packet_size: 244, packet_samples: 255 }
  (choices, digest) = each(
    (base, "47de806681a8c821"),
    (
      Choices { ..base, rate: :slowest, limit: :widest, before: 255, packet_size: 64 },
      "b90902ed4ef5102c",
    ),
    (Choices { ..base, rate: :low, limit: :finest, packet_samples: 1 }, "25856e7ac810640b"),
    (
      Choices { rate: :high, limit: :fine, before: 1, packet_size: 4096, packet_samples: 99 },
      "278ef87989acaacb",
    ),
  )

  bytes = encode(choices.settings(), shaking(2000)).join([])
  expect codec.hex(sha256.sha256(bytes)[..8]) == digest
}
