# Notes

## Open questions
Should a good packet always come back when the one before it has lost its last byte? It does, unless a false packet that was spelled on purpose starts in the damaged one and covers it. Those bytes can look just like a real packet with a false one inside it, so this is taken to be part of the limit that README.md gives for damage. That limit is also the one exception to rules 5 and 10.

## Rules that must always hold
1. At every sample, the decoded foot angle is within my chosen angle of the one from the original readings, however long the recording is.
2. Just before and after a contact marker, it's within my tighter contact angle.
3. Every sample comes back once and in order, and every contact marker comes back on exactly its own sample.
4. No movement is too violent to record. It only takes more bits.
5. A lost or damaged packet costs me only its own samples, and is never passed off as good data.
6. Recording and decoding take the same memory however long the walk is, and no packet is larger than I asked for.
7. If all of a recording's packets arrive whole and in order, `decode` succeeds and gives me every sample once, however often each packet was resent. That's so for any settings and any movement.
8. `decode` never gives me a packet that starts more than 0.0001° from where the one before it ended.
9. However long the walk, each roll in a step report is within my two limits, added together, of what the original readings give for the same samples. So is each pitch, with half as much again, if that roll is within ±45°.
10. Until a report fails, every step whose samples all arrived is reported once, and nothing is measured across a gap.
11. A report takes the same memory however long the walk or a contact is.
12. Once a flush succeeds, the packets sent so far give me every sample that I've pushed, once and in order, with its own marker.
13. A recording that I never flush has exactly the bytes that it had before there was a flush.
14. By the original readings, no two samples in a step's chosen span are further apart than its flat angle plus twice my limit.
15. A push succeeds while fewer than 256 samples are waiting to be put in a packet.
16. Wherever decoding succeeds, salvaging gives just the same samples, and the report has no gap and no failure.

## Other rules
- The caller marks ground contact, as a landing or a takeoff. The package doesn't detect it from the gyroscope.
- The extra bits around contact buy a second, tighter angle, which holds from a chosen number of samples before each marker to a chosen number after it.
- "Restartable" means that decoding can start at any packet, with nothing from the others. An encoder that loses power starts a new recording.
- The original orientation is the sum of the readings, starting from no rotation. Each is a steady turn about the sensor's own axes for one sample, and the sensor's bias is left in.
- A recording doesn't mark its end, since one that's still arriving has to decode as far as it goes. So one that has lost its last packets decodes as a shorter walk, with no failure.
- Samples are numbered from 0, and sample 0's orientation already includes its own reading.
- A sample has at most one marker. Landings and takeoffs get the same window, and needn't alternate.
- The newest 256 samples, and the packet that's being filled, aren't sent until more samples come, or the recording is flushed or finished.
- A flush sends every sample that's waiting, or nothing if none is, and ends only its last packet early. The next sample has the next number, and starts a new packet whose angle follows on.
- A marker may come just after a flush, when the samples before it have gone. So to keep rule 2, a flush gives the contact limit to the newest `samples_before_contact` samples, whether or not a marker comes. They keep it even if the flush fails.
- A send can fail after its bytes have gone out. So to keep rule 7, a packet whose send failed takes no more samples, and whichever call sends next starts with the same bytes.
- A push sends only when it needs room. So after a failed flush, it sends nothing until 256 samples are waiting beyond the packet that failed, even if the link is back. Samples that the flush didn't reach count among those.
- Once `finish` has been called, even if it failed, `push` panics, and `flush` does just what `finish` does. A recording with no samples has no packets.
- A recording can have 2^40 samples, which is 34 years at 1,000 a second. `push` panics after that, and `flush` or `finish` still sends them all.
- To allow for rounding, each limit is tightened by 0.1%, and by a further 8 × 10^-16 degrees for each sample so far. After 2^40 samples that's 0.00087 degrees, so the smallest limits take more bits after some years.
- An orientation that's decoded from a packet can differ from the sum of all the turns so far by about 10^-7 degrees, since the header is rounded. That doesn't build up, and both are within the limit. The fixed-point sum's rounding does, by up to 6 × 10^-16 degrees a sample, and a sum that you make yourself also has your own.
- The decoded orientation uses the whole limit, so it can wander that far even while the foot is still.
- To `decode`, a repeat has exactly the bytes of the packet just before it. An older packet that comes again, or a different one with the same numbers, is out of sequence, and a damaged repeat is damage. The offset in a failure counts every byte given, repeats included.
- If a packet's numbers and its angle are both wrong, `decode` fails for the numbers. The first packet given has nothing to follow. Rounding may refuse a jump that's within 10^-9 degrees of the 0.0001° limit, but never lets a larger one through.
- `Packet.salvage` doesn't sort packets. It passes over a repeat only if no other good packet came between the two.
- `Packet.salvage` passes over a packet that lies wholly inside one that it has given. It also passes over one that starts inside, if a good packet starts just where the outer one ends. But if a good packet starts at the outer one's last byte too, that byte may have been lost, so the one at the end is preferred only if it's a repeat or has the next numbers.
- A packet doesn't say which shoe or recording it's from, or what the sample rate was. The caller keeps those.
- A step is a landing whose next marker is a takeoff, with no sample missing between them. Its stride time runs from the previous step's landing, and is absent unless the marker just before its own landing is that step's takeoff, with no sample missing between them.
- A step's flat sample is halfway, rounded down, between the two samples a span apart, from its landing to its takeoff inclusive, that have the least sum of the angles from each decoded orientation to the next. Any pair within 0.00001° of the least will do, and the flat angle is that pair's sum. A step that's shorter than a span, or longer than 2 seconds, has no flat sample and no angles.
- Pitch is atan2(f, u) and roll is asin(l), where f, l and u are the parts, along the shoe's forward, left and up at the marker, of the direction in which its up pointed at the flat sample. Pitches are compared round the circle, so 179° and -179° are 2° apart.
- A report passes over damage and repeats as `Packet.salvage` does, and gives a gap where the numbers skip forward between two good packets. It fails as `decode` does where they go back, or follow on while the angle doesn't, once it has given every step that ended before that packet.
- A report's forward and up may be up to 10^-12 degrees short of the 10° that they need from parallel, so that rounding doesn't refuse an exact 10°.
- If several of a report's settings are wrong, it names the first of the sample rate, forward, up, the angle between those two, and the span.
