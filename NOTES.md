# Notes

## Open questions
There are none.

## Rules that must always hold
1. At every sample, the decoded foot angle is within my chosen angle of the one from the original readings, however long the recording is. Just before and after a contact marker, it's within my tighter contact angle.
2. Once a flush or a finish succeeds, the packets sent so far have every sample that I've pushed, once and in order, with each marker on exactly its own sample. If they all arrive whole and in order, `decode` succeeds and gives me just those samples, however often each packet was resent. That's so for any settings and any movement.
3. No movement is too violent to record. It only takes more bits.
4. A push succeeds while fewer than 256 samples are waiting to be put in a packet.
5. Recording, decoding and reporting take the same memory however long the walk or a contact is, and no packet is larger than I asked for.
6. A lost or damaged packet costs me only its own samples, and is never passed off as good data. The one exception is a false packet, which markers or readings were chosen to spell. Next to damage or a loss, it may be taken as good and hide a real packet that it covers, even the one after a packet that lost only its last byte.
7. `decode` never gives me a packet that starts more than 0.0001° from where the one before it ended.
8. Wherever decoding succeeds, salvaging gives just the same samples, and the report has no gap and no failure.
9. Until a report fails, every step whose samples all arrived is reported once, and nothing is measured across a gap. The one exception is rule 6's: next to damage or a loss, a false packet may be taken as good, and hide a real one's steps.
10. However long the walk, each roll in a step report is within my two limits, added together, of what the original readings give for the same samples. So is each pitch, with half as much again, if that roll is within ±45°.
11. By the original readings, no two samples in a step's chosen span are further apart than its flat angle plus twice my limit.

## Other rules
These are the ones that neither SPEC.md nor README.md gives.

### Recording
- A sample has at most one marker. Landings and takeoffs get the same window, and needn't alternate.
- The original orientation is the sum of the readings, starting from no rotation. Each is a steady turn about the sensor's own axes for one sample, and the sensor's bias is left in.
- Samples are numbered from 0, and sample 0's orientation already includes its own reading.
- A recording with no samples has no packets. An encoder that loses power starts a new recording.
- A packet doesn't say which recording it's from, or what the sample rate was. The caller keeps those.
- A packet whose send failed takes no more samples, since its bytes may have gone out, and rule 2 needs a resent packet to be the same.
- The samples that a flush gives the contact limit keep it even if the flush fails. Those that it didn't reach count among the 256 that may wait.
- A `finish` that fails still ends the recording, so `push` panics after it.
- Once a recording has its full 2^40 samples, which is 34 years at 1,000 a second, `flush` or `finish` still sends them all.

### Rounding
- The decoded orientation uses the whole limit, so it can wander that far even while the foot is still.
- To allow for rounding, each limit is tightened by 0.1%, and by a further 8 × 10^-16 degrees for each sample so far. After 2^40 samples that's 0.00087 degrees, so the smallest limits take more bits after some years.
- An orientation that's decoded from a packet can differ from the sum of all the turns so far by about 10^-7 degrees, since the header is rounded. That doesn't build up, and both are within the limit. The fixed-point sum's rounding does, by up to 6 × 10^-16 degrees a sample, and a sum that you make yourself also has your own.
- `decode` may refuse a jump that's within 10^-9 degrees of its 0.0001° limit, but never lets a larger one through.
- A report's forward and up may be up to 10^-12 degrees short of the 10° that they need from parallel, so that an exact 10° isn't refused.

### Decoding and salvaging
- Decoding can start at any packet, since the first one given has nothing to follow.
- To `decode`, an older packet that comes again, or a different one with the same numbers, is out of sequence, and a damaged repeat is damage.
- If a packet's numbers and its angle are both wrong, it fails for the numbers. The offset in a failure counts every byte given, repeats included.
- `Packet.salvage` doesn't sort packets. It passes over a repeat only if no other good packet came between the two.
- `Packet.salvage` passes over a packet that lies wholly inside one that it has given. It also passes over one that starts inside, if a good packet starts just where the outer one ends. But if a good packet starts at the outer one's last byte too, that byte may have been lost, so the one at the end is preferred only if it's a repeat or has the next numbers.

### Reports
- A step's spans lie between its landing and its takeoff, inclusive, and halfway along one is rounded down. Any span whose sum is within 0.00001° of the least may be the one that's chosen.
- Pitch is atan2(f, u) and roll is asin(l), where f, l and u are the parts, along the shoe's forward, left and up at the marker, of the direction in which its up pointed at the flat sample. Pitches are compared round the circle, so 179° and -179° are 2° apart.
- If several of a report's settings are wrong, it names the first of the sample rate, forward, up, the angle between those two, and the span.
