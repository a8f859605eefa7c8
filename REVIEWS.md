# Reviews

## 2027-01-09, of fa8e702
**No bug was found.** Five things follow the rules as they're written, but could hurt a user. They're below, for the owner to decide.

### What was tried
- 160,000 random recordings, 460 million samples in all, made through the public calls and judged by a separate floating-point model. They had settings at the ends of each range, full-scale shaking, markers and flushes from never to very often, and sends that failed before or after their bytes went out. Every sample and marker came back, every resent packet had the same bytes, and nothing panicked. The worst angle was 99.91% of its limit.
- The same recordings with packets lost, cut short or altered. Salvaging gave just the whole packets, and the report gave just the right steps and gaps. Its worst pitch or roll was 97% of what rule 9 allows.
- Packets swapped, a recording given twice, another shoe's packet, and one packet inside another.
- 10 MB of bytes that look like the starts of packets, which took 0.3 seconds to salvage. The benchmark gives README.md's bits a sample.
- Slips put into a copy on purpose, to see what the proofs miss. They still pass if a flush replaces the sum of the readings with the decoded orientation, which the tests catch. They also pass if the public `decode` and `report_steps` drop half of their bytes.

### For the owner to decide, worst first
Here a count is 0.1° a second, there are 1,000 samples a second, the limits are 0.5° and 0.1°, and the rest are the defaults. A stride is 100 readings of (0, -2000, 0), 100 of (0, 2000, 0), 100 of (0, 0, 0), 100 of (0, 6000, 0) and 200 of (0, -3000, 0), with a landing at its sample 99 and a takeoff at 399.

1. **A foot that turns and comes back within a span can be taken as flat, and the step's angles are then far out.** Take 1,000 strides with 3 counts added to every axis, and mark each landing at 79, which is 20 ms before the toe stops rising. The foot is still from 200 to 299, so each step lands at about 16° and takes off at -60°. For 744 steps the takeoff is more than 2° out. The first has its flat sample at 99, where the toe is highest, and pitches of -4° and -80°. Nothing warns of it: `flat_degrees` is 0.07°, though the foot turned 4° and back between that pair. At limits of 0.001° it's still 535 steps, and with landings at 99 it's none. This is the closest pair, as the rule asks, and rule 9 holds since it's about the same samples. Should stillness be judged over the whole span, and not just at its ends?
2. **Damage at either end of a report's bytes is silent, and README.md's flush example meets that at every step.** It reports only on the packets since the last takeoff, which is usually one. Flush three strides at each takeoff, flip a bit in the second packet, and report on that packet. There's no step, no gap and no failure, though `decode` says that its checksum is wrong. Should a report say that it passed over damage?
3. **After a failed flush, every push fails until the link is back.** Push samples 0 to 399, flush, and push 50 more, all with the link down. All 50 are refused, though the encoder has room to hold 256. A sensor doesn't wait, so the caller has to queue them, and if it drops one, all later angles and sample numbers are off. Should a push take samples while there's room?
4. **Another shoe's step is reported as this one's, just after a gap.** Flush three strides at each takeoff, and do the same for a shoe that turns half as fast. The first shoe's first packet and the other's third give a gap from 400 to 999, and then a step with the other's pitches of 10° and -30°, with no failure. README.md warns of this. Should a packet say which recording it's from?
5. **Markers can be chosen to spell a packet inside a packet, and then an undamaged recording can't be reported.** Push 5,000 readings of (0, 0, 0), with these markers, and finish:
   - Landings at 0, 29, 2611, 2669, 2674, 3313, 3314, 3327, 3344, 3383, 3409, 3537 and 4200.
   - Takeoffs at 25, 28, 2612, 2689, 2695, 2846, 2854, 3342, 3352, 3375, 3486, 3502 and 4500.

   `decode` gives all 5,000 samples. `Packet.salvage` gives the two real packets, and between them one that was never sent, of 26,770 samples from number 275,456,869,435. The report gives a false gap from 4096, fails as out of sequence at byte 66, and never gives the step from 4200 to 4500. It isn't counted as a bug, since these markers took a search to find, and chance is far less likely to do it than to fool the checksum. It matters only if someone hostile can choose the markers or readings. Should salvaging pass over a packet that lies wholly inside a good one?

## 2027-01-09, of da50de3
**No bug was found.** This review looked where the one above didn't. Three more things follow the rules as they're written, but could hurt a user.

### What was tried
- 23,000 random recordings with no flush, and with pushes and finishes whose sends failed, given both to today's code and to the code from before the flush (d44f29f). The bytes and the failures were the same every time, in a development build too. Their settings included subnormal and huge sensitivities and rates. Adding up `turn.degrees()` in floating point kept within the limits.
- One recording of 4.4 billion samples, which is 51 days and past 2^32, of a steady turn whose answer is known exactly. Every number and marker came back. Every 97th angle was compared, and the worst was 99.9% of its 0.001° limit. The last 110,000 steps were all reported.
- The package added to another project, and built as JavaScript and as WebAssembly. On 150 recordings with flushes, both gave just the native build's bytes, orientations and takeoff pitches.
- 100,000 packets that were altered and then given a right checksum. Nothing panicked, and no report had a not-a-number. A step that ends at sample 2^40 - 1 is reported, and a packet that goes further is refused.
- Each of four packets cut at every byte, with and without padding, and then sent again. The report never changed.
- One setting changed at a time, on five kinds of movement, to compare bits and times. Nothing took over a microsecond a sample. Steps' angles were compared across limits, spans, sample rates and places to flush, which found 6 and 7.
- The gaps that README.md and NOTES.md name. One gave 8. Peak speeds from `turn` are as wrong as README.md warns: 834° a second for the racewalk's 640, at limits of 0.5° and 0.1°. A shoe that restarts after one packet of standing still has that packet taken for a repeat, which loses only the standing.

### For the owner to decide, worst first
The settings and the stride are those of the review above, unless an item says otherwise.

6. **A moving foot can look perfectly still at the start of a packet, so a flush or a packet's size can change a step's angles.** Push one stride at limits of 2° and 0.5°, and report with a span of 10. The pitches are 22° and -58°, for a true 20° and -60°. Now flush after sample 160. They become 13° and -68°, and the flat sample is 166, where the foot is turning at 200° a second. Yet `flat_degrees` is exactly 0.

   It needs no flush, and happens with the default span. Take 1,000 strides at 4,000 samples a second, with four times as many readings in each part, landings at 399, takeoffs at 1599 and the same limits. For 54 steps the takeoff is more than 5° out, and the worst is 17°. Each of those has a `flat_degrees` of 0, from a pair that begins at a packet's first sample. At limits of 0.5° and 0.1° there are none.

   This differs from 1, since the foot never turns back. A packet's decoded orientation stands still for as long as the limit allows, and that beats the real stillness, where it wanders. So it can happen wherever the foot turns by less than about the limit in a span. It's the closest decoded pair, as the rule asks, and rule 9 is about the same samples. Should README.md say how long a span has to be for a given limit, or should the flat sample be chosen another way?
7. **At low sample rates, the default span leaves every step without angles.** On a minute of the made-up racewalk at 100 or 125 samples a second, none of the 95 steps has any, since 40 samples last longer than the foot is down. At 200 a second, all do. Nothing says why they're missing. With 6, a span of 40 is too long at low rates and too short at high ones. Should the default be a time, such as 40 ms?
8. **One late packet ends the report of a whole race.** Take 1,000 strides, which make 147 packets, and swap the second and third. The report gives 13 steps, says that samples 4096 to 8191 are missing, and then fails as out of sequence at the packet that has them. Losing that packet altogether would cost only its own steps. The failure is as you asked, and a caller can sort the packets first. Should a report pass over a packet that belongs in a gap that it has already given?
