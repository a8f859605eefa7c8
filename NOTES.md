# Notes

## Open questions
SPEC.md is a short brief. These are the readings that were chosen, and the owner may want others.
- **Who finds ground contact?** The caller does, and marks the sample as a landing or a takeoff. The package doesn't detect contact from the gyroscope.
- **What do the extra bits around contact buy?** A second, tighter angle, which holds from a chosen number of samples before each marker to a chosen number after it.
- **What is "restartable"?** Decoding can start at any packet, with nothing from the others. An encoder that loses power starts a new recording.
- **How are the original readings added up?** Each is taken as a steady turn about the sensor's own axes for one sample, starting from no rotation. The sensor's bias isn't removed.

## Rules that must always hold
1. At every sample, the decoded foot angle is within my chosen angle of the one from the original readings, however long the recording is.
2. Just before and after a contact marker, it's within my tighter contact angle.
3. Every sample comes back once and in order, and every contact marker comes back on exactly its own sample.
4. No movement is too violent to record. It only takes more bits.
5. A lost or damaged packet costs me only its own samples, and is never passed off as good data.
6. Recording and decoding take the same memory however long the walk is, and no packet is larger than I asked for.
