# Notes

## Open questions about the spec
- **What overloads a receiver?** The spec doesn't say. Here it's the combined power of every radio
  that it hears, all sending at once, which is the safer reading. So two signals that are each 2 dB
  under the limit are an overload.
- **What if the nearest setting would overload a receiver?** Both rules are kept: the request is
  refused and no relay moves. The rack doesn't quietly pick a setting that's further away.
- **Which attenuator moves when a path has several?** A shared one moves only when the less shared
  ones can't reach the loss, even if moving it would get a little nearer.

## Rules that must always hold
1. My receivers are never overloaded, not even between two relay clicks.
2. An attenuator uses the nearest setting that it can make, and a tie goes to more loss.
3. The loss that I'm told is the exact sum of the path's parts, with the relays as they really are.
4. When my request changes another path, I'm shown that path.
5. A request that's refused moves no relay.
6. My walk passes through each room on time, and nobody else's request changes its paths meanwhile.
