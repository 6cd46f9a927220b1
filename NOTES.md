# Notes

## Open questions about the spec
- **Is an exposure that a closure cuts short science, or lost?** Here it's science for the seconds that the dome was open, and the rest is lost to weather. It's classed as lost only if the dome was closed for all of it.
- **What is a proposal's time lost to weather?** Nobody exposes with the dome shut, so counting only spoiled exposures would report a closed night as no loss. Here it's each closed second that falls in the proposal's scheduled blocks or in its science exposures, counted once.
- **Is a calibration that was taken during a closure charged?** Here it is, in full, since darks, arcs and dome flats don't need the sky.
- **Does "exactly one message" forbid a correction?** Here it means one for each version of a report. A rerun mails only the people whose report has changed.
- **Who is one investigator?** Here it's one address, whatever its capitals. A person who is scheduled under two addresses gets a message at each.

## Rules that must always hold
1. The charges for a calibration frame add up to exactly its duration.
2. My share of a frame is less than a second from my exact share, by the science seconds that it served. Leftover seconds go to the largest remainders, and then to the lowest proposal id.
3. I never pay for a calibration that served none of my science. If it served nobody's, the observatory pays.
4. No second inside a closure is charged to me as science.
5. I get one message, however many proposals I hold and however often the command is run, unless my report changes.
6. My message has all of my proposals, and nobody else's.
7. If a corrected log changes my report, I'm told what changed.
