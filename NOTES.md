# Notes

## Open questions
- **What is "keeping up"?** Here a worker keeps up on a car by finishing it before it leaves her space. She may start the next one late, as long as she finishes that one in her space too. To allow no carry-over at a station, make it as long as the distance between cars.
- **Does anyone help after an overrun?** Here nobody does, and the line doesn't stop. Every unfinished second goes on to the next car, and the next station isn't held up.
- **Does the sequence repeat?** Here it runs once, and every worker starts it on time. A station can pass and still end the sequence behind. The board and the work sheet then say so.
- **Which language?** The plant is in Mexico, but the brief is in English, and so is the program. Names may be in any language.

## Rules that must always hold
1. A task never comes before its prerequisites, whether at an earlier station or earlier at the same one.
2. A task is never at a station that lacks a fixed tool that it needs.
3. Moving tasks never changes a model's total work in seconds.
4. A station passes only if it keeps up on every car in the sequence.
5. A move that breaks no rule is allowed, and one that's refused changes nothing.
6. Saving never damages my plan, or overwrites what someone else has changed in it.
