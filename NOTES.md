# Notes

## Open questions
SPEC.md leaves these open. Each has the answer that the program gives today.
- **Is a narrower range more specific?** No. A row names a field or it doesn't, so flights 100-109 and flights 100-199 are equally specific. If they disagree, that's reported and the longer time applies.
- **Which date does an overnight connection have?** The local date of its arrival.
- **Can a row that names many fields beat one that names a more important field?** No. The first field in the order that only one of them names decides.

## Rules that must always hold
1. My connection gets the time of the most specific row that covers it, by the declared order. An exception is never buried under a more general row.
2. Shuffling the table never changes the new answer.
3. If equally specific rows disagree, I'm told, and the longer time applies.
4. A connection with exactly the required minutes is allowed, and one with a minute less isn't.
5. Every exception whose time the old order concealed gets an example journey, and the example really shows it.
6. The comparison lists every connection that becomes possible or too tight, and no other.
7. The old answer is the C lookup's: the first row that matches.
