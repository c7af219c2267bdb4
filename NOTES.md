# Notes

## Rules that must always hold
1. I'm told that an issue is available only if some holding includes it.
2. Combining holdings never closes a real gap, and never loses an issue that the library has.
3. I'm never sent to online access for an issue that's still under its embargo.
4. Two journals are never joined because their titles are alike. Only ISSNs join records.
5. A holding that can't be interpreted is never guessed at or dropped. It's quoted for a librarian.
