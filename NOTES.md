# Notes

## Open questions about the spec
- **Who confirms a reading?** The spec doesn't say. A confirmation changes what every colleague sees
  first, so only seniors confirm.
- **May a colleague ask for just one variety?** That could hide a reading that differs in an
  important meaning, so no. A word is read in every variety, and each reading names its own.
- **What if a word has too many readings to send?** Part of the list could hide the one that changes
  the testimony, so the word is refused, and none is shown.

## Rules that must always hold
1. Every reading I'm shown spells my word, letter for letter.
2. A reading follows one variety's rules from its root to its last suffix, and has no piece that the
   seniors didn't enter.
3. No reading is kept from me, so those that differ in an important meaning are shown together.
4. If two readings differ in a meaning that the seniors marked as important, I'm told so.
5. A word that can't be completed is reported as unknown, and never guessed at.
6. Confirmed readings come first, and never push another out.
7. Only seniors change the rules or confirm a reading.
