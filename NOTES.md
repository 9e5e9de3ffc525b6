# Notes

## Open questions about the spec
- **Does the grown son go on his parents' envelope?** The spec doesn't say, and an address alone
  mustn't merge anyone. He keeps his own envelope, and the families are asked.
- **How many people is "and family"?** The spec gives no number. One to four are assumed, and the
  printer can change that.
- **Does one person's invitation extend to everyone on the envelope?** Taken as no, unless it was
  made to "and family". The envelope gets the card, with a note of whom it's for.
- **Which honorific is printed if the two lists disagree?** One list's wording is printed whole, and
  the families are asked which. Two wordings are never mixed.

## Rules that must always hold
1. Every named guest is on exactly one envelope.
2. Nobody loses an invitation to a ceremony, whichever family made it.
3. Two people are never taken for one just because they share a surname or an address.
4. Honorifics are printed as a family wrote them.
5. The number of insert cards for a ceremony is the number of envelopes that need one.
6. However the families settle who is who, the headcount stays within the range that they were given.
