# Notes

## Open questions about the spec
- **What if the only copy is at a site that has lost approval, and no approved site has room?** The copy stays, nothing more is written to it, and the withdrawal stays pending with a shortfall. Erasing it can't be undone, so that takes the guardians' own call to `destroy`.
- **What if there's room for some of the copies, but not all?** The withdrawal wins. The old copy is erased once one approved copy is up to date, and the missing ones are reported.
- **What if a withdrawn site never comes back?** Its withdrawal stays pending. Only the site's own answer to an erase counts.
- **Who may change a rule?** The package records who the guardians are, and the program that imports it has to check that a change comes from them.

## Rules that must always hold
1. No byte of our collection is written to a site that we don't approve at that moment, even briefly.
2. We're told that a withdrawal is complete only when that site has erased all that it held of ours.
3. We read back what we last wrote, or get an error. We never get old data, or another community's.
4. No move, repair or withdrawal erases the last good copy of our data.
5. If our approved sites lack room, we're told by how much, and our list stands. If moves can make room, they're made.
6. Our history names every site that has held any of our data.
