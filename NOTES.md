# Notes

## Open questions about the spec
- **Is room for other unreadable blocks "another copy", for which steps may erase what taking a loss back would restore?** It isn't, since nothing can be copied there and the erase can't be undone. Those blocks get a `no_room` shortfall, and may be unwritable, until the loss is taken back or signed off. Rule 5 is read as being about room for copies.
- **What if the only copy is at a site that has lost approval, and no approved site has room?** The copy stays, nothing more is written to it, and the withdrawal stays pending with a shortfall. Erasing it can't be undone, so that takes the guardians' own call to `destroy`.
- **What if there's room for some of the copies, but not all?** The withdrawal wins. The old copy is erased once one approved copy is up to date, and the missing ones are reported.
- **What if a withdrawn site never comes back?** Its withdrawal stays pending. Only the site's own answer to an erase counts.
- **Who may change a rule?** The package records who the guardians are, and the program that imports it has to check that a change comes from them.

## Rules that must always hold
1. No byte of our collection is written to a site that we don't approve at that moment, even briefly.
2. We're told that a withdrawal is complete only when that site has erased all that it held of ours, and every disk that it lost with room for our data has been signed off. A loss that hasn't been taken back still needs its sign-off.
3. We read back what we last wrote, or get an error. We never get old data, or another community's, even from a lost disk once the volume has been told of it, unless that loss is taken back.
4. No move, repair or withdrawal erases the last good copy of our data.
5. If our approved sites lack room, we're told by how much, and our list stands. If moves can make room, they're made, with one exception: withdrawals that wait on each other's room may stick. The shortfall is then reported, and nothing is lost.
6. Our history names every site that has held any of our data.
7. Empty room that's held for unreadable blocks never keeps our copies from being made.
8. Whenever the program stops or the power is cut, our volume opens again from its store, keeps all of these rules, and has forgotten no call that returned.
9. The store never gets any of our collection's contents.
10. A record with a changed byte never opens as a different volume.
11. Taking a loss back removes nothing from our history.
12. A refused creation or opening changes nothing on the disk.
13. Steps keep what only taking a loss back could restore, unless our rule or another copy needs it gone.

## Other rules
- A place in the guardians' list is one site, and two copies of a block are never at the same site.
- A rule is never refused for lack of room, even if it approves fewer sites than it asks for copies, or none.
- A range takes the blank room that's free when it's added, whether or not it's written. Blocks that have never had room read as zeros, and can't be written yet.
- While any range is waiting for room for a first approved copy, a new range gets only its own first copy at once, and steps make the rest. A range is waiting if it approves any site, and has blocks that have never had room, or that are at a withdrawn site and have no room at an approved one that's up.
- Ranges can't overlap, and a destroyed range's block numbers aren't used again.
- A write needs one approved copy to succeed. So blocks whose copies are all withdrawn or down can't be written until steps have given them approved room.
- Until it's erased, a withdrawn copy is read if no approved one can be.
- A withdrawn copy is erased once it's been replaced. It goes sooner if an approved copy is up to date, and either its site's room is needed or it can't be replaced.
- Approving a site again calls off its pending withdrawal.
- Repair starts at the first step after a site goes down. If the site comes back, copies beyond the rule's number are erased.
- When room is scarce, every range's first copy comes before any range's second. No range gives up an approved copy for another.
- Among first copies, blocks that are leaving a site where another's first copy could go come first.
- Room for lost or unreachable blocks isn't a copy, so it's given after every copy that can be made. Once they're written again, they take their turn like any others. If there's room for all, their other copies may wait for the moves that were already planned.
- That room is empty until something reaches it, even in part. A write that its site answers with `down` reaches nothing. Room is empty too if it was taken for a copy whose source then failed to answer.
- Room isn't empty if the program stopped just as it was to be sent something, since the record can't say whether the site got any of it.
- While its blocks can't be read, empty room is erased and given up for any copy that has no other room, though that leaves them unwritable. It isn't given up for other unreadable blocks, or to relieve a full site.
- Other room of unreadable blocks is never given up, but it can be moved to another approved site to make way, as far as rule 13 allows. Nothing can be copied there, so the new room is empty, and can then be given up. It may even move into the place of its own empty room.
- No room is kept for a withdrawal whose only copy is at a site that's down, so another range's second copy can take it. The withdrawal may then have no room when its site comes back, which is reported.
- A site is full at 90% unless `full_percent` says otherwise. It then sheds data to approved sites that aren't full, apart from what rule 13 keeps, but it's filled to the last block before a shortfall is reported.
- Lost blocks fail to read until they're written again, or their loss is taken back. Losing a disk doesn't count as erasing it.
- After `mark_lost`, steps scrub (erase) all of the site's free room that the volume has ever used, and none of it is given out until then. A copy waits only for the room that it needs, and the rest is scrubbed after every other move. Room that's waiting counts as free.
- What a site once confirmed as erased still counts as erased, even if a backup brings it back.
- A loss goes into the history of every range that has room at the site, up to date or not, destroyed or not.
- A sign-off covers a site's earlier losses only, and may come before or after the withdrawal and the erase. Reads, writes and repairs never wait for one. Any note but an empty one is accepted.
- Taking a loss back makes the site's copies up to date again if they were when it was marked, and have missed no write since. A torn or stopped write counts as missed if the copy may now differ from the one that's read. A torn or stopped repair doesn't spoil the copy, since it sends the bytes that are there already.
- A copy that's brought back follows its range's rule as it is now. So it may be withdrawn or surplus, and a destroyed range gets none back.
- A copy that has missed a write, or may have been partly erased, isn't brought back even if there's no other.
- If a write is torn or cut short while its blocks are lost at several sites, the copies that it never reached can still be brought back, or else the one at the lowest-numbered site.
- A copy needs the room of one that could be brought back only if no other moves, early erasures or giving up of empty room would do. Any copy may need it, even a second one or a new range's. The room then moves to another approved site, by the chain of moves that erases the fewest such copies.
- A loss can be taken back even if no range had room at the site. One that was recorded by a version without `take_back_loss` can't be, and is refused with `no_loss_to_take_back`.
- A withdrawal that lacks a sign-off has a shortfall for it, even while it's still pending. That counts each block that the lost disks had room for, once.
- A history gives the order of each block's events, and no times. A move's steps are joined into one event, so events about different blocks may be out of order.
- Adding a site or a range, changing a rule, destroying, marking a site, signing off and taking a loss back are each on record wholly or not at all.
- If a volume's creation is cut short after the store has taken all of its first save, the store holds that volume, and doesn't count as empty.
- A write that's cut short leaves each byte old or new. The blocks that it was sending keep one up-to-date copy, which is one that could be read if there is any, and steps repair the others.
- A step that's cut short may be made again. Room that it may have sent anything to is in the history, and a copy that it may have partly made or erased isn't up to date.
- A call that fails for any reason but the store's has still returned, so what it did is on record, such as finding a site down.
- Once the store has failed, every read, write, step and change fails with `store_failed`, even one that would have done nothing or been refused. `range`, `site`, `locations` and `plan` still answer, and may show what the failed call did, but never a change of rule, a loss, a sign-off or a taking back that isn't on record.
- A store that's down goes unnoticed until a call has something to record, so most reads, and writes to a single up-to-date copy, work until then.
- Damaged and foreign records are refused with the same problem. Opening finishes or drops a save that was torn, and makes sure that the rest will outlast a power cut, so it writes to the store unless it refuses.
- To the file store, a path with no file is an empty store, even if its folder is missing too.
