# Notes

## Rules that must always hold
1. No byte of our collection is written to a site that we don't approve at that moment, even briefly.
2. We're told that a withdrawal is complete only when that site has erased all that it held of ours, and every disk that it lost with room for our data has been signed off. A loss that hasn't been taken back still needs its sign-off.
3. We read back what we last wrote, or get an error. We never get old data, or another community's, even from a lost disk once the volume has been told of it, unless that loss is taken back.
4. No move, repair or withdrawal erases the last good copy of our data.
5. If our approved sites lack room, we're told by how much, and our list stands. If moves can make room, they're made, with two exceptions: withdrawals that wait on each other's room may stick, and room for unreadable blocks is never made by erasing what rule 13 keeps. The shortfall is then reported, and nothing is lost.
6. Our history names every site that has held any of our data.
7. Empty room that's held for unreadable blocks never keeps our copies from being made.
8. Whenever the program stops or the power is cut, our volume opens again from its store, keeps all of these rules, and has forgotten no call that returned.
9. The store never gets any of our collection's contents.
10. A record with a changed byte never opens as a different volume.
11. Taking a loss back removes nothing from our history.
12. A refused creation or opening changes nothing on the disk.
13. Steps keep what only taking a loss back could restore, unless our rule or another copy needs it gone. Room for other unreadable blocks isn't another copy. Those blocks get a `no_room` shortfall, and may be unwritable, until the loss is taken back or signed off.

## Other rules

### Ranges and withdrawals
- **New ranges.** A range takes its room whether or not it's written. Blocks that have never had room read as zeros. A destroyed range's block numbers aren't used again.
- **Waiting ranges.** A range is waiting for a first approved copy if it approves any site, and has blocks that have never had room, or that are at a withdrawn site and have no room at an approved one that's up.
- **Withdrawn copies.** One is erased once it's been replaced. It goes sooner if an approved copy is up to date, and either its site's room is needed or it can't be replaced, and the missing copies are then reported. If it's the only up-to-date copy and no approved site has room, it stays, with a shortfall, unless the guardians call `destroy`. Until it's erased, a withdrawn copy is read if no approved one can be.
- **Pending withdrawals.** Only the site's own answer to an erase counts, so a withdrawal from a site that never comes back stays pending. Approving the site again calls it off.
- **Histories.** One gives the order of each block's events, and no times. A move's steps are joined into one event, so events about different blocks may be out of order.
- **Who may change a rule.** The package records who the guardians are, and the program that imports it has to check that a change comes from them.

### Room
- **Copies.** A place in the guardians' list is one site, and two copies of a block are never at the same site. Repair starts at the first step after a site goes down. If the site comes back, copies beyond the rule's number are erased.
- **Full sites.** A site is full at 90% unless `full_percent` says otherwise. It then sheds data to approved sites that aren't full, apart from what rule 13 keeps, but it's filled to the last block before a shortfall is reported.
- **Turns at scarce room.** Among first copies, blocks that are leaving a site where another's first copy could go come first. Room for unreadable blocks is given after every copy that can be made. Once they're written again they take their turn like any others, though if there's room for all, their other copies may wait for the moves that were already planned.
- **Empty room.** Room that's given to unreadable blocks, or taken for a copy whose source then fails to answer, is empty until something may have reached it, even in part. A write that its site answers with `down` reaches nothing, but one that the program stopped just before sending may have. While its blocks can't be read, empty room is erased and given up for any copy that has no other room, though that leaves them unwritable. It isn't given up for other unreadable blocks, or to relieve a full site.
- **Other room of unreadable blocks.** It's never given up, but it can move to another approved site to make way, even into the place of its own empty room. The new room is empty, and can then be given up. If rule 13 keeps what the room holds, it moves only for a copy that no other moves, early erasures or giving up of empty room would make room for. That may be any copy, even a second one or a new range's, and it gets the chain of moves that erases the fewest such copies.

### Writes
- **Unwritable blocks.** A write needs one approved copy to succeed. So blocks that have no room, or whose copies are all withdrawn or down, can't be written until steps have given them approved room.
- **Torn and stopped writes.** The up-to-date copy that a stopped write keeps is one that could be read, if there is any. For taking a loss back, a copy has missed a torn or stopped write if it may now differ from the one that's read. If the blocks are lost at several sites, the copies that the write never reached can still be brought back, or else the one at the lowest-numbered site.
- **Torn and stopped steps.** A copy that a step may have partly made or erased isn't up to date. A repair doesn't keep a lost copy from being brought back, though, since it sends the bytes that are there already.

### Losses
- **Lost blocks.** They fail to read until they're written again, or their loss is taken back. Losing a disk doesn't count as erasing it. A range has the loss even if it's destroyed, or its room there wasn't up to date.
- **Scrubbing.** A copy waits only for the scrubbing of the room that it needs, and the rest is scrubbed after every other move. Room that's waiting counts as free.
- **Sign-offs.** One covers a site's earlier losses only, and may come before or after the withdrawal and the erase. Reads, writes and repairs never wait for one, except as rule 13 says. Any note but an empty one is accepted. A withdrawal that lacks a sign-off has a shortfall for it, even while it's still pending. That counts each block that the lost disks had room for, once.
- **Taking a loss back.** That can be done even if no range had room at the site. A copy that's brought back follows its range's rule as it is now, so it may be withdrawn or surplus, and a destroyed range gets none back. One that has missed a write, or may have been partly erased, isn't brought back even if there's no other.

### The store
- **Creating and opening.** If a creation is cut short after the store has taken all of its first save, the store holds that volume, and doesn't count as empty. Opening finishes or drops a save that was torn, and makes sure that the rest will outlast a power cut, so it writes to the store unless it refuses. To the file store, a path with no file is an empty store, even if its folder is missing too.
- **Calls that fail.** One that fails for any reason but the store's has still returned, so what it did is on record, such as finding a site down.
- **A store that fails.** That goes unnoticed until a call has something to record, so most reads, and writes to a single up-to-date copy, work until then. Afterward, even a call that would have done nothing or been refused fails with `store_failed`. `range`, `site`, `locations` and `plan` still answer, and may show what the failed call did, but never a change of rule, a loss, a sign-off or a taking back that isn't on record.
