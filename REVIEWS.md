# Reviews

## 2027-01-07, after "Take back a loss that was marked by mistake"
I read all of the library, and tried it through tests and built callers that aren't committed. I tried each gap that README.md and NOTES.md name for losses, stopped writes and the record, and lending room to stuck withdrawals. I also tried the file store under power cuts and failed syncs, sites and ranges of 2^56 blocks, the largest number of copies, odd and very long names and notes across restarts, up to 1,000 crowded sites, and steps between writes. I found two bugs. Neither is in `take_back_loss`.

Unless a case says otherwise, there's a store, and sites 0, 1 and 2 have 100 blocks each. A block is one byte, a step is 10 blocks, and a site is full at 100%. A is blocks 0..100, and is written with sevens.

### Bugs
**1. With the file store, one power cut can leave a volume that never opens again.**
- **Input.** Use `FileStore` from demo/file_store.stet, on std's `FakeDisk`. A has 2 copies, at sites 0 and 1. Set `Disk.power_loss_after = 1`, and withdraw site 0, which fails. Call `Disk.restart(1)`, and open the store.
- **Right answer.** The volume opens, with the withdrawal made wholly or not at all. That's rule 8. README.md offers this store for a real file, and asks only that a store says `done` once its work would outlast a power cut, which this one does.
- **What it did.** `open` fails with `bad_record`, and `new` with `store_in_use`. The file has every earlier entry intact, and then 35 zeros. No call gets the volume back, so no collection can be read or erased.
- **How often.** I cut the power at each of 400 points during plain writes, with 12 seeds each. 396 of the 4,800 runs ended so, at 198 of the points.
- **After a failed sync, too.** With the same A, set `Disk.syncs_before_failure = 125`, and write block 0 until that fails. Set it back to none, open the store, and withdraw site 0. Both succeed. After `Disk.restart(0)`, `open` fails with `bad_record`, though no call was cut short this time. That happened at 1 of 200 points, where the file grew past 4,096 bytes.

All of this was on the simulated disk, since I couldn't cut a real one's power.

**2. Writing unreadable blocks again, with a step after each write, takes minutes.**
- **Input.** No store, a block of one byte and the other options as default. Three sites have 10 million blocks each. One written range of a million blocks approves all three, and has 2 copies, at sites 0 and 1. Mark site 0 lost and site 1 down. Then write one random block and take one step, 40,000 times.
- **Right answer.** Under a second. The same writes and then `settle` take 0.35 s, and leave the same shortfall. README.md says that you can write between any two steps, and names only a change of rule or site as costing a new plan. Neither changes here.
- **What it did.** 381 s, in a built program. 10,000 writes took 32 s, and 20,000 took 112 s.
- **With many ranges, too.** Four roomy sites hold 100,000 written ranges of 8 blocks, each with 2 copies and approving all four. Mark site 0 lost and site 1 down, and take a step. Write the 50,000 unreadable ranges again, last first. Without steps that takes 0.3 s, including `settle`. With a step after each write, I stopped it at 450 s.

### For the owner to decide
I saw each of these. The documents allow them, but they could hurt a user.

1. **Marking the wrong site can end in wrong data, with no warning.** A has 2 copies, at sites 0 and 1. Replace site 1's disk, but mark site 0 lost, and settle. Take that back, mark site 1 lost, and settle. A reads as zeros, no disk has sevens, and there's no shortfall. Nothing in the history shows that site 0 was copied over. Should copies that were made from a site be reported when it's later marked lost?
2. **Steps erase the only real bytes of a mistaken loss, and keep empty room.** A has 1 copy, at site 0, and also approves a fourth site of 1,000 blocks. Mark site 0 down and lost, and settle. Mark it up, and settle. Site 0's copy is erased as `surplus`, so taking the loss back brings nothing back. No guardian asked for that erase, and nothing needed the room. With site 1 in place of the larger site, the empty room goes, and A comes back. NOTES.md says both that steps don't wait for a taking back, and that such room "is never given up". Should empty room always go first?
3. **A withdrawal does the same.** A has 1 copy, at site 0. Change its list to site 1, mark site 0 lost, and settle. The only bytes are erased without being copied. The ticket accepts that. Should that erase wait for the sign-off, as the withdrawal does anyway?
4. **Repeating a mistaken `mark_lost` makes it permanent.** A has 1 copy, at site 0. Mark site 0 lost twice, as a retry might, and take a loss back. That succeeds, but A still fails as lost, with all its sevens on the disk. A second taking back is refused. Should a repeat with nothing in between count as one loss?
5. **A stopped write leaves two copies relying on one disk.** A has 2 copies, at sites 0 and 1. Stop the program in a write of all of A, before any byte is sent. If site 0's disk dies in the same power cut, and is marked lost, all of A is lost, though site 1 has it untouched. Should there be a way to vouch for such a copy?
6. **An old record gives one community another's data.** A has 2 copies, at sites 0 and 1. Back up the record. Withdraw site 0, settle, and add and write a range B there. Restore the record, and open it. A reads as B's bytes, and site 0 is approved again. README.md gives the limit, but not this result. It matters more while bug 1 sends users to their backups.
7. **Two volumes on one store can undo a withdrawal.** Open A's store twice. Withdraw site 0 in one, and mark site 2 down in the other. Both succeed, and the next `open` has site 0 approved. Should the file store take a lock?
8. **A restored backup can stay at a withdrawn site.** A moves from site 0 to site 1, and a new range takes its room. Put A's sevens back at site 0, mark it lost, and settle. They're all still there, and A's withdrawal is still complete. Should room that's lost, and has no copy to repair it from, be erased too?
9. **A step after each new range is slow.** Adding 40,000 ranges in that way took 176 s, with no moves to make. README.md warns of this for changes of rule, but says only that `add_range` makes no plan.
10. **A long note is cut off when a history is printed.** Past 1,000 bytes it ends in `...`, which drops a name that's signed at the end. The event itself keeps all of it.
