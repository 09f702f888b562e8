# Reviews

## 2027-01-07, after "Take back a loss that was marked by mistake"
I read all of the library, and tried it through tests and built callers that aren't committed. I tried each gap that README.md and NOTES.md name for losses, stopped writes and the record, and lending room to stuck withdrawals. I also tried the file store under power cuts and failed syncs, sites and ranges of 2^56 blocks, the largest number of copies, odd and very long names and notes across restarts, up to 1,000 crowded sites, and steps between writes. I found two bugs. Neither is in `take_back_loss`.

Unless a case says otherwise, there's a store, and sites 0, 1 and 2 have 100 blocks each. A block is one byte, a step is 10 blocks, and a site is full at 100%. A is blocks 0..100, and is written with sevens.

### Bugs
**1. With the file store, one power cut can leave a volume that never opens again.**
- **Input.** Use `FileStore` from demo/file_store.stet, on std's `FakeDisk`. A has 2 copies, at sites 0 and 1. Set `Disk.power_loss_after = 1`, and withdraw site 0, which fails. Call `Disk.restart(1)`, and open the store.
- **Right answer.** The volume opens, with the withdrawal made wholly or not at all. That's rule 8. README.md offers this store for a real file, and asks only that a store says `done` once its work would outlast a power cut, which this one does.
- **What it did.** `open` fails with `bad_record`, and `new` with `store_in_use`. The file has every earlier entry intact, and then 35 zeros. No call gets the volume back, so no collection can be read or erased.
- **How often.** I cut the power at each of 400 points during plain writes, with 12 seeds each. 396 of the 4,800 runs ended so, at 198 of the points.
- **After a failed sync, too.** With the same A, set `Disk.syncs_before_failure = 125`, and write block 0 until that fails. Set it back to none, open the store, and withdraw site 0. Both succeed. After `Disk.restart(0)`, `open` fails with `bad_record`, though no call was cut short this time. That happened at 1 of 200 points, where the file grew past 4,096 bytes.

All of this was on the simulated disk, since I couldn't cut a real one's power.

**2. Writing unreadable blocks again, with a step after each write, takes minutes.**
- **Input.** No store, a block of one byte and the other options as default. Three sites have 10 million blocks each. One written range of a million blocks approves all three, and has 2 copies, at sites 0 and 1. Mark site 0 lost and site 1 down. Then write one random block and take one step, 40,000 times.
- **Right answer.** Under a second. The same writes and then `settle` take 0.35 s, and leave the same shortfall. README.md says that you can write between any two steps, and names only a change of rule or site as costing a new plan. Neither changes here.
- **What it did.** 381 s, in a built program. 10,000 writes took 32 s, and 20,000 took 112 s.
- **With many ranges, too.** Four roomy sites hold 100,000 written ranges of 8 blocks, each with 2 copies and approving all four. Mark site 0 lost and site 1 down, and take a step. Write the 50,000 unreadable ranges again, last first. Without steps that takes 0.3 s, including `settle`. With a step after each write, I stopped it at 450 s.

### For the owner to decide
I saw each of these. The documents allow them, but they could hurt a user.

1. **Marking the wrong site can end in wrong data, with no warning.** A has 2 copies, at sites 0 and 1. Replace site 1's disk, but mark site 0 lost, and settle. Take that back, mark site 1 lost, and settle. A reads as zeros, no disk has sevens, and there's no shortfall. Nothing in the history shows that site 0 was copied over. Should copies that were made from a site be reported when it's later marked lost?
2. **Steps erase the only real bytes of a mistaken loss, and keep empty room.** A has 1 copy, at site 0, and also approves a fourth site of 1,000 blocks. Mark site 0 down and lost, and settle. Mark it up, and settle. Site 0's copy is erased as `surplus`, so taking the loss back brings nothing back. No guardian asked for that erase, and nothing needed the room. With site 1 in place of the larger site, the empty room goes, and A comes back. NOTES.md says both that steps don't wait for a taking back, and that such room "is never given up". Should empty room always go first?
3. **A withdrawal does the same.** A has 1 copy, at site 0. Change its list to site 1, mark site 0 lost, and settle. The only bytes are erased without being copied. The ticket accepts that. Should that erase wait for the sign-off, as the withdrawal does anyway?
4. **Repeating a mistaken `mark_lost` makes it permanent.** A has 1 copy, at site 0. Mark site 0 lost twice, as a retry might, and take a loss back. That succeeds, but A still fails as lost, with all its sevens on the disk. A second taking back is refused. Should a repeat with nothing in between count as one loss?
5. **A stopped write leaves two copies relying on one disk.** A has 2 copies, at sites 0 and 1. Stop the program in a write of all of A, before any byte is sent. If site 0's disk dies in the same power cut, and is marked lost, all of A is lost, though site 1 has it untouched. Should there be a way to vouch for such a copy?
6. **An old record gives one community another's data.** A has 2 copies, at sites 0 and 1. Back up the record. Withdraw site 0, settle, and add and write a range B there. Restore the record, and open it. A reads as B's bytes, and site 0 is approved again. README.md gives the limit, but not this result. It matters more while bug 1 sends users to their backups.
7. **Two volumes on one store can undo a withdrawal.** Open A's store twice. Withdraw site 0 in one, and mark site 2 down in the other. Both succeed, and the next `open` has site 0 approved. Should the file store take a lock?
8. **A restored backup can stay at a withdrawn site.** A moves from site 0 to site 1, and a new range takes its room. Put A's sevens back at site 0, mark it lost, and settle. They're all still there, and A's withdrawal is still complete. Should room that's lost, and has no copy to repair it from, be erased too?
9. **A step after each new range is slow.** Adding 40,000 ranges in that way took 176 s, with no moves to make. README.md warns of this for changes of rule, but says only that `add_range` makes no plan.
10. **A long note is cut off when a history is printed.** Past 1,000 bytes it ends in `...`, which drops a name that's signed at the end. The event itself keeps all of it.

## 2027-01-07, a second look
I looked where the review above didn't: the file store beside a second process and behind a link, the choice of sites when room is tight, two volumes in one program, and older versions. I found three more bugs. The two above are still unfixed, and I didn't try them again. Cases start as they do above.

These found nothing wrong:
- 39,924 of the random runs in tests/rules.tests, widened to 7 sites, 10 ranges and 4 copies, with more losses and more stops.
- 5,000 random runs on this version and on the one before `take_back_loss`. They gave the same answers, and each of the older records opened here as the same volume.
- 21,500 random runs on nearly full sites, with the slowest repeated at larger sizes. All ended, and time grew about in proportion to size. Ranges that approve all of 800 sites were quick too.

### Bugs
**1. With the file store, a `new` that's refused can ruin a running volume's record, or undo a withdrawal.**
- **Input.** Use `FileStore` on a real file. A has 2 copies, at sites 0 and 1, and is unwritten. One process opens the store, writes block 0 a hundred times, withdraws site 0, and exits. Meanwhile a second calls `StoredVolume.new()` on the same file 200 times, as a setup job that retries might. Every call of the first succeeds, and every call of the second is refused. Then open the store.
- **Right answer.** It opens, with site 0 withdrawn. The restart ticket says that a refusal changes nothing, and README.md that `new` doesn't save to a store that it refuses. README.md does allow only one volume to use a store at a time, but unlike case 7 above, there's never a second volume here.
- **What it did.** In 13 of 2,000 runs, `open` failed with `bad_record`. In one more it opened with site 0 approved again, and no warning. Without the second process, all 2,000 were right.
- **To see it every time.** One refused call is enough, if it's held up. Run it under `strace -f -e inject=pwrite64:delay_enter=1500000`, and start the other process 0.4 s later. That gave `bad_record` in 3 runs of 3.

**2. With the file store behind a link, a power cut can lose the whole record.**
- **Input.** On std's `FakeDisk`, make the folder safe/, and a link volume.record to safe/volume.record, which doesn't exist yet. Sync the link's folder. Make a volume with `FileStore { path: "volume.record" }`. A has 2 copies, at sites 0 and 1. Withdraw site 0, which succeeds. Call `Disk.restart(0)`, and open the store.
- **Right answer.** It opens, with site 0 withdrawn. That's rule 8, and no call was cut short.
- **What it did.** `open` fails with `empty_store`, for which README.md says to call `new`. Every rule and history is gone, while the bytes stay at the sites. That happened with 5 of 8 seeds, and with none if there was no link, or its target already existed. I saw it only on the simulated disk.

**3. Two withdrawals go one block at a time, though both approve a site with room for all of it.**
- **Input.** The options are the defaults. Site 0 has 500,000 blocks, site 1 has 500,001, and site 2 has 50 million. A and B have 500,000 blocks each, with 1 copy, at sites 0 and 1. A third range takes 45.5 million blocks at site 2, which leaves 4.5 million free. Change A's list to sites 1 and 2, and B's to sites 0 and 2, and take steps to the end. I left the ranges unwritten, on sites that do no work.
- **Right answer.** A few moves, and a few seconds. README.md says that "a plan is short where there's plenty of room". With one block *less* at site 1, the plan has 7 moves, and takes 9,574 steps, or 2.2 s with the file store.
- **What it did.** The plan has 2 million moves. They took 2 million steps, or 316 s with the file store, and ended with no shortfall. With 44.5 million blocks in the third range, so that site 2 is under 90%, the plan has 6 moves.

### For the owner to decide
I saw each of these too. The numbers go on from the list above.

11. **Two volumes on the same sites read and erase each other's data.** Make two volumes under one `Sites` provider, with no store. The first has A, with 1 copy at site 0. Add B to the second, with 1 copy at its site 0, and B reads as sevens. Destroy B and settle, and A reads as zeros, with no shortfall. README.md says that a store can't be shared, but of sites only that a new one is taken to be blank. Should it say that they can't be shared either?
12. **A wrong path to the record looks like a first run.** A has 1 copy, at site 0. Open a `FileStore` whose path is mistyped. It makes an empty file there, and `open` fails with `empty_store`. Call `new`, as README.md says to, add the same sites, and add B at site 0. B reads as A's sevens. Should a missing file be told apart from an empty one?
13. **One call with the wrong store spoils that store, and is forgotten.** Two volumes each have a store. Withdraw site 0 in the first, with the second's store as the provider. It succeeds. The first then opens with site 0 still approved, and the second fails with `bad_record`. README.md gives the limit, but not this result. Should a volume check that a store is its own?
14. **A newcomer can keep a withdrawal pending for good.** A has 1 copy, at site 0. Change its list to site 1, which is empty. Before any step, add B, of 100 blocks with 1 copy at site 1, and settle. B has the room though it holds nothing, and A stays at the withdrawn site, with shortfalls. Should a withdrawal come before a new range's first copy?
15. **So can a short outage.** A has 1 copy at site 0, and B has 1 at site 2. Change A's list to site 1, and B's rule to 2 copies at sites 1 and 2. Mark site 0 down and settle, and then mark it up and settle. B's second copy keeps the room, and A stays at the withdrawn site, with shortfalls. NOTES.md allows that. Should a second copy give way to another range's first?
16. **A trade can add three events to a history for every block.** With the default options, site 0 has a million blocks, site 1 has one more, and site 2 has 10 million. A has a million blocks, with 2 copies at sites 0 and 2. B has a million, with 1 copy at site 1. Give A 1 copy at site 1, and B 1 at site 0, and settle. B's history has 8 events, and A's has 3,000,011, which are kept for good. The record is 72 MB. README.md warns that such a trade takes many moves, but not that guardians will have to read them. Should those events be joined?
