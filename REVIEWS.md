# Reviews

## 2027-01-09, at cf33681

**No bug found.**

### What I tried
All of this was on the built server, except the clock, for which I ran the project's own simulations.
- **The odds.** Some 13,500 generated designs (27,500 editions) with nested tables, ramps, featured rewards, overlapping events, weights from 1 to 10^9 and every `places`. Each preview matched a separate exact model of README.md's "What a game server has to do", in every fraction, percentage, average and longest wait.
- **Odd input.** Misspelled and repeated fields, odd weights and names, bad `places` and `at`, leap seconds, offsets, times finer than a millisecond, and years from 0 to 10000. `?at=` with a reply's `since` got that same reply, before and after a restart.
- **Callers.** Strangers and designers on routes that aren't theirs, repeats with an idempotency key, and 16 edits or releases at once.
- **Size.** Fifteen shapes of design, each grown to about the largest that's accepted, then previewed, released and read. The slowest of those calls took 1.3 s. Servers that were filled with releases at `STET_MEMORY=512M` and `4G` started again.
- **The data.** `kill -9` among eight writers, a file that can't grow, a second server on the same folder, a linked folder, one replaced while in use, files cut short or removed, and a store that the first build (0457953) wrote.

### Gaps for the owner to decide
README.md or NOTES.md names each of these, so I don't count them as bugs. Each could hurt a user.
1. **A release that's already scheduled undoes an urgent one, with no warning.** Schedule a chest with no guarantee for 14 seconds from now, then release README.md's chest with the default start. That gets a plain 201, and is live for about 4 seconds. Then the older release replaces it, and the guarantee is gone, however far a player's counter had got. Should the reply name the release that will replace it?
2. **A clock that runs fast shows a release early, and a restart then forgets that.** With the clock a year ahead for one request, a release due in 30 days is public, and stays live once the clock is put right. After a restart the earlier one is live again, and the one that players saw can be canceled, which leaves no record of it.
3. **Strangers can hold up game servers.** With `STET_MEMORY=512M` and a 20 MB `/tables`, 12 connections that didn't read their replies got everyone else a 503 on `/tables` and `/odds` for some 8 seconds. README.md's buffering proxy answers that, but not plain load: 64 callers who kept asking for that release's `/odds` delayed `/live` by up to 6.5 s (1.8 s at `4G`). Should the proxy limit rates too?
4. **A journal that's cut short after a crash loses what was live.** Let two releases go live, `kill -9`, and cut `state.1` inside the second. The server starts, logs that it removed an incomplete line, and then says that the first release was live at the second's start. After a clean stop, it refuses to start on the same damage. The proofs trust the store, and README.md says nothing of backups.
5. **A full server can't roll back.** At `512M`, the fourth release of 20 MB gets 507 `no_room`. A rollback is another release, and those that have started are never removed.
6. **Saved releases can still advertise what can't be won.** The one in src/earlier-build/data promises "phoenix", "dragon" or "yeti" while its tables give only the dragon, until it's released again.
7. **`places` can send a bound where the ticket asks for rounding.** Weights of 4 and 996 with `places=0` read "<1%" and ">99%". The ticket's rule gives "0%" and "100%", but SPEC.md rules out the first. This is NOTES.md's open question.

## 2027-01-09, at 0776873

**No bug found.** The code is the same as in the review above, so I looked where that one didn't.

### What I tried
All of this was on the built server. To move its clock and to stall or fail its disk, I ran it under a tracer that changed the answers to its system calls.
- **The clock and the disk at once.** Three producers scheduled and canceled releases at the edge of the notice, while four players read, the clock jumped both ways, and saves stalled or failed. Some 28,000 different answers that players got were the same when asked for again with `at`, before and after `kill -9`. No saved release was lost, and no canceled one came back.
- **A disk that fails and recovers.** Failed writes, syncs and undos, during a release and during a cancellation. Players were answered again within 3 s of the disk's recovery, and a restart agreed with what they were told.
- **Memory.** Limits from `64M` to `16G`, 400 callers at once on a 19 MB release, and releases that ran out of memory partway. Requests were refused, but the server stayed up and its schedule didn't stay in doubt. Four rounds of filling and emptying it gave the same room each time.
- **A large store.** With 1,000 drafts of 1 MB and 125 of the largest releases, each list took under 0.5 s, and a restart under 10 s. In a smaller one, 25 kills while the journal was being filled and rewritten lost no edit.
- **Going back a build.** The build before banners (d6bcbf0) opens today's data if it has never had a banner. Otherwise it refuses to start and does the data no harm, even if the banner was only in a draft that's since been deleted.
- **Odd requests.** Odd titles, queries, headers and page cursors, 3,000 wrong tokens, and designs with 25,000 calls to tables with huge denominators.

### More gaps for the owner to decide
The seven above still stand. README.md or NOTES.md names these too, so I don't count them as bugs.

8. **One change to the schedule on a bad disk takes the live odds down, while `/healthz` says "ok".** Fail the disk's syncs and post a release, which gets a 503. Ten seconds later `/live`, `/odds` and `/tables` give 503 `schedule_changing`, and they stay so while the disk is bad. NOTES.md says that a restart ends this, but the server won't start on that disk. If the disk only stalls on a draft's save, even canceling a release that doesn't exist has that effect until the stall ends. Should `/healthz` show it?
9. **A restart while the clock is behind lets a producer erase what was live.** Let release B replace A, fetch `/live` five minutes later, set the clock back ten minutes, and `kill -9`. After the restart A is live, canceling B gets 204, and `?at=` B's start later gives A. README.md says to wait before restarting, but a crash doesn't wait. This is gap 2 with a slow clock, and one decision could settle both.
10. **An event can take away a `longest_wait` that a player is counting on.** Give README.md's chest a guarantee of "dragon" or "yeti", and an event that makes `jackpot` just the yeti. A minute before it starts, players read that the guarantee is the dragon alone, within 50 draws, and that the dragon's `longest_wait` is 50. Once it starts that wait is null, and a player with 49 misses is guaranteed the yeti. The earlier reply's `until` is the only hint. Should the preview warn the designer, or README.md tell shops to print `until` beside a wait?
11. **`too_large` can refuse a modest game.** Twenty treasures of 100 rewards are accepted with 30 weekly events, and refused with 39, though each event changes one table and all of them are over. Separately, a table that calls 50 others is refused for needing "a denominator of over 300 digits" if each of those has two rewards of equal weight, and its own nine-digit number for that weight. Every chance there is 1/100. The designer is told in both cases, and can drop old events or use smaller weights.

## Since those reviews
The owner's ticket "Silent undoing, hidden outages and needless refusals" settled gaps 1, 7, 8 and 11. The others stand.
