# Reviews

## 2027-01-09, at cf33681

**No bug found.**

### What I tried
All of this was on the built server, except the clock, for which I ran the project's own simulations.
- **The odds.** Some 13,500 generated designs (27,500 editions) with nested tables, ramps, featured rewards, overlapping events, weights from 1 to 10^9 and every `places`. Each preview matched a separate exact model of README.md's "What a game server has to do", in every fraction, percentage, average and longest wait.
- **Odd input.** Misspelled and repeated fields, odd weights and names, bad `places` and `at`, leap seconds, offsets, times finer than a millisecond, and years from 0 to 10000. `?at=` with a reply's `since` got that same reply, before and after a restart.
- **Callers.** Strangers and designers on routes that aren't theirs, repeats with an idempotency key, and 16 edits or releases at once.
- **Size.** Fifteen shapes of design, each grown to about the largest that's accepted, then previewed, released and read. The slowest of those calls took 1.3 s. Servers that were filled with releases at `STET_MEMORY=512M` and `4G` started again.
- **The data.** `kill -9` among eight writers, a file that can't grow, a second server on the same folder, a linked folder, one replaced while in use, files cut short or removed, and a store that the first build (0457953) wrote.

### Gaps for the owner to decide
README.md or NOTES.md names each of these, so I don't count them as bugs. Each could hurt a user.
1. **A release that's already scheduled undoes an urgent one, with no warning.** Schedule a chest with no guarantee for 14 seconds from now, then release README.md's chest with the default start. That gets a plain 201, and is live for about 4 seconds. Then the older release replaces it, and the guarantee is gone, however far a player's counter had got. Should the reply name the release that will replace it?
2. **A clock that runs fast shows a release early, and a restart then forgets that.** With the clock a year ahead for one request, a release due in 30 days is public, and stays live once the clock is put right. After a restart the earlier one is live again, and the one that players saw can be canceled, which leaves no record of it.
3. **Strangers can hold up game servers.** With `STET_MEMORY=512M` and a 20 MB `/tables`, 12 connections that didn't read their replies got everyone else a 503 on `/tables` and `/odds` for some 8 seconds. README.md's buffering proxy answers that, but not plain load: 64 callers who kept asking for that release's `/odds` delayed `/live` by up to 6.5 s (1.8 s at `4G`). Should the proxy limit rates too?
4. **A journal that's cut short after a crash loses what was live.** Let two releases go live, `kill -9`, and cut `state.1` inside the second. The server starts, logs that it removed an incomplete line, and then says that the first release was live at the second's start. After a clean stop, it refuses to start on the same damage. The proofs trust the store, and README.md says nothing of backups.
5. **A full server can't roll back.** At `512M`, the fourth release of 20 MB gets 507 `no_room`. A rollback is another release, and those that have started are never removed.
6. **Saved releases can still advertise what can't be won.** The one in src/earlier-build/data promises "phoenix", "dragon" or "yeti" while its tables give only the dragon, until it's released again.
7. **`places` can send a bound where the ticket asks for rounding.** Weights of 4 and 996 with `places=0` read "<1%" and ">99%". The ticket's rule gives "0%" and "100%", but SPEC.md rules out the first. This is NOTES.md's open question.
