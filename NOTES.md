# Notes

## Open questions
- Should rule 16 cover a request that's sound when it comes, but is refused once the disk lets it through? Its start may have come too close by then, or an edit that was still being saved may have made its revision stale. Nothing can tell that in advance, so it's in doubt while it waits, like any sound request. So is one that gets `time_taken` or `no_room`, since a cancellation ahead of it could have let it through.

## Rules that must always hold
1. The chances of everything that one draw can give add up to exactly one.
2. If I can win something, it's listed, and its chance is never shown as zero.
3. If I'm told that I'll get something within so many draws, no run of bad luck takes longer while that release is live.
4. The odds that I'm shown come from the tables that are live at that moment.
5. What was live stays on record as it was, and nobody can backdate a release.
6. Only a producer decides what goes live, and players see nothing before it does.
7. The tables that go live are the ones that the designer wrote, with everything that the running events replace.
8. Every reward that a guarantee shows me is one that this treasure's live tables can give, and every reward that they can give and that resets my counter is shown. A release that an earlier build saved keeps its longer lists.
9. While the service runs, what a public route has told me was live stays on record, whatever its clock does. After a restart, rule 5 depends on the clock.
10. If I'm told that a featured reward comes within so many draws, no bad luck takes longer while that release is live, whatever my counters and its events do.
11. The chances and waits that I'm shown for a banner are those of a game server that draws as README.md says.
12. Asking for fewer `places` changes only how percentages are written. I get the same release, times, rewards, fractions and waits.
13. With no `places`, or with 6, I get the figures as they were published, whatever anyone else has asked for.
14. Whenever the team is shown a release, it's told which one replaces it. Players learn nothing of that one but its start.
15. While a change in doubt keeps the live odds from players, the health check fails.
16. A request that could never work doesn't keep the live odds from players, or fail the health check. That's canceling a release that's unknown or too close to its start, and releasing a missing draft, a wrong revision, a flawed design, or with a start that's too soon.

## Other rules
- A release is the whole game's tables, and replaces the one before it, along with that one's events. A release that's already scheduled still starts after a newer, more urgent one, unless it's canceled. To roll back, release the old design again.
- A release's `replaced_by` is the one that starts next after it, as the schedule stands at that request, even if both are past. A repeat with an idempotency key gets its first answer, and so the `replaced_by` of that time.
- Rules 3 and 10 are about a `within_draws`. One reward's `longest_wait` holds only while the live tables stay as they are, even if it's featured.
- A guarantee is promised while its release is live. The producer may change or drop it in the next one.
- A release may have no treasures, which is how to take them all down.
- The live tables are public, like their odds. Game servers have no separate way in.
- Two releases can't start at the same moment. A release is a copy, so editing or deleting its draft doesn't change it.
- Every request that reads the schedule or makes a change moves the service's time on, even if it's then refused. A health check doesn't. `edited_at` and `scheduled_at` follow that time. While it stands still, so does the default start, so a second release with no `starts_at` gets `time_taken`. Give it a start, or cancel the first.
- An event runs from `starts_at` until just before `ends_at`. It replaces whole tables, which have to exist, and can't otherwise change a treasure or a guarantee. Events may overlap unless they replace the same table.
- A draft may be saved with flaws. Its preview and its release are refused if any combination of its events has one, even a combination that's already past.
- A table that leads back to itself is refused, since such a draw has no last step.
- A table that no treasure can reach isn't checked or published. That's where to keep one that only an event calls.
- A design's guarantee can't list a reward that its treasure never gives, with or without events. What its featured table gives counts.
- A ramp starts after at least 1 miss, and fewer than its guarantee's. Its `step` is 1 to 10,000. A featured part has 1 to 1,000 rewards, and `after_losses` is 1 to 10. A draft that breaks one of these can't be saved.
- The featured rewards must all be among the guarantee's, and the featured table must give only featured rewards. Otherwise the flaw is `broken_guarantee`.
- Players see when the next change is due, but not what it is.
- Percentages are published with six places, and beyond those read "<0.000001%" or ">99.999999%". Waits have two places, and beyond 10^15 read ">1000000000000000". A half rounds up.
- The odds routes and a draft's preview take `places`, from 0 to 6, and round each published percentage by itself. One that would become 0%, or 100% without being certain, reads as a bound in that many places: "<0.01%" or ">99.99%" with two, and "<1%" or ">99%" with none. Every other route ignores `places`, even a bad one.
- Some rewards need a counter from earlier: one that only the guarantee's table gives, if ordinary draws never miss, and one that only the featured table gives, if a new player can never lose. Such a reward is listed, with null for its averages.
- Names are 1 to 64 of a-z, 0-9, - and _. A reward is just a name, so "100 gold" and "nothing" are rewards like any other. Weights are whole numbers from 1 to 1,000,000,000.
- A draft has at most 1 MiB, 500 tables of 5,000 entries, 100 treasures and 50 events. A guarantee has at most 1,000 rewards and 1,000 misses. There are at most 1,000 drafts.
- Drafts together may take a tenth of the server's memory limit, and releases a quarter. A save that would pass its share gets 507 `no_room`. An edit that doesn't grow a draft is always taken, and so is a removal.
- Releases are kept forever. When their share is full, the answer is more memory, even to roll back.
- Only the ratios of a table's weights count. Multiplying them all by one number changes neither the odds nor whether the design is accepted, and they're published as written.
- A design gets `too_large` if its nested tables need a common denominator of over 1,024 bits, or its odds are too much work (src/budget.stet). That allows some 175,000 listed rewards, over all treasures and combinations of events, where each published entry counts as a third of one. It's fewer with large weights, deep nesting, long guarantees, long ramps or featured rewards. With 50 weekly events, that's 25 treasures of 100 rewards, each with a guarantee.
- A release of 20 such treasures and 50 events takes about 47 MB of memory, and the largest take up to 120 MB. Making one needs a `STET_MEMORY` of 384M, or 1G for the largest.
- If saving a release or its cancellation takes longer than the 10 seconds' notice, the public routes answer 503 `schedule_changing` about the moments that it could alter, until it's saved. They do the same if the disk fails during that save (503 `unsure`), until the disk works again. A restart doesn't help, since the server won't start on that disk. The team's list of releases still answers meanwhile, but only then does it show for sure whether the change was made, and which release is `live`.
- A refusal under rule 16 may still wait for the disk.
