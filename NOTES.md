# Notes

## Rules that must always hold
1. The chances of everything that one draw can give add up to exactly one.
2. If I can win something, it's listed, and its chance is never shown as zero.
3. If a guarantee tells me that one of its rewards, or a featured one, comes within so many draws, no run of bad luck takes longer while that release is live, whatever my counters and its events do.
4. The chances and waits that I'm shown are those of a game server that draws as README.md says, from the tables that are live at that moment.
5. What was live stays on record as it was, and nobody can backdate a release. While the service runs, that holds of all that a public route has told me, whatever the clock does. After a restart, it depends on the clock.
6. Only a producer decides what goes live. Players see nothing of a release or an event before it starts, except when the next change is due.
7. The tables that go live are the ones that the designer wrote, with everything that the running events replace.
8. Every reward that a guarantee shows me is one that this treasure's live tables can give, unless an earlier build saved the release. Every reward that they can give and that resets my counter is shown.
9. `places` changes only how the percentages in my own reply are written. I get the same release, times, rewards, fractions and waits, and with no `places`, or with 6, the figures as they were published.
10. Whenever the team is shown a release, it's told which one replaces it.
11. While a change in doubt keeps the live odds from players, the health check fails.
12. A request that could never work doesn't keep the live odds from players, or fail the health check. That's canceling a release that's unknown or too close to its start, and releasing a missing draft, a wrong revision, a flawed design, or with a start that's too soon.
13. A request that's sound when it comes stays in doubt while it waits for the disk, even if it's refused in the end. By then its start may be too close, or its revision stale. One that gets `time_taken` or `no_room` counts as sound, since a cancellation ahead of it could have let it through.

## Other rules

### Designs
- Names are 1 to 64 of a-z, 0-9, - and _. A reward is just a name, so "100 gold" and "nothing" are rewards like any other. Weights are whole numbers from 1 to 1,000,000,000.
- A draft has at most 1 MiB, 500 tables of 5,000 entries, 100 treasures and 50 events, and a title of 1 to 200 characters. A guarantee has at most 1,000 rewards and 1,000 misses.
- A ramp starts after at least 1 miss, and fewer than its guarantee's. Its `step` is 1 to 10,000. A featured part has 1 to 1,000 rewards, and `after_losses` is 1 to 10.
- A draft that breaks one of those limits, or has a field with an unknown name, can't be saved. It may be saved with flaws. Its preview and its release are refused if any combination of its events has one, even a combination that's already past.
- An event runs from `starts_at` until just before `ends_at`. It replaces whole tables, which have to exist, and can't otherwise change a treasure or a guarantee. Events may overlap unless they replace the same table.
- A table that leads back to itself is refused, since such a draw has no last step.
- A table that no treasure can reach isn't checked or published. That's where to keep one that only an event calls.
- A design's guarantee can't list a reward that its treasure never gives, with or without events. What its featured table gives counts.
- The featured rewards must all be among the guarantee's, and the featured table must give only featured rewards. Otherwise the flaw is `broken_guarantee`.

### Odds
- Beyond six places, a percentage reads "<0.000001%" or ">99.999999%". An average wait has two places, and beyond 10^15 reads ">1000000000000000". A half rounds up in both.
- Some rewards need a counter from earlier: one that only the guarantee's table gives, if ordinary draws never miss, and one that only the featured table gives, if a new player can never lose. Such a reward is listed, with null for its averages.
- A route that doesn't take `places` ignores even a bad one.

### The schedule
- Editing or deleting a draft doesn't change a release that was made from it.
- A release may have no treasures, which is how to take them all down.
- Two releases can't start at the same moment.
- A release's `replaced_by` goes by the schedule as it stands at that request, even if both releases are past. A repeat with an idempotency key gets its first answer, and so the `replaced_by` of that time.
- Every request that reads the schedule or makes a change moves the service's time on, even if it's then refused. A health check doesn't. `edited_at` and `scheduled_at` follow that time. While it stands still, so does the default start, so a second release with no `starts_at` gets `time_taken`. Give it a start, or cancel the first.
- If the disk fails while a release or a cancellation is being saved, the producer gets 503 `unsure`. The team's list of releases still answers while a change is in doubt, but only afterward does it show for sure whether the change was made, and which release is `live`.

### Room
- Drafts together may take a tenth of the server's memory limit. A draft or a release that would pass its kind's share gets 507 `no_room`. An edit that doesn't grow a draft is always taken, and so is a removal.
- When the releases' share is full, the answer is more memory, even to roll back.
