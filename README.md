# Published odds for game rewards

This is an HTTP service that publishes a game's reward tables together with their true odds. A player's real chance of a reward is hard to see when tables call other tables, events change them, and bad luck earns a guaranteed prize. So designers save their tables here, the service works out the odds, and a producer chooses when both go live. Game servers then fetch the tables to draw from, and players and shops fetch the odds that match. The service makes no draws itself.

## The words that it uses

- A **table** is a list of weighted entries. Each entry gives a reward, or draws again from another table.
- A **treasure** is something that a player opens, such as a chest. Opening it is one draw from its table.
- A **guarantee** is a treasure's promise that one of some chosen rewards comes within so many draws. Any other reward is a *miss*. A game server counts each player's misses in a row, and after enough of them it draws from the guarantee's own table, which can't miss.
- A **banner** is a treasure whose guarantee has a *ramp*, a *featured* part or both. A ramp makes the guarantee's table more likely as the misses add up. A featured part picks out some of the guarantee's rewards, and owes one to a player who has had too many *losses*, which are its other rewards.
- An **event** replaces some tables from one moment until another.
- A **design** is the whole game's tables, treasures and events. Designers keep one in a **draft**, whose *revision* goes up with each edit.
- A **release** is a copy of one revision of a draft, with all of its odds and a time to start. It's *live* from then until the next release starts, which replaces all of it, including its events. To roll back, release the old design again.
- An **edition** is the tables and odds that a release has while one combination of its events is running. A release has an edition for each combination that ever runs, and one for when none does.

## Trying it

Build the server and start it, with a token for one designer and one producer:

    stet build
    DESIGNER_TOKENS=dee:[REDACTED] PRODUCER_TOKENS=pat:[REDACTED] tmp/main

In another terminal, save a draft, look at its odds, release it, and read the odds as a player. This chest gives a dragon once in 40 draws, and guarantees one after 49 misses. The release starts 10 seconds after it's made.

    DRAFT=$(curl -s 127.0.0.1:8080/drafts -H 'Authorization: Bearer [REDACTED]' --json '{
      "title": "Spring",
      "design": {
        "tables": {
          "common": [{"weight": 9, "gives": {"reward": "gold"}}, {"weight": 1, "gives": {"table": "rare"}}],
          "rare": [{"weight": 3, "gives": {"reward": "sword"}}, {"weight": 1, "gives": {"reward": "dragon"}}],
          "jackpot": [{"weight": 1, "gives": {"reward": "dragon"}}]
        },
        "treasures": {
          "chest": {"table": "common", "guarantee": {"rewards": ["dragon"], "after_misses": 49, "table": "jackpot"}}
        },
        "events": {
          "gold-rush": {
            "starts_at": "2040-04-01T00:00:00Z",
            "ends_at": "2040-04-08T00:00:00Z",
            "tables": {"common": [{"weight": 4, "gives": {"reward": "gold-pile"}}, {"weight": 1, "gives": {"table": "rare"}}]}
          }
        }
      }
    }' | cut -d'"' -f4)
    curl -s 127.0.0.1:8080/drafts/$DRAFT/odds -H 'Authorization: Bearer [REDACTED]'
    curl -s 127.0.0.1:8080/releases -H 'Authorization: Bearer [REDACTED]' --json '{"draft": "'$DRAFT'", "revision": 1}'
    sleep 10
    curl -s 127.0.0.1:8080/odds/chest

The last reply has this for the dragon:

    {"ordinary_draw": {"fraction": "1/40", "percent": "2.5%"}, "guaranteed_draw": {"fraction": "1/1", "percent": "100%"},
     "overall_percent": "3.481836%", "expected_draws": "28.72", "longest_wait": 50}

| Field | Meaning |
|-|-|
| `ordinary_draw`, `guaranteed_draw` | The chance in one draw from the treasure's table, and from its guarantee's, or null if that can't give this reward |
| `featured_draw` | The same for a banner's featured table. It's absent if the treasure has none |
| `overall_percent` | The part of all draws that give it in the long run, counting guaranteed ones |
| `expected_draws` | The average wait for it, from counters of 0 |
| `longest_wait` | The most draws that it can take from any counters, while these tables stay live. It's null if there's no limit |

**A shop should print the reply's `until` beside a `longest_wait`.** That's when the tables next change, and an event can take the wait away, even from a player who is one draw short of it.

A treasure's `guarantee` says that one of `any_of` comes within `within_draws`. That list, like the guarantee's `rewards` in `/tables`, has just those of the designer's rewards that the treasure can then give, by any kind of draw, in the designer's order. So it can change with events, while the counter carries through them. The promise is that nobody goes `within_draws` draws without a reward that was on the list at the time of its draw. A draft's or a release's `design` keeps the whole list.

A saved release keeps exactly what it has. One from an earlier build names the whole list at all times, so release it again to get the shorter lists.

## Running it for players

`DESIGNER_TOKENS` and `PRODUCER_TOKENS` are each a list of `name:token` pairs, separated by commas. The server listens on `HOST` and `PORT`, which default to 127.0.0.1 and 8080. It keeps its data in the folder that `DATA` names, or else in `data`.

All of that data is also in memory. `STET_MEMORY` sets how much memory the server may take, and by default that goes by what the machine or container has. Releases may take a quarter of that, and are kept forever. `STET_MEMORY=4G` holds thousands of small ones, and "How large a game can be" has the figures for large ones.

**Put a proxy in front of it that buffers replies and limits rates.** Game servers use the same public routes as everyone else, and large replies share a quarter of the memory until they've been read. Without buffering, a dozen strangers who ask for a large `/tables` and don't read it can get everyone else a 503 there, again and again. Without a rate limit, a few dozen who keep asking for large odds can delay `/live` by seconds.

**Back up the data.** It's kept in a journal. If that's cut short after a crash, the server still starts, but without the releases that were cut off, and it then gives a wrong account of what was live. `stet deploy backup` writes a program that copies the data of a running server.

## Shorter percentages

A shop with room for two decimal places asks for them, and prints what it gets:

    curl -s '127.0.0.1:8080/odds/chest?places=2'

The dragon's `overall_percent` is then "3.48%", and its `ordinary_draw` is still "2.5%". `places` is a whole number from 0 to 6, and anything else is a 400. Both odds routes take it, with or without `at`, and so does a draft's preview. `/tables` and `/live` ignore it.

Every `percent` and `overall_percent` is rounded from the figure that's published with six places, and nothing else changes. A half rounds up, and zeros at the end are dropped. Each is rounded by itself, so a column may not come to 100.

**Leave room for a bound.** A reward that can be won never reads 0%, and only a certainty reads 100%. A figure that would round to one of those reads "<0.01%" or ">99.99%" with two places, and "<1%" or ">99%" with none.

## Banners

A guarantee has two optional parts, which work alone or together. **Update every game server before you release a banner.** One that doesn't know these parts would draw without them, and its players would be shown odds and promises that aren't true.

    "guarantee": {
      "rewards": ["star", "old"], "after_misses": 89, "table": "five",
      "ramp": {"after_misses": 73, "step": 600},
      "featured": {"rewards": ["star"], "after_losses": 1, "table": "promo"}
    }

With this `ramp`, a draw after 73 misses comes from `five` 600 times in 10,000, and that rises by 600 with each further miss. With this `featured` part, a player who gets the old reward is owed the star, so their next top prize comes from `promo`. "What a game server has to do" has the exact rules.

All of a banner's averages and longest waits take both parts into account. The guarantee's `within_draws` is one more than the first counter at which its table is certain, so a steep ramp shortens it. In the odds, it also gets:

| Field | Meaning |
|-|-|
| `ramp` | A row for each counter from the ramp's start to that first certain one. It has `misses`, and the `fraction` and `percent` of the chance that the next draw gives one of the guarantee's rewards |
| `featured` | `any_of`, `within_draws`, `overall_percent` and `expected_draws`, for getting any featured reward |

The featured lists have just what can then be won, as the guarantee's do. Their `within_draws` is always the guarantee's times one more than `after_losses`. Nobody goes that many draws without a reward that was featured at the time of its draw, whatever their counters and the release's events do. One reward's `longest_wait` can be shorter, but only holds while the tables stay as they are.

An earlier build won't start on data that has a banner in a draft or a release.

## How large a game can be

A release holds every treasure's odds for each combination of its events, even past ones. It may list some 175,000 rewards in all, where each entry of a published table counts as a third of one. Large weights, deep nesting, long guarantees and banners lower that, and a design that passes it gets `too_large`. With 50 weekly events, there's room for 25 treasures of 100 rewards, each with weights of 1 to 100 and a guarantee after 49 misses.

| A release | Takes | `STET_MEMORY` to make one | How many `4G` holds |
|-|-|-|-|
| 20 such treasures, with 50 weekly events | About 47 MB | `384M` | 22 |
| The largest that's accepted | Up to 120 MB | `1G` | 9 |

A design is also `too_large` if its nested tables need a common denominator of over 1,024 bits. Both limits take each table's weights in lowest terms, so multiplying them all by one number changes nothing but the published weights.

## Routes

| Who | Route | |
|-|-|-|
| Anyone | `GET /odds`, `GET /odds/:treasure` | The live odds. They take `places` |
| Anyone | `GET /tables` | The live tables and treasures, with those same odds |
| Anyone | `GET /live` | Just the live `release`, `since` when it has been as it is, and `until` when. The routes above send these too |
| Anyone | `GET /healthz` | 200, or 503 while `/live` would give `schedule_changing` |
| Designer | `POST /drafts`, `PUT /drafts/:id` | Saves `title` and `design`. A PUT also sends the `revision` that it started from |
| Designer | `GET /drafts`, `GET /drafts/:id`, `DELETE /drafts/:id` | |
| Designer | `GET /drafts/:id/odds` | What would be published, for each combination of events, or a 422 that says what's wrong. It takes `places` |
| Designer | `GET /releases`, `GET /releases/:id` | The list is latest first. It takes `limit`, and `from`, which is the last page's `next` |
| Producer | `POST /releases` | Schedules a `revision` of a `draft` for `starts_at`, which is at least 10 seconds away and defaults to that |
| Producer | `DELETE /releases/:id` | Cancels it, until 10 seconds before it starts |

A producer may also do all that a designer may. The public routes take `?at=TIME` for what was live at a past moment, so `?at=` with one reply's `since` always gets the matching tables or odds.

**Check `replaced_by` when you release.** Releases go live in the order of their starts, so one that was already scheduled still replaces a newer, more urgent one, perhaps within seconds. The 201, the list and a single release all have `replaced_by`, with the `id`, `title` and `starts_at` of the release that starts next, or null if there's none. If that one would undo yours, cancel it. If it's too late for that, release yours again to start after it.

## If the disk stalls or fails

Players are still answered, unless a release or a cancellation is caught being saved. Nobody then knows what's live from that release's start, so once that moment comes, the public routes give 503 `schedule_changing` and `/healthz` gives 503. Both recover by themselves when the disk does. A request that could never work, such as one for a missing draft, may wait for its refusal but holds up nobody else. Mend the disk rather than restart, since the server won't start on one that's failing.

## If the clock is wrong

While the service runs, its time never goes back. When the clock is behind the latest time that it has gone by for a request, it goes by that time until the clock catches up, and goes on answering. What's live, what's `in_the_future`, a release's status, its default start and the 10 seconds' notice all follow that time.

After a restart it trusts the clock again. So if the clock was set back, wait for it to catch up before you restart, or what was live in between can be changed. **A crash while the clock is behind counts as a restart,** so after one, make no change to the schedule until the clock has caught up. If it was far too fast, put it right and restart, which is how to recover. Then cancel any release that got its default start from the wrong time.

## What a game server has to do

- Poll `/live` every few seconds and at `until`, and fetch `/tables` when `since` changes. After a 503, ask again shortly.
- To draw from a table, pick an entry in proportion to its weight. If that gives a table, draw from that one.
- Keep two counters for each player and treasure, of misses and of losses. Both start at 0, and carry through events.

A treasure with no guarantee is one draw from its table. For one that has a guarantee:
1. **Choose the table.** If the misses are at least the guarantee's `after_misses`, it's the guarantee's table. If they're only at least its `ramp`'s `after_misses`, pick a whole number from 0 to 9,999, each as likely as the others. It's the guarantee's table if that's below `step × (misses − the ramp's after_misses + 1)`. In every other case, it's the treasure's own.
2. **Draw from it.**
3. **Give what's owed.** If there's a `featured` part, the losses are at least its `after_losses`, and the draw gave any of the guarantee's `rewards`, even a featured one, then draw from the featured table and give that instead. It's still one draw.
4. **Count what the player really got.** One of the guarantee's `rewards` sets the misses to 0, and anything else adds 1 to them. If there's a `featured` part, one of its `rewards` sets the losses to 0, any other of the guarantee's adds 1, and a miss leaves them alone.

## What's proved, and what's tested

`stet prove` checks the proofs, which cover every input. `stet test --scripts` runs the tests, which cover the cases that they try.

These things are proved of every release that a route can save, at every moment (`Season.is_sound` in src/season.stet, and src/honesty.stet):
- **The tables are the designer's,** entry for entry, with all the replacements of the events that are running, and of no others. The treasures are the designer's too, except that a guarantee leaves out rewards that can't then be won. Every draw ends, and no table is published unless a treasure draws from it or another published table calls it.
- **A reward is listed just if the treasure's tables can give it,** however deeply they're nested.
- **Each chance is that reward's, in that treasure's table.** Its fraction is exactly what the published weights give, and one draw's chances add up to one. Its percentage is rounded to six places, or is a true bound such as "<0.000001%". It's never 0%, and is 100% only for a certainty.
- **A `longest_wait` is exact.** With the counters, ramp and featured table above, and while the tables stay the same, nobody waits longer and somebody can wait that long. Where it's null, bad luck has no limit.
- **A guarantee lists just those of the designer's rewards that its treasure can then give,** in the designer's order. So does its featured part. The odds and the treasure in `/tables` have the same lists. Each of the designer's rewards is listed in some edition, though its event may be over.
- **A guarantee holds.** Nobody goes `within_draws` draws without a reward that was listed at the time of its draw, even as the release's events come and go. That number is one more than the first counter at which the guarantee's table is certain. The misses that a player already has count toward the designer's `after_misses`. Nothing is promised from one release to the next.
- **A featured reward comes as promised.** From any counters, nobody goes its `within_draws` draws without a reward that was featured at the time of its draw, even as the release's events come and go.
- **A ramp has a row for each of its counters,** with the chance that the next draw gives one of the guarantee's rewards. Its fraction is exact, and its percentage is rounded like any other.
- **With no guarantee,** `overall_percent` is the chance and `expected_draws` is one over it, as rounded. Under a guarantee, both are only tested, except that `overall_percent` is proved never to read 0%.

These things are proved of the routes:
- A public reply is made from the latest release that had started, with its edition for that moment, and never for a moment that's still to come. The release and the edition stay the same from `since` to `until`, unless a producer changes the schedule afterward. Each treasure that's asked for comes with its own odds.
- With six places, those odds are exactly the saved ones. With fewer, each percentage is the saved one rounded half up, or a bound as in "Shorter percentages", and all else is the same (src/shortening.stet).
- If a saved percentage is right, the shorter one is a true bound, or is off by less than one in the last place that was asked for. It's never 0%, and is 100% only for a certainty.
- No public reply or refusal depends on a draft, or on what a release holds before it starts (src/privacy.stet). When it starts isn't hidden, and nothing is proved of how long a reply takes.
- The service's time is the latest of the clock's readings that it has taken, so it never goes back. The public routes go by it.
- No route edits a release, or adds or cancels one without notice, whether you go by the clock or by the service's time. That the notice is 10 seconds is only tested.
- An edit raises a draft's revision.

The proofs have limits:
- They're about requests that are answered. That a sound design is accepted, and doesn't panic, is only tested.
- They're about one run of the service, and one request at a time. That what a player was told stays on record while the clock jumps about and producers make changes is only tested.
- They trust the store to give back what was saved. A release isn't checked again as it's loaded, so they say nothing of one that another build saved.
- For the public routes, they cover the code that picks what to send, and not the code around it. Reading the treasure, `at` and `places` from a request, sending just what that code picked, and writing it as JSON are only tested.
- They cover a number's value, and would allow "2.50%" for "2.5%". That zeros at the end are dropped is only tested.
- The greatest common divisor isn't proved. That dividing by it is exact is checked on every call, and that a fraction ends up in its lowest terms is only tested.

Some rules are checked on every change instead: only a producer changes the schedule, only the team changes drafts, there are at most 1,000 drafts, and a release has the design of the revision that it names.

The rest is only tested:
- Under a guarantee, the values of `expected_draws` and `overall_percent` are compared with a model that plays draw by draw. Another model follows both of a banner's counters, and checks all that's published for generated designs with several treasures, banners and events, directly and through the routes (src/model.tests). It also checks thousands of small banners, with every mix of misses, losses and featured rewards.
- A release's status, its default start and the times that are saved follow the service's time. A change that waits for its turn goes by the time of that turn. If the clock is set back before it ends, the service only keeps the time at which it began to wait.
- `since` and `until` are as far apart as they can be.
- The team's own routes send what they should, and give their refusals in the right order. A preview shortens its percentages by the same proved code as the public routes.
- `replaced_by` names the next release. That's compared with a plain calendar.
- Scaling a table's weights doesn't change whether a design is accepted. That it doesn't change the chances follows from what's proved above.
- `/healthz` fails just when `/live` gives `schedule_changing`, and a request that could never work holds nobody up.
- The team's routes need a token, a draft has to keep to its limits, and a player can't tell what a later event holds.
- The service copes with races, crashes, a failing disk and the largest designs.
- A server with no room for more drafts or releases still sends its tables, cancels a release and restarts (test/full_memory.stet).
- A slow or failed save doesn't take back what a player was told. The claims in src/saving.stet cover just one part: its code only ends the doubt about a change once the store has given its outcome, or has saved another.
