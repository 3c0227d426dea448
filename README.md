# Published odds for game rewards

An HTTP service that releases a game's reward tables together with their true odds. Designers draft weighted tables, event overrides and guarantees. A producer schedules each release. Game servers and players then fetch the tables and the odds that are live. The service makes no draws itself.

## Running it

    stet build
    DESIGNER_TOKENS=dee:[REDACTED] PRODUCER_TOKENS=pat:[REDACTED] tmp/main

Each setting is a list of `name:token` pairs, separated by commas. It listens on `HOST` and `PORT` (127.0.0.1:8080), and keeps its data in the folder `DATA` (data).

Save a draft, look at its odds, release it, and read them as a player:

    DRAFT=$(curl -s 127.0.0.1:8080/drafts -H 'Authorization: Bearer [REDACTED]' --json '{
      "title": "Spring",
      "design": {
        "tables": {
          "common": [{"weight": 9, "gives": {"reward": "gold"}}, {"weight": 1, "gives": {"table": "rare"}}],
          "rare": [{"weight": 3, "gives": {"reward": "sword"}}, {"weight": 1, "gives": {"reward": "dragon"}}],
          "jackpot": [{"weight": 1, "gives": {"reward": "dragon"}}]
        },
        "treasures": {
          "chest": {"table": "common", "guarantee": {"rewards": ["dragon"], "after_misses": 49, "table": "jackpot"}}
        },
        "events": {
          "gold-rush": {
            "starts_at": "2040-04-01T00:00:00Z",
            "ends_at": "2040-04-08T00:00:00Z",
            "tables": {"common": [{"weight": 4, "gives": {"reward": "gold-pile"}}, {"weight": 1, "gives": {"table": "rare"}}]}
          }
        }
      }
    }' | cut -d'"' -f4)
    curl -s 127.0.0.1:8080/drafts/$DRAFT/odds -H 'Authorization: Bearer [REDACTED]'
    curl -s 127.0.0.1:8080/releases -H 'Authorization: Bearer [REDACTED]' --json '{"draft": "'$DRAFT'", "revision": 1}'
    sleep 10
    curl -s 127.0.0.1:8080/odds/chest

The last reply has this for the dragon:

    {"ordinary_draw": {"fraction": "1/40", "percent": "2.5%"}, "guaranteed_draw": {"fraction": "1/1", "percent": "100%"},
     "overall_percent": "3.481836%", "expected_draws": "28.72", "longest_wait": 50}

| Field | Meaning |
|-|-|
| `ordinary_draw`, `guaranteed_draw` | The chance in one draw of that kind, or null if it can't give this reward |
| `overall_percent` | The part of all draws that give it in the long run, counting guaranteed ones |
| `expected_draws` | The average wait for it, from a counter of 0 |
| `longest_wait` | The most draws that it can take from any counter, while these tables stay live. It's null if there's no limit |

A treasure's `guarantee` says that one of `any_of` comes within `within_draws`. That holds through all of the release's events.

## Routes

| Who | Route | |
|-|-|-|
| Anyone | `GET /odds`, `GET /odds/:treasure` | The live odds |
| Anyone | `GET /tables` | The live tables and treasures, with those same odds |
| Anyone | `GET /live` | Just the live `release`, `since` when it has been as it is, and `until` when. The routes above send these too |
| Designer | `POST /drafts`, `PUT /drafts/:id` | Saves `title` and `design`. A PUT also sends the `revision` that it started from |
| Designer | `GET /drafts`, `GET /drafts/:id`, `DELETE /drafts/:id` | |
| Designer | `GET /drafts/:id/odds` | What would be published, for each combination of events, or a 422 that says what's wrong |
| Designer | `GET /releases`, `GET /releases/:id` | The list is latest first. It takes `limit`, and `from`, which is the last page's `next` |
| Producer | `POST /releases` | Schedules a `revision` of a `draft` for `starts_at`, which is at least 10 seconds away and defaults to that |
| Producer | `DELETE /releases/:id` | Cancels it, until 10 seconds before it starts |

A producer may also do all that a designer may. The public routes take `?at=TIME` for what was live at a past moment, so `?at=` with one reply's `since` always gets the matching tables or odds.

## What a game server has to do

- Poll `/live` every few seconds and at `until`, and fetch `/tables` when `since` changes.
- To draw, pick an entry in proportion to its weight. If that gives a table, draw from that one.
- Keep a counter for each player and treasure, through events too. One of the guarantee's `rewards` sets it to 0, and anything else adds 1. While it's at least `after_misses`, draw from the guarantee's table.

## What's proved, and what's tested

Proved:
- Each table's exact chances add up to one, and follow from its weights and from the tables that it calls. Reducing a fraction keeps its value, given a check on every call that the division is exact.
- Whatever a treasure's published tables can give, however deeply nested, has a chance listed.
- The rounded percentage is never 0, is 100 only for a certainty, and is right to half of its last place. Putting the numbers into text, and into the right treasure's fields, is only tested.
- A published guarantee's table gives only the advertised rewards. With the counter above, nobody misses `within_draws` times in a row, even as events come and go. While the tables stay the same, nobody waits longer than a `longest_wait`. That no shorter `longest_wait` would be true, and that a null one has no limit, is only tested.
- No route edits a release, or adds or removes one with less than 10 seconds' notice by the server's clock. The lookup of the live release finds the latest one that has started.

Checked on every change: only a producer changes the schedule, only the team changes drafts, and an edit raises a draft's revision.

Only tested:
- Expected waits and overall percentages, against a model that plays draw by draw.
- That the published tables are the designer's, with the right events applied, and that the routes send them with their own odds and hide what isn't live yet.
- Races, crashes, a failing disk, and the largest designs.
