# Notes

## Open questions
- **What happens to a player's counter when a new release changes the guarantee?** The spec doesn't say, and the counters live in the game servers. A guarantee is promised for as long as its release is live, through all of its events. The producer has to decide whether the next release honors the old one.
- **May a table lead back to itself, as a "roll again" does?** It's refused here, since such a draw has no last step.
- **May players see the tables, or only the odds?** Both are public here once they're live, so that anyone can check one against the other.

## Rules that must always hold
1. The chances of everything that one draw can give add up to exactly one.
2. If I can win something, it's listed, and its chance is never shown as zero.
3. If I'm told that I'll get something within so many draws, no run of bad luck takes longer.
4. The odds that I'm shown come from the tables that are live at that moment.
5. What was live stays on record as it was, and nobody can backdate a release.
6. Only a producer decides what goes live, and players see nothing before it does.
