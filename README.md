# Published odds for game rewards

An HTTP service that releases a game's reward tables together with their true odds.
