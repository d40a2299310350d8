# Reviews

## 2027-01-08, at 72f595f

One bug was found.

### Bug: the browser's Back button brings back an old game, which then replaces the kept one

Seen on the built site in Chromium, in one tab, with nothing kept.

1. Open `?cluster=1&rival=friend`, and play Acacia and Borage.
2. In the same tab, open the page with no cluster in its address, as a bookmark would. It resumes that game. Play Dahlia, Fennel, Freesia, Clover and Camellia, which gives moment 11 of 11, with 7 to 8.
3. Press the browser's Back button. The address is `?cluster=1&rival=friend`.
4. Play Dahlia, and reload.

**Right:** step 3 shows moment 11 of 11. README.md says that such an address opens the kept game, and the only limit that it gives is for two tabs.

**What it did:** step 3 showed moment 4 of 4, with 2 to 2, and no warning. After step 4, the kept game had three moves in place of seven. It's the same if step 2 is a friend's link to that cluster, and "Play on from here".

Moves can also be lost with no press on the page. At `?cluster=10&rival=cunning`, play Bryony, and open the address with no cluster before she answers. Play Fern and Clover, which gives moment 11 of 11, with 15 to 16. Press the browser's Back button, wait three seconds, and reload. The game is at moment 5 of 5, with 3 to 4.

### For the owner to decide

These look deliberate, but each could hurt a player.

- **New game replaces a kept game without asking,** even one that isn't on the page. With a game kept on cluster 1 against the keen scout, start that cluster against her from another game, and it's wiped. A shared game and a change of rival ask first.
- **"Play on from here" and "Replay this one" don't ask in your own game,** and Undo can't bring the moves back. First, and then "Play on from here", wipes a whole game.
- **One move in a forgotten tab replaces a longer game** on the same cluster and rival, with no warning. README.md gives this limit.
- **A change of rival leaves a copy of the game with the old rival** (README.md's open question). In the ticket's case 5, change back to the keen scout at the end. The page asks "Replace your other game?", though the player has only had one.
- **A struck-out badge may mean only a delay.** At `?cluster=4094&rival=friend&moves=Erica-Heather-Heather-Erica-Fern`, point at Borage. Juniper's +5 is struck out, and the help says that the move prevents her joining. By the rules she'd join at +6, just past the forecast.

### What else was tried

All of it was on the built site in Chromium, and nothing else was wrong.

- 113 random games on random clusters, opened as links, against a separate model of the rules. That compared every moment's counts and lit bees, some 16,000 previews with their badges and charts, and 56 last chances.
- Changing the rival by mouse, finger and key, with double clicks, held keys, Escape, a hint on show, and shortcuts pressed inside each dialog.
- Links with a bad cluster, rival, name or encoding, and one with 4,000 moves.
- Full storage, forbidden storage, and undoing and replaying the last move six times during the slowest known search for a last chance.
- Six window sizes for sideways scrolling, and four of them for a covered bee.
