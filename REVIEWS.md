# Reviews

## 2027-01-08, at 72f595f

One bug was found.

### Bug: the browser's Back button brings back an old game, which then replaces the kept one

Seen on the built site in Chromium, in one tab, with nothing kept.

1. Open `?cluster=1&rival=friend`, and play Acacia and Borage.
2. In the same tab, open the page with no cluster in its address, as a bookmark would. It resumes that game. Play Dahlia, Fennel, Freesia, Clover and Camellia, which gives moment 11 of 11, with 7 to 8.
3. Press the browser's Back button. The address is `?cluster=1&rival=friend`.
4. Play Dahlia, and reload.

**Right:** step 3 shows moment 11 of 11. README.md says that such an address opens the kept game, and the only limit that it gives is for two tabs.

**What it did:** step 3 showed moment 4 of 4, with 2 to 2, and no warning. After step 4, the kept game had three moves in place of seven. It's the same if step 2 is a friend's link to that cluster, and "Play on from here".

Moves can also be lost with no press on the page. At `?cluster=10&rival=cunning`, play Bryony, and open the address with no cluster before she answers. Play Fern and Clover, which gives moment 11 of 11, with 15 to 16. Press the browser's Back button, wait three seconds, and reload. The game is at moment 5 of 5, with 3 to 4.

### For the owner to decide

These look deliberate, but each could hurt a player.

- **New game replaces a kept game without asking,** even one that isn't on the page. With a game kept on cluster 1 against the keen scout, start that cluster against her from another game, and it's wiped. A shared game and a change of rival ask first.
- **"Play on from here" and "Replay this one" don't ask in your own game,** and Undo can't bring the moves back. First, and then "Play on from here", wipes a whole game.
- **One move in a forgotten tab replaces a longer game** on the same cluster and rival, with no warning. README.md gives this limit.
- **A change of rival leaves a copy of the game with the old rival** (README.md's open question). In the ticket's case 5, change back to the keen scout at the end. The page asks "Replace your other game?", though the player has only had one.
- **A struck-out badge may mean only a delay.** At `?cluster=4094&rival=friend&moves=Erica-Heather-Heather-Erica-Fern`, point at Borage. Juniper's +5 is struck out, and the help says that the move prevents her joining. By the rules she'd join at +6, just past the forecast.

### What else was tried

All of it was on the built site in Chromium, and nothing else was wrong.

- 113 random games on random clusters, opened as links, against a separate model of the rules. That compared every moment's counts and lit bees, some 16,000 previews with their badges and charts, and 56 last chances.
- Changing the rival by mouse, finger and key, with double clicks, held keys, Escape, a hint on show, and shortcuts pressed inside each dialog.
- Links with a bad cluster, rival, name or encoding, and one with 4,000 moves.
- Full storage, forbidden storage, and undoing and replaying the last move six times during the slowest known search for a last chance.
- Six window sizes for sideways scrolling, and four of them for a covered bee.

## 2027-01-08, at fb3a87d

A second review of the same code, which looked where the first didn't. One small bug was found. The Back button's bug above hasn't been fixed, and is the worse of the two.

### Bug: a key reaches one bee, the page previews another, and Enter plays the first

Seen on the built site in Chromium, with nothing kept. The mouse doesn't move after step 1.

1. In a window of 960 by 1000, which is half of a common screen, open `?cluster=1&rival=friend`, and rest the mouse on Erica.
2. Scroll down to the chart with the wheel.
3. Press H. The page scrolls back up to the board.
4. Press Enter.

**Right:** step 3 previews the hint, and says "Hint: Dance for Daisy." README.md says that a bee who's reached by a key is the one described, and she's the one to whom Enter goes.

**What it did:** step 3 put the focus on Daisy, but previewed Erica, with her badges and the words "Dance for Erica." Step 4 danced for Daisy. Undo takes the move back.

- The arrows do it too. Press H before step 1, and Up at step 3. The page says "Dance for Erica.", and Enter dances for Bramble. Both ways also fail at 800 by 600.
- It can happen with no scrolling. At 1280 by 800, rest the mouse on Erica, and press H, ? and Escape. The words change from Daisy's to Erica's, and Enter dances for Daisy.

### For the owner to decide

- **After a click, Space or Enter plays the last bee again,** whichever bee is previewed. On cluster 1 against the keen scout, click Holly, wait for your turn, point at Erica, and press Space, as you might to scroll. It says "Dance for Erica.", and dances for Holly, who had the focus but no ring to show it.
- **A win with fewer dancers is called a peak once the game is over.** At `?cluster=184&rival=friend&moves=Bramble-Crocus-Borage-Bryony-Ivy-Ginger-Crocus-Nettle-Ivy-Freesia-Olive-Juniper-Laurel-Ginger-Clover-Nettle-Pansy-Betony-Betony-Sorrel-Pansy-Borage-Clover-Pansy`, the caption is "The Tower's cascades peak together in round 12: 1 + 2 + 3 + 12 = 18.", though its bar for round 11 has 19. One moment earlier, it's "The Tower wins the swarm in round 12, with 18." README.md allows both, since 18 is by then its count.
- **At 960 by 1000, the board fills the window.** Whose turn it is, the head counts, a preview's words and the chart are all below the window's edge.
- **A pen's first tap plays the move,** as a click does. With a pen that can't hover, there's no preview. This was tried with an emulated pen.

### What else was tried

All of it was on the built site in Chromium, and nothing else was wrong.

- 87 games against a separate model of the rules, most of them picked for a rare ending: a dead heat, one at nightfall, a win by a stop signal, by fewer dancers or in round 24, and a loser with no dancers. That compared the captions, remarks and tiring counts at 4,044 moments, and each last chance.
- 1,325 hints and 238 moves by the three computer scouts. Each of those moves had a win to take or a loss to avoid within her sight, and none was missed.
- The slowest last chance that the model found in some 90,000 won games. It took under 6 seconds.
- An upgrade from a build of the page that kept a single game, and then a shared game, a change of rival and an Undo on top of that game.
- Some 1,250 random clicks, taps, keys and reloads, checking the page against the kept game after each.
- Finishing a game offline, odd cluster numbers in New game, Caps Lock and Ctrl with the shortcuts, and double clicks or a held Enter on "Show me" and other buttons.
- Dark mode, forced colors, reduced motion, a phone on its side, and one that's 320 pixels wide.
