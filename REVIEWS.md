# Reviews

## 2027-01-09, at 0b0cbea

All of this was on the built page, in headless Chromium on Linux. Phones were emulated.

**Tried, and found right.** 187 generated nights, over all six, agreed with a separate model through
pauses, reloads, looking back and going back: the figures, leaves, baby, endings, stars, marks and
winning minutes. Also right were keys held into a card, Space with the focus on nothing, dozing off,
storage that's blocked, damaged kept nights, and a kept night of 3,000 visits. Two tabs, double
presses on the cards' buttons in ten window sizes, and killing the browser gave what follows.

### Bugs

**1. Keeping the night costs a win's stars if the browser is killed in the next half minute.**

- Input: in a new profile, play night 1 in real time, without hurrying. Feed at 9:13 and 9:43, tap
  at 9:23, 9:53 and 10:00, and raid at 12:02, for three stars and the mark. Wait 10 or 30 seconds,
  kill the browser's processes with SIGKILL, as a crash would, and open the page in that profile.
- Right: night 2's briefing, with three stars and the mark on night 1. The ticket says "Keeping a
  night never costs me a saved star". The build from before the night was kept (b178341) gave that
  answer in 3 runs of 3, with the same presses and waits.
- Seen: night 1 has no stars, and the night that was won is back, Paused at about 11:27 pm. The
  stars were lost in all 5 runs that killed it within 30 seconds. In one the tab had been hidden
  first, and in another a reload had already shown the stars as saved. They survived a kill after
  40 or 60 seconds, a kill after closing the tab, and a normal quit.
- README.md says that a killed browser can lose a minute of saves. It doesn't say that these stars
  were safe within ten seconds until nights were kept.

**2. A double tap that ends looking back opens the fridge, and can lose the raid and the mark.**

- Input: at 390 by 700, by touch, play night 1 as above. Three seconds into the raid, leave it
  paused, as a reload does. Tap "Look back", and then double-tap "Never mind", 80 to 250 ms apart.
- Right: the Paused card, with the raid still waiting. "Never mind" returns to the card with
  nothing changed, and the player never aimed at the big button.
- Seen: "You lost your nerve", and the kept night is gone. Winning by "Back to midnight" then earns
  no mark.
- Likewise, in the evening, pick the visit at 9:43 and double-tap "Play from here". It should run on
  with the door shut, but the night gains an empty visit at 9:38.
- The big button comes up under both of those buttons in every upright phone size that was tried,
  and at 568 by 320, 768 by 1024 and 1920 by 1000. It doesn't at 1280 by 800 or 800 by 380.

### For the owner to decide

Each of these was seen, and README.md or the ticket allows it.

- **An old tab can throw away another tab's night.** With night 6 kept at 11:30, "Try again" on an
  ending card in another tab threw it away, and a reload of the first tab lost the night.
- **A second tab is a way back that keeps the mark.** Open one on the Midnight card, lose the raid
  there, and win it in the first. That's saved as "in one go".
- **A killed browser brings back an out-of-date night,** with no notice. In bug 1 it was 50 to 80
  minutes behind on the game's clock, and had already ended.
- **With storage blocked, nothing says that the night isn't being kept.** The only notice comes
  when a win's stars can't be saved.
- **A raid that has come back and is taken up by a finger is silent.** The audio was still
  suspended as the raid ended.
