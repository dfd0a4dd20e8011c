# Reviews

## 2027-01-09, at 0b0cbea

All of this was on the built page, in headless Chromium on Linux. Phones were emulated.

**Tried, and found right.** 187 generated nights, over all six, agreed with a separate model through
pauses, reloads, looking back and going back: the figures, leaves, baby, endings, stars, marks and
winning minutes. Also right were keys held into a card, Space with the focus on nothing, dozing off,
storage that's blocked, damaged kept nights, and a kept night of 3,000 visits. Two tabs, double
presses on the cards' buttons in ten window sizes, and killing the browser gave what follows.

### Bugs

**1. Keeping the night costs a win's stars if the browser is killed in the next half minute.**

- Input: in a new profile, play night 1 in real time, without hurrying. Feed at 9:13 and 9:43, tap
  at 9:23, 9:53 and 10:00, and raid at 12:02, for three stars and the mark. Wait 10 or 30 seconds,
  kill the browser's processes with SIGKILL, as a crash would, and open the page in that profile.
- Right: night 2's briefing, with three stars and the mark on night 1. The ticket says "Keeping a
  night never costs me a saved star". The build from before the night was kept (b178341) gave that
  answer in 3 runs of 3, with the same presses and waits.
- Seen: night 1 has no stars, and the night that was won is back, Paused at about 11:27 pm. The
  stars were lost in all 5 runs that killed it within 30 seconds. In one the tab had been hidden
  first, and in another a reload had already shown the stars as saved. They survived a kill after
  40 or 60 seconds, a kill after closing the tab, and a normal quit.
- README.md says that a killed browser can lose a minute of saves. It doesn't say that these stars
  were safe within ten seconds until nights were kept.

**2. A double tap that ends looking back opens the fridge, and can lose the raid and the mark.**

- Input: at 390 by 700, by touch, play night 1 as above. Three seconds into the raid, leave it
  paused, as a reload does. Tap "Look back", and then double-tap "Never mind", 80 to 250 ms apart.
- Right: the Paused card, with the raid still waiting. "Never mind" returns to the card with
  nothing changed, and the player never aimed at the big button.
- Seen: "You lost your nerve", and the kept night is gone. Winning by "Back to midnight" then earns
  no mark.
- Likewise, in the evening, pick the visit at 9:43 and double-tap "Play from here". It should run on
  with the door shut, but the night gains an empty visit at 9:38.
- The big button comes up under both of those buttons in every upright phone size that was tried,
  and at 568 by 320, 768 by 1024 and 1920 by 1000. It doesn't at 1280 by 800 or 800 by 380.

### For the owner to decide

Each of these was seen, and README.md or the ticket allows it.

- **An old tab can throw away another tab's night.** With night 6 kept at 11:30, "Try again" on an
  ending card in another tab threw it away, and a reload of the first tab lost the night.
- **A second tab is a way back that keeps the mark.** Open one on the Midnight card, lose the raid
  there, and win it in the first. That's saved as "in one go".
- **A killed browser brings back an out-of-date night,** with no notice. In bug 1 it was 50 to 80
  minutes behind on the game's clock, and had already ended.
- **With storage blocked, nothing says that the night isn't being kept.** The only notice comes
  when a win's stars can't be saved.
- **A raid that has come back and is taken up by a finger is silent.** The audio was still
  suspended as the raid ended.

## 2027-01-09, a second review, at a2a6d2f

This looked where the first didn't, on the built page in headless Chromium on Linux. Phones and high
contrast were emulated. The code hasn't changed, so bugs 1 and 2 stand, and the numbers go on.

**Tried, and found right.** Leaving in a hold and returning by the browser's Back button, and then
winning after another tab had won. A win over unreadable stars. A finger that slides off the button,
a phone turned in mid-raid, two fingers, and a mouse that's let go elsewhere. A raid with the
processor slowed 20 times, and 13 nights running with no leak. In 44 window sizes, on nights 1 and
6, every card's title and buttons were in view, and "Start over" never came up under Pause. Those
sizes also gave bugs 3 and 5.

### Bugs

**3. On a phone that's on its side, tapping into midnight uses up the raid.**

- Input: at 780 by 280, which is about what a 360 by 780 phone has left under its browser's bars,
  play night 1 by touch. Feed at 9:13 and 9:43, and tap at 9:23, 9:53 and 10:00. From 11:59, tap
  four times, 0.3 seconds apart, near the top of the big button, at (190, 217).
- Right: the Midnight card is up, and the raid is still to come. README.md says that the clock stops
  at midnight for a card, and the player aimed only at the evening's button.
- Seen: a tap presses "Creep downstairs", and the next begins the raid and lets go of it. The card
  says "You lost your nerve", though every minute would have won. Winning by "Back to midnight"
  then earns no mark.
- A double tap on the lower right of "Creep downstairs", 80 to 250 ms apart, loses the raid too.
- Both happened at 780 by 280, 780 by 300, 844 by 290, 740 by 280 and 640 by 280. The two buttons
  share a strip that's 8 to 26 pixels high. The double tap did no harm at 780 by 320, 667 by 331
  or 800 by 380.

**4. In high contrast, nights that were never played show three stars, and the meters are blank.**

- Input: with nothing saved, open the page at 1280 by 720 with `forced-colors: active`, which is
  what a Windows contrast theme sets. Begin, tap three times a second apart, and then hold.
- Right: no stars on any night, a hand on the timeline, and the baby's meter about half full.
- Seen: nights 2 to 6 each show three solid stars. The timeline has no hand, so it doesn't show when
  a noise is coming, as the coach says it does. The baby's meter is blank at 52%, and so are the
  pigs' bars and the button's fill. With 6 leaves of 14 left on night 6, all 14 are drawn alike.
  The figures and the words are still right. Light and dark themes both do this.

**5. On a small phone that's on its side, no pig's figures are in view.**

- Input: at 568 by 320, which is the tests' smallest phone turned round, begin night 1, and hurry to
  midnight.
- Right: Biscuit's figures are in view, and the Midnight card leaves the timeline clear. The ticket
  in 4147cc8 asked for both: "Every pig's figures should be in view during play".
- Seen: his figures are below the bottom of the window, in play and while looking back. The Midnight
  card covers all of the timeline that it says to read. Night 6 is the same. The figures are out of
  view at 608 by 342 too, and in view at 610 by 342.

### For the owner to decide

- **One short press of Space loses a paused raid, even with the focus on Mute.** Tab to Mute and
  press Space: nothing is muted, and it's "You lost your nerve". Ctrl+Space does the same. So does a
  tap of Enter just after a reload, where on any other Paused card it carries on.
- **Night 1's tip can be followed to the letter and lose.** Feed at 9:13 and 9:43, tap at 9:23 and
  9:53, and "tap once more" at 10:23. The fridge stays at 45, no minute wins, and the card gives the
  same tip again. It doesn't say that the last tap has to come before the next kettle fades.
- **Lifting a finger after the raid may press a button on the ending card.** This needs a real
  phone. At 667 by 331, hold the middle of the big button for 8.3 seconds, through a win. Lifting it
  pressed "Play it again", so the won night couldn't be looked back at, though its stars were saved.
  After a lost raid on night 6 at 667 by 375, 740 by 360 and 844 by 340, it pressed "Back to
  midnight". That was with Chromium's raw touch events. Its synthesized long press and the mouse
  pressed nothing, so it isn't counted as a bug.
