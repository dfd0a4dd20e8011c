# Quietly to the Fridge

A one-button game about misleading guinea pigs. They squeal whenever they expect lettuce, they're
sure that the fridge means lettuce, and the baby is asleep upstairs. You have from nine until
midnight to teach them that it's some other noise. Then you get one raid.

    stet run --watch    # serves it at http://127.0.0.1:8080, with Node 22.15 or later
    stet prove          # proves the rules
    stet test           # runs the tests, some of them in Chromium
    stet test --scripts # also runs the scripts in test/, which drive Chromium in real time
    stet release        # writes the site to site/dist

It's HTML and SVG, written in Stet. Stet's pages are experimental, and this one has been tried only
in Chromium.

## How to play

Use the big button, or Space. Enter holds the button too, while it has the focus. Esc pauses, and
carries on again, though a paused raid goes on only when the button is held.

- **Hold** just after a noise, to toss each pig a leaf. That noise gains, and so does the fridge.
- **Tap** between noises, for an empty visit. The fridge loses.
- **At midnight,** hold for six seconds without one squeal. The cuckoo and the pipes don't go to bed.

The first of the six nights has a coach. Any night can be chosen, and the browser keeps your stars.

There's one button, which needs a press and a release. Mute lets a noise that has begun play out.

In a contrast theme, the meters, bars and buttons take the theme's colors, and stars that aren't won
and leaves that are gone shrink to dots. The house and the graphs keep their own colors.

## Stray presses

A tap or a click that's aimed at one button never works another that comes up under it.

- **A double tap does what a single one does,** if the first takes its button away. A press counts
  as the same tapping if it's where that button was, within 0.38 seconds of the last one's end.
- **Tapping the evening's big button** counts as going on until there's a second's rest, so it never
  presses the Midnight card or an ending card. Nor does a finger that's lifted from under a card.
- **For 0.38 seconds after one of those cards comes up,** it takes no press where a button just was.
- **While the evening runs, every press on the big button counts at once.** The one exception is in
  the place of a button that was let go less than 0.38 seconds ago, and tapping doesn't prolong that.
- Keys go by the focus, and aren't held back, apart from on the Midnight card.

## Coming back

- **The night in play is back** after a reload, or after closing the page and opening it again in
  the same browser, at the moment when it was left. The player needn't have paused.
- **It comes back on the Paused card,** unhurried, or on the Midnight card if that was up. It's
  silent, and the clock waits. Nothing happens in the house while the player is away.
- **A player who was looking back** finds it as after "Never mind". "Look back" still shows the
  whole night from 9:00. Coming back doesn't count as going back.
- **One night is kept:** the one that was last played, in whichever tab.
- **A night that hasn't begun, or has ended, isn't kept.** "Start over" and choosing a night throw
  the kept one away, without asking. With nothing kept, the page opens on the briefing of the first
  night that's still to be won.
- **A kept night that can't be read** counts as none. If the browser can't save, the game still
  plays. Keeping a night never costs a saved star.
- **A browser that's killed outright keeps a win's stars and mark,** and a night that had ended or
  been thrown away doesn't come back. They're safe a moment after the night ends, and they're put
  right a moment after the page opens.
- **A kill can still lose the last minute of a night in play,** in real time. That's two and a half
  hours on the game's clock, or all of a night that was hurried or had just begun. The night comes
  back as it was before that, with no notice. A press of Mute in that minute can be lost too.

Where that leaves a choice:

- Leaving in the middle of a hold is like pausing in it. An evening's door is shut, and a raid goes
  on when the button is held again. A night that had gone back still has.
- A tab is being played while its clock runs, or when it goes back. Opening it, looking back in it
  or closing it doesn't change what's kept. A night that ends, in any tab, leaves nothing kept.
- If a save fails, the last one is thrown away too, so that an out-of-date night never comes back.
  The player isn't told.
- A browser allows no sound until a click or a key other than Esc, so a night that's taken up by Esc
  is silent until the next press, and a raid that's taken up by a finger may stay so.

## Looking back

- **The Paused, Midnight and ending cards offer "Look back".** It shows the night so far on one
  strip, with its noises and visits, and changes nothing. "Never mind" or Esc returns to the card.
- **A visit** is a feed if it tossed a leaf, the raid if it began at midnight or later, and otherwise
  empty. It's credited with the gains from its leaves, and with the loss when the fridge faded
  without one. Where visits run together into one lesson, that goes with the last.
- **Any whole minute can be picked,** from 9:00 to the present, or midnight at the latest. Picking a
  visit picks five minutes before it, within those limits. A minute is the moment that the clock
  reached it, before any press in it. If the fridge was open then, the latest earlier minute when it
  was shut is used. The house, the clock, the pigs' cards and the gauges show that moment, silently.
- **"Play from here"** drops everything later, and runs the clock, unhurried, with the door shut. At
  midnight it brings up the Midnight card. The night is then just what the kept presses would have
  made it, played straight through. A player may go back any number of times, even after winning.
- **Stars** are judged on what was kept, and saved stars never go down.
- **A night that's won without going back** also earns a saved "in one go" mark. Only looking doesn't
  forfeit it, and starting again from 9:00 by any route is a fresh try. Nights that were won before
  there was a way back have the mark.
- **After a loss at or past midnight,** the card gives every stretch of whole minutes, from 12:00 to
  12:59, at which beginning a raid would have won. If there are none, it says so, and names any pigs
  that weren't fooled at midnight. It offers "Back to midnight", which counts as going back.

At the edges:

- "Play from here" counts as going back from any minute but 9:00, even the present one.
- An ending card shows the mark if that try earned it. A night's button shows it if any try has.
- A long hold with no lettuce left is an empty visit. A lesson that's still to come is "nothing yet".
- The very moment that the baby woke can be looked at, but not played from. So a baby that wakes on
  the stroke of midnight leaves no "Back to midnight".

## Known limits

- **A second tab can throw away the kept night,** as by "Try again" on an old ending card. The tab
  that was playing that night loses it if it's reloaded before it's played again.
- **A second tab is a way back that keeps the mark.** A raid that's lost in one can still be won "in
  one go" in another that was opened before it.
- **Space takes up a paused raid wherever the focus is,** except on "Look back", and so does Enter on
  the big button, which has the focus. One short press of either loses the raid.
- **At 568 by 320, and up to about 608 by 342,** the pigs' figures are below the bottom of the window,
  and the Midnight card can cover the timeline.
- **A double Enter on "Creep downstairs"** loses the raid.
- **For 0.38 seconds after a button goes,** a press on the big button in that same spot is dropped.
- As "Coming back" says, there's no notice when a night can't be kept, and a raid that has come back
  may be silent.

## The rules

### Proved

These hold of the code in site/src/rules, for every setup and every way of playing. Time there is
counted in ticks, at twenty to the second.

- **A pig hears what's made in earshot, and nothing else.** Each noise comes at its minute of every
  hour, and only the cuckoo and the pipes go on after midnight. A sound stays in a pig's ears until
  it dies away or the pig eats.
- **Every pig hears the fridge** when it opens, and all through a raid.
- **A pig learns only from what it heard.** An expectation rises only when the pig eats a leaf with
  that sound in its ears, and falls only when the sound dies away with no leaf.
- **Every lesson that's due is given, at its exact size.** That's the pig's own share of the way to
  100 or to 0, except that its expectations never total less than 100. If it can't afford two
  losses at once, the fridge's comes first.
- **A pig squeals exactly when** the sounds in its ears add up to more than its own threshold.
- **Every leaf is counted once.** It's in the fridge or in one pig. A toss takes one for each pig,
  or as many as are left, so tossing stops when they run out. The nearest pigs get the last ones.
- **An evening's hold tosses once,** after 0.8 seconds. A tap or a raid never does, and shutting the
  door ends the hold.
- **Squeals stir the baby, and nothing else does.** On each tick, every squealing pig adds two to
  its meter, or quiet takes one off. A full meter ends the night. In the raid, one squeal fills it.
- **Midnight comes after three hours,** and you doze off at one if the raid hasn't begun.
- **The snack is won exactly when** a raid lasts six seconds with no squeal. Letting go ends the
  raid. Every pig has to be fooled. That's enough if no other noise is in their ears, or falls due.
- **The stars** are one for the snack, and with it one if the baby's meter never reached half, and
  one if a leaf is left.
- **However often you go back, the night is what the kept presses make of it,** played straight
  through: the pigs and what's in their ears, the leaves, the baby and the clock.
- **Going back keeps just what came before the picked minute,** and no press in it. If the fridge
  was open then, it uses the latest earlier minute when it was shut. It counts as going back unless
  that's 9:00.
- **The winning stretches hold a minute exactly when** a raid begun then would have won, from the
  house as it stood at midnight. They're in order, and each is as long as it can be. Finding how
  the house stood at midnight is only tested.
- **Recording a win never lowers a night's stars or takes its mark,** or changes another night's.
  Only a win in one go adds the mark, and it always does. That the page reports each win rightly,
  with its stars and whether it went back, is only tested. This one is in progress.stet.
- **A night that's written down in play reads back as it was left:** the same presses, pigs, leaves,
  baby and clock, the Midnight card if that was up, and whether it had gone back. The one change is
  that an evening's open door is shut.
- **No saved text can bring back a night that's over,** or one that no presses could have made.
- **Keeping, finding or throwing away a night never writes over the saved stars,** or any other saved
  text but the night and a count of those thrown away. This one is in keeper.stet. It's just a part
  of "keeping a night never costs a saved star". That the night gives up its room for a win's stars
  is only tested: app.stet proves only that the page asks to throw it away first. The files that
  outlast a killed browser, and putting things right from them, are only tested too.

### Where the proofs stop

- They take the tables as given: each pig's place, threshold and quickness, and how long a sound
  lingers. Which sounds are in a pig's earshot, apart from the fridge, is only tested, for every
  pig and sound. So is what a pig expects at the start of a night.
- That every press and tick reaches the rules is only tested. Play, going back, coming back and the
  winning minutes all pass them on by `after_step`, so a slip there would be the same in all four.
- Nothing else about the page is proved. These are only tested:
  - turning frames into ticks and presses into holds, and drawing the night;
  - which button a press was aimed at;
  - that looking back changes nothing, and the wording of the winning minutes;
  - that the stars and the night are saved at all, when they are, and which tab's night is kept;
  - that the page opens on a kept night silently, with the clock stopped.
- The diary isn't covered. What the strip, the visits and the graphs read from it is only tested,
  and so is that it comes back with a kept night.
- They say nothing of a call that panics. An index or a sum that isn't proved safe is checked at
  run time.

### Only tested

- Generated nights go the same way as in a separate, plainer model, tick by tick: the pigs, the
  leaves, the baby's meter, the raid, the ending and the stars. They reach every ending and every
  set of stars.
- Generated nights that go back again and again end with the same night and diary as their kept
  presses, played straight through. The visits account for every press, every leaf, and each change
  in what a pig expects of the fridge.
- On each night, the winning minutes agree with playing the whole night again for each of the sixty.
- Looking back, playing on, the mark and the winning minutes are played on the page, against known
  answers. A minute is picked by key, mouse and finger. Stars from before the mark are still read.
- Generated nights that are left at any point come back with the same diary and the same minutes to
  go back to. Text that's damaged, or whose night would have ended, isn't read.
- The page is reloaded while paused, running, hurried, in a hold, in a raid, on the Midnight card,
  looking back and after an ending, and it's closed and opened a day later. Every way of carrying on
  switches the sound on.
- Two tabs play by turns and at once. The game plays with storage full, and a win's stars are saved
  when the kept night has taken the last of Chromium's room.
- Chromium is killed ten seconds after a win, a loss and a change of night. Runs of three nights,
  which end in every way, have their saved texts turned back to each moment, as a crash would.
- Each night can be won with three stars, and the coach's advice wins the first. What the coach
  says comes true for players who obey it only now and then. The first night's tip wins with its
  last tap at any minute that it allows. The other nights' tips are hints, and aren't played out.
- The page's figures, bars, timeline, graphs and endings are read back against known answers.
- Keys, the mouse and a finger work the button, through a pause, a hidden tab, a lost focus or a
  change of night. A touch that the browser cancels shuts the door in the evening, and pauses a raid.
- In six windows, each button that gives way to another is pressed twice, by finger or by mouse.
  In up to four, fingers tap and hold into the cards that come up by themselves. Most other page
  tests run with no layout, where no press is stray.
- Tapping a key into midnight doesn't use up the raid, and a stalled frame costs a quarter of a
  second at most.
- While the clock runs, the door is open exactly when the button is held, and only the evening can
  be hurried, with the door shut. The page tests check both after each event.
- Tab reaches whatever has a tooltip, and Space and Esc work while one shows.
- Every card's title and buttons are in view, in six windows from 320 by 568 up. In eleven, the
  controls and every pig's figures are in view during play and while looking back, the moons stay
  in their markers, and the Midnight card leaves the timeline clear.
- In Chromium's light and dark forced colors, at 1280 by 720, the stars, hand, meters and leaves are
  read back from pixels. On three screens, each fill and each state of an element still shows.
- A squeal is played as it begins, unless the clock is hurried. Once muted, nothing new is played.
  Chromium plays the noises with no error, but nobody has listened to them.

## What the brief left open

- A pig never gives up hope, which is the total of 100 above. Without that, empty visits alone would
  win, and there'd be no need to teach it anything.
- One hold tosses once, after 0.8 seconds. The raid tosses nothing, since your hands are full.
- A sound that comes again before it has died away counts once, so two quick taps are one lesson.
- When there aren't enough leaves to go round, the pigs that are nearest the fridge get them.
- In the evening, squeals fill the baby's meter and quiet drains it. In the raid, one is enough.
- The clock stops at midnight, for a card. Space doesn't dismiss it, and Enter does only after a
  second with no tap.
- The raid has to begin before one o'clock. Leaving the window pauses it, and doesn't lose it.

## The code

| In site/src | |
|-|-|
| rules/ | The game, with no vars or views. Begin with pig.stet and night.stet. |
| rules/attempt.stet | A night with all that's been done in it, which can be turned back |
| rules/kept_night.stet | A night in play as text, which is read back by playing its presses again |
| rules/visits.stet, rules/hindsight.stet | What each visit taught, and when a raid would have won |
| rules/holds.stet | Proofs about a whole hold of the button, which the page doesn't call |
| game.stet | The night that's being played, its clock, the button and the picked minute |
| presses.stet, ruler.stet | Which button a tap or a click was aimed at |
| scene/, panels/ | The house in SVG, and the HTML around it |
| speaker.stet, synth.stet | The sounds |
| progress.stet | The saved stars and marks |
| keeper.stet | The night that the browser keeps |

The scripts in test/ kill Chromium and force its colors, which a page test can't. The one in slow/
plays a whole night in real time first, so it's run by hand, as its top lines say.

It uses Stet's look, icons and tooltips, and leaves six parts that might have fitted.
widgets/dialog is modal, but the timeline, the pigs' cards and the button have to stay in reach
beside a note. widgets/tabs selects on each arrow key, which would throw away a night in play.
widgets/shortcuts hears a press, but not how long a key is held. extra/undo steps through whole
copies one at a time, where going back jumps to a minute and has to be proved. extra/data_table is
for rows to sort and filter, and the visits are a row of buttons in the order of the night.
widgets/range_slider has two thumbs, so the strip uses the browser's own slider.
