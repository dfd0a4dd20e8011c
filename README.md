# Quietly to the Fridge

This is a one-button game about misleading guinea pigs. You want a midnight snack, but the pigs are
sure that the sound of the fridge means lettuce. They squeal whenever they expect some, and the baby
is asleep upstairs. You have from nine until midnight to teach them that lettuce follows some other
noise. Then you get one raid on the fridge, and it has to be silent.

## Starting the game

The game is a web page of HTML and SVG, written in Stet. With Stet and Node 22.15 or later, run this
in the project's folder, and open http://127.0.0.1:8080.

    stet run --watch

## How to win night 1

Biscuit's card shows what he expects of each sound. He squeals at anything over 40, and the fridge
starts at 100. The kettle boils at 12 and 42 minutes past each hour, so you can blame it on that.

Press "Begin the evening", and watch the clock, on which an hour takes 24 seconds. To **feed**, hold
the big button or Space for a second, which tosses him a leaf. To **tap**, press it and let go at
once, which gives him nothing. A tap takes a moment to sink in.

| At | Do this | The fridge becomes | The kettle becomes |
|-|-|-|-|
| 9:13 | Feed, just after the kettle. | 100 | 40 |
| 9:23 | Tap. | 60 | 40 |
| 9:43 | Feed, just after the kettle. | 76 | 64 |
| 9:53 | Tap. | 45 | 64 |
| 10:00 | Tap. | 36 | 64 |

His card now says "Fooled". Press the fast-forward button, "Hurry to midnight". When the Midnight
card comes up, press "Creep downstairs", and then hold the big button for six seconds, until it has
filled. That wins the cake and all three stars.

## The rules

### The controls

- You open the fridge with the big button or with Space. Enter works too, while the button has the
  focus. The door stays open until every key and finger has let go.
- Esc pauses, and carries on again. Leaving the window pauses too. A pause shuts the door in the
  evening, and a paused raid goes on only when you hold the button again.
- If the browser cancels a touch, that shuts the door in the evening, and pauses a raid.
- Only the evening can be hurried, and only with the door shut. A stalled frame costs you a quarter
  of a second at most.
- There are six nights, and you can choose any of them. The first has a coach.

### The pigs

- Each noise comes at its minute of every hour. Only the cuckoo and the pipes go on after midnight.
- A pig hears what's made within earshot, and nothing else. Every pig hears the fridge when it
  opens, and all through a raid.
- A sound stays in a pig's ears until it dies away or the pig eats. A sound that comes again before
  it has died away counts once, so two quick taps are one lesson.
- What a pig expects of a sound rises when it eats a leaf with that sound in its ears, and falls
  when the sound dies away with no leaf. Nothing else changes it. Each lesson moves it that pig's
  own share of the way to 100, or to 0.
- A pig never gives up hope, so its expectations always total at least 100. Otherwise empty visits
  alone would win. If it can't afford two losses at once, the fridge's comes first.
- A pig squeals exactly when the sounds in its ears add up to more than its own threshold.

### The lettuce and the baby

- A hold in the evening tosses once, after 0.8 seconds. A tap never tosses, and nor does the raid,
  when your hands are full.
- A toss takes a leaf for each pig, or as many as are left, and the pigs nearest the fridge get the
  last ones. Every leaf is either in the fridge or in one pig, so tossing stops when they run out.
- Only squeals stir the baby. Twenty times a second, each squealing pig adds two to its meter, or
  quiet takes one off. A full meter ends the night, and in the raid one squeal fills it.

### The raid and the stars

- Midnight comes after three hours, and the clock stops for a card. You doze off at one o'clock if
  the raid hasn't begun.
- You win the snack exactly when the raid lasts six seconds with no squeal, and letting go ends it.
  Every pig has to be fooled. That's enough if no other noise is in their ears, or falls due.
- The snack earns one star. With it, you get another if the baby's meter never reached half, and
  another if a leaf is left.
- A win without going back also earns the mark "in one go". An ending card shows the mark if that
  try earned it, and a night's button shows it if any try has. Nights that were won before there was
  a way back have it.
- The browser saves each night's stars and mark. The stars never go down, and a mark is never lost.

### Looking back and going back

- The Paused, Midnight and ending cards offer "Look back". It shows the night so far on one strip,
  with its noises and visits, and changes nothing. "Never mind" or Esc returns to the card.
- A visit is a feed if it tossed a leaf, and the raid if it began at midnight or later. Any other is
  empty, even a long hold with no lettuce left.
- A visit is credited with the gains from its leaves, and with the loss when the fridge faded
  without one. A lesson from visits that ran together goes with the last. One that's still to come
  shows as "nothing yet".
- You can pick any whole minute from 9:00 to the present, or midnight at the latest. Picking a visit
  picks five minutes before it, within those limits. The house, the clock, the pigs' cards and the
  gauges show that moment, silently.
- A minute is the moment when the clock reached it, before any press in it. If the fridge was open
  then, the latest earlier minute when it was shut is used.
- "Play from here" drops everything later, and runs the clock unhurried, with the door shut. From
  midnight, it brings up the Midnight card. The night is then just what the remaining presses would
  have made it, played straight through, and its stars are judged on that.
- You can go back any number of times, even after a win. Playing from any minute but 9:00 counts as
  going back, even from the present one. Starting again from 9:00, by any route, is a fresh try.
- After a loss at or past midnight, the card gives every stretch of whole minutes, from 12:00 to
  12:59, in which beginning a raid would have won. If there are none, it says so, and names any pigs
  that weren't fooled at midnight. It also offers "Back to midnight", which counts as going back.
- The very moment when the baby woke can be looked at, but not played from. So a baby that wakes on
  the stroke of midnight leaves no "Back to midnight".

### Leaving and coming back

- If you reload the page, or close it and open it again in the same browser, the night in play is
  back at the moment when you left it. You needn't have paused, and nothing happens in the house
  while you're away.
- It comes back on the Paused card, or on the Midnight card if that was up. It's silent and
  unhurried, and the clock waits. Leaving in the middle of a hold is like pausing in it, and leaving
  while you look back is like "Never mind".
- "Look back" still shows the whole night. Coming back doesn't count as going back, though a night
  that had gone back still has.
- One night is kept: the one that was last played, in whichever tab. A tab is being played while its
  clock runs, or when it goes back. Opening it, looking back in it or closing it changes nothing.
- A night that hasn't begun isn't kept, and one that ends, in any tab, leaves nothing kept. "Start
  over" and choosing a night throw the kept one away, without asking.
- With nothing kept, the page opens on the briefing of the first night that's still to be won, or of
  night 1 if all are won. A kept night that can't be read counts as none.
- If a night can't be saved, the game still plays. The last save is thrown away, so that an
  out-of-date night doesn't come back. Keeping a night never costs a saved star.
- If the browser is killed outright, a win keeps its stars and its mark, and a night that had ended
  or been thrown away stays gone. They're safe a moment after the night ends, and they're put right
  a moment after the page opens.

### Stray presses

A tap or a click that's aimed at one button never works another that comes up under it.

- A double tap does what a single one does, if the first takes its button away. A press counts as
  the same tapping if it's where that button was, within 0.38 seconds of the last one's end.
- Tapping the evening's big button counts as going on until there's a second's rest, so it never
  presses the Midnight card or an ending card. Nor does a finger that's lifted from under a card.
- For 0.38 seconds after one of those cards comes up, it takes no press where a button just was.
- While the evening runs, every press on the big button counts at once, but for one of the limits
  below.
- Keys go by the focus, and are held back only on the Midnight card. Space doesn't dismiss that, and
  Enter does only after a second with no tap.

### Sight and sound

- A squeal is heard as it begins, unless the clock is hurried. Once you press Mute, nothing new is
  played, though a noise that has begun plays out. Every way of taking up a night asks the browser
  to switch the sound on.
- Tab reaches whatever has a tooltip, and Space and Esc work while one shows.
- From 320 by 568 up, each card's title and buttons are in view. So are the controls and every pig's
  figures, during play and while looking back. The moons stay in their markers, and the Midnight
  card leaves the timeline clear.
- In a contrast theme, the meters, bars and buttons take the theme's colors, and stars that aren't
  won and leaves that are gone shrink to dots. The house and the graphs keep their own colors.

## Limits

- Stet's pages are experimental, and this one has been tried only in Chromium.
- The game needs a button that can be both pressed and released.
- A double Enter on "Creep downstairs" loses the raid.
- For 0.38 seconds after a button goes, a press on the big button in that same spot is dropped.
  While the evening runs, more tapping doesn't prolong that.
- Space takes up a paused raid wherever the focus is, except on "Look back". So does Enter on the
  big button, which has the focus. One short press of either loses the raid.
- A killed browser can lose the last minute of a night in play, in real time. That's two and a half
  hours on the game's clock, or all of a night that was hurried or had just begun. The night comes
  back as it was before that, with no notice. A press of Mute in that minute can be lost too.
- You aren't told when a night can't be kept.
- A second tab can throw away the kept night, as by "Try again" on an old ending card. The tab that
  was playing that night loses it if it's reloaded before it's played again.
- A second tab is also a way back that keeps the mark. A raid that's lost in one tab can still be
  won "in one go" in another that was opened before it.
- A browser allows no sound until a click, or a key other than Esc. So a night that has come back is
  silent until the next press if Esc takes it up, and a raid may stay silent if a finger does.
- At 568 by 320, and up to about 608 by 342, the pigs' figures are below the bottom of the window,
  and the Midnight card can cover the timeline.
- On a pig's card, a screen reader is given the figures, but not which sound each is for.

## What's proved and what's only tested

**These are proved,** for every setup and every way of playing:

- The rules under "The pigs" and "The lettuce and the baby" hold. So do those that say when midnight
  comes, when you doze off, when the raid is won and which stars it earns.
- Going back keeps just what came before the minute that's used, and leaves the night as those
  presses would have made it. It counts as going back unless that minute is 9:00.
- The winning stretches hold a minute exactly when a raid begun then would have won, given the house
  as it stood at midnight. They're in order, and each is as long as it can be.
- Recording a win never lowers a night's stars, takes its mark or changes another night's. It adds
  the mark exactly when it's told that the win was in one go.
- A night that's written down in play reads back as it was left, except that an evening's door is
  shut. Nothing reads back as a night that's over, or that no presses could have made.
- Keeping, finding or throwing away a night never writes over the saved stars, and the page asks to
  throw the night away before it records a win.

The proofs take each pig's place, threshold and quickness as given, and how long each sound lingers.
They say nothing of a call that panics. An index or a sum that isn't proved safe is checked as it
runs.

**Everything else is only tested.** That includes these things, on which the proofs lean:

- Each pig has the right sounds in earshot, apart from the fridge, and the right expectations at
  9:00.
- Every press and tick reaches the rules. Playing, going back, coming back and the winning minutes
  all pass them on by `after_step`, so a slip there would be the same in all four.
- The house is found as it stood at midnight, and each win is reported with its stars and its mark.
- The stars and the night are saved at all, and the night gives up its room for a win's stars.

It also includes the controls, stray presses, several tabs, recovery from a crash, the diary that
the visits and graphs are read from, and all that the page draws or plays. The tests compare
generated nights with a separate, plainer model, and play the page against known answers, in up to
eleven window sizes. They win each night with three stars, and win the first by its coach, by its
tip and by the table above. The other nights' tips aren't played out, and nobody has listened to the
sounds.

## Working on the code

    stet prove          # proves the claims
    stet test           # runs the tests, some of them in Chromium
    stet test --scripts # also runs the scripts in test/, which kill Chromium and force its colors
    stet release        # writes the site to site/dist

The script in slow/ plays a whole night in real time, so it's run by hand, as its top lines say.

| In site/src | What it has |
|-|-|
| rules/ | The game itself, with no vars or views. Begin with pig.stet and night.stet. |
| game.stet | What the player can do: choose a night, pause, hold the button and go back. |
| present.stet, clock.stet, grips.stet | The night in play, its clock, and what's holding the button. |
| shown.stet | The night as it's drawn, which is an earlier minute while looking back. |
| app.stet, panels/, scene/ | The page, its HTML, and the house in SVG. app.css shares out the window. |
| aims.stet, presses.stet, ruler.stet | Which control a tap or a click was aimed at. |
| speaker.stet, synth.stet | The sounds. |
| stores.stet | What the browser stores under which key, and why some of it is stored twice. |
| progress.stet, keeper.stet | The saved stars and marks, and the kept night. |
| backups.stet, recovery.stet | The copies that outlast a crash, and putting things right from them. |

A file's tests are beside it, under the same name. Those that cut across files are named for their
subject: keys, touch, tooltips, layout, looking, going_back and coming_back. They all play a night
by rules/playing.tests, and the page's tests share helpers.tests. Most of those run with no layout,
where no press is stray.

The page uses Stet's look, icons and tooltips, and leaves six parts that might have fitted.
widgets/dialog is modal, but the timeline, the pigs' cards and the button have to stay in reach
beside a note. widgets/tabs selects on each arrow key, which would throw away a night in play.
widgets/shortcuts hears a press, but not how long a key is held. extra/undo steps through whole
copies one at a time, where going back jumps to a minute and has to be proved. extra/data_table is
for rows to sort and filter, and the visits are a row of buttons in the order of the night.
widgets/range_slider has two thumbs, so the strip uses the browser's own slider.
