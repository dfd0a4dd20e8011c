# Quietly to the Fridge

A one-button game about misleading guinea pigs. They squeal whenever they expect lettuce, they're
sure that the fridge means lettuce, and the baby is asleep upstairs. You have from nine until
midnight to teach them that it's some other noise. Then you get one raid.

    stet run --watch    # serves it at http://127.0.0.1:8080, with Node 22.15 or later
    stet prove          # proves the rules
    stet test           # runs the tests, some of them in Chromium
    stet release        # writes the site to site/dist

It's HTML and SVG, written in Stet. Stet's pages are experimental, and this one has been tried only
in Chromium.

## How to play

Use the big button, or Space. Esc pauses.

- **Hold** just after a noise, to toss each pig a leaf. That noise gains, and so does the fridge.
- **Tap** between noises, for an empty visit. The fridge loses.
- **At midnight,** hold for six seconds without one squeal. The cuckoo and the pipes don't go to bed.

The first of the six nights has a coach. Any night can be chosen, and the browser keeps your stars.

## The rules

These are proved of the code in site/src/rules, for every setup and every way of playing.

- **A pig learns only from what it heard.** An expectation rises only when the pig eats a leaf with
  that sound in its ears, and falls only when the sound dies away with no leaf. A sound that's out
  of earshot never gets into its ears. What's in earshot, and when the schedule makes each noise,
  are only tested.
- **Each lesson has an exact size,** which is the pig's own share of the way to 100 or to 0, except
  that its expectations never total less than 100. That's proved of one pig's eating and waiting.
  That a night gives each pig every lesson that's due is only tested.
- **A pig squeals exactly when** the sounds in its ears add up to more than its own threshold.
- **Every leaf is counted once.** It's in the fridge or in one pig. A toss takes one for each pig,
  or as many as are left, so tossing stops when they run out. How long a hold has to be, and who
  gets the last leaves, are only tested.
- **The snack takes a whole raid with no squeal,** and the baby asleep. Letting go ends the raid.

The rest is only tested:

- Generated evenings go the same way as in a separate, plainer model of the pigs.
- Each night can be won with three stars, and the coach's advice wins the first.
- The page's figures, bars, timeline, graphs and endings are read back against known answers.
- Keys, the mouse and a finger work the button, through a pause, a hidden tab or a change of night.
- Muting stops the tones, and Chromium plays the noises with no error. Nobody has listened to them.

## What the brief left open

- A pig never gives up hope, which is the total of 100 above. Without that, empty visits alone would
  win, and there'd be no need to teach it anything.
- One hold tosses once, after 0.8 seconds. The raid tosses nothing, since your hands are full.
- When there aren't enough leaves to go round, the pigs that are nearest the fridge get them.
- In the evening, squeals fill the baby's meter and quiet drains it. In the raid, one is enough.
- The raid has to begin before one o'clock. Leaving the window pauses it, and doesn't lose it.

## The code

| In site/src | |
|-|-|
| rules/ | The game, with no vars or views. Begin with pig.stet and night.stet. |
| game.stet | The night that's being played, its clock and the button |
| scene/, panels/ | The house in SVG, and the HTML around it |
| speaker.stet, synth.stet | The sounds |
| progress.stet | The saved stars |

It uses Stet's look, icons and tooltips, and leaves three parts that might have fitted.
widgets/dialog is modal, but the timeline, the pigs' cards and the button have to stay in reach
beside a note. widgets/tabs selects on each arrow key, which would throw away a night in play.
widgets/shortcuts hears a press, but not how long a key is held.
