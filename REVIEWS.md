# Reviews

## 2027-01-09, at fcfc9c1

I drove the built site in headless Chromium, on four cores with no GPU, by mouse, touch and keyboard.

These held:
- 70 random cards, stepped through a whole loop while the canvas was read. They had every motion, both sides of the crowd, and level, jagged, partial and missing crowds. No copy popped in or out, and the frame after the last was the first, with the same count.
- In front of the crowd: a swoop over the people and over an earlier thing, the hidden marks at the card's edge, Undo and Redo, and a GIF, which decoded to 150 pictures in just 5 seconds.
- Undo after drawing, typing and sliding, keys pressed under the dialog, and double clicks on Remove.
- Two tabs, with one frozen or brought back by Back, full storage, and links that were cut short or had text added.
- The largest drawings (a link of 736,000 characters), odd words, and a phone 360 pixels wide.

Below, *the busy card* is the sample with Confetti added three times, and all five things at 30 a second, Size 320 and Speed 30%. It has about 2,500 in flight, and played at 4 frames a second.

### Bugs, worst first

1. **While a card plays slowly, a throw is saved much faster than it was drawn.**
   - Input: on the busy card, while it plays, drag an arc from (1000, 2400) up to (2000, 600) and down to (3000, 2400), in 2 seconds and with no pause.
   - Right answer: a throw of 2.0 s. README.md says that you throw "as fast or as slowly as it should fly", and SPEC.md that copies blend the throws' timing. The same drag gives 2.0 s while that card is paused.
   - It did: saved a throw of 0.97 s, both times, with no message. So its copies fly twice as fast, on any machine that the card is sent to. A 2 s scribble with six wiggles was saved as 1.3 s with about four.
   - A slower machine needs less. With Chromium's CPU slowed four times, and just the sample's two things at those settings, 2 s became 0.63 s. At 12 frames a second or more, the time was right.

2. **Save GIF all but stops while its tab is in the background.**
   - Input: on the sample, press Save GIF, and switch to another tab while you wait.
   - Right answer: the GIF is saved in seconds. It takes 4 with the tab in front, and nothing says to stay there.
   - It did: reached 47% after a minute, and 49% after 4 minutes 40 seconds, when I gave up. At that pace it needs over an hour. In a second try, it finished within 5 seconds of my going back to its tab.

3. **On a busy card, holding an arrow key ties up the editor long after it's let go.**
   - Input: on the busy card, select a throw and hold the right arrow for 2 seconds, at 30 repeats a second.
   - Right answer: the throw stops about when the key is let go. README.md makes a held key one step, and gives about a second for a change to the fullest card.
   - It did: took 23 seconds to get through those keys. It took 48 with eight six-second throws for each thing and a loop of 8 seconds, 9 with just the sample's two things at the busy card's settings, and 2.7 on the sample. The throw did end in the right place.

### For the owner to decide

README.md names each of these gaps.
- **A rollback drops the switches without a word.** I switched Caps in front, opened the page from before the switch (798ceca), and changed the sky. The card was saved with no switches. An older tab that had stayed open did no such harm: it said that its change couldn't be saved.
- **A crash can lose recent work.** Two seconds after I added a thing, it wasn't in the browser's storage on disk. One that I'd added ten seconds before was.
- **An arch and a dip cancel out.** Two birds cross from (0, 1200) and (0, 1300), one arching up by 900 and one dipping by 900. They make one stream, and 7 of its 20 copies rise or fall by less than 200. SPEC.md keeps opposing throws apart, but these head the same way.
- **The total in flight has no limit, and can pass README.md's 4,000.** The fullest card had 6,105 when its things twirled in front of the crowd and were thrown to the top edge, and a change took 3 seconds.

These two aren't in README.md, and could fairly be left.
- **A low pass in front of the crowd doesn't come in from the side.** A bird that's thrown level from (0, 2600) to (4800, 2600), over a crowd at 2400, is "from the crowd". With All along, its copies rise from all along the bottom edge. The ticket does ask for the same streams on either side.
- **A very wide name squeezes the tabs on a phone.** At 360 pixels, with five things and the chosen one named with 16 Ws, the other four tabs overlap. "Graduation caps" fits.

## 2027-01-09, a second look, at 9b190b9

I drove the built site in headless Chromium, where the review above hadn't looked. The code is the same, so I didn't try its three bugs again.

These held:
- Undo and Redo by keyboard after typing, throwing and sliding, typing at the start of a field, and Japanese input that runs past a name's limit while it's composed.
- Storage that the browser blocks, where the editor works and says that it can't save, and a link still opens. Copy link on a plain http address, and Back from Make your own.
- GIFs of the sample, which had the same bytes after a canceled one, and when the card was changed and played meanwhile.
- A throw that's let go outside the window, and a crowd that's redrawn higher or lower under the sample's throws.
- Memory, over 40 trips to Play card, a 15 s slide, and over 100 changes to a card with the largest drawings.

### Bugs, worst first

1. **A small backswing makes a throw come from the opposite side, so most of its copies are seen flying against it.**
   - Input: add Birds, and remove their throws. Press at (200, 1200), draw back to (150, 1200) in 0.2 s, and sweep to (4700, 1000) in 0.6 s. The backswing is 10 pixels in a window 1400 wide.
   - Right answer: birds that come in from the left and fly right, as they do without the backswing. README.md says to start "near an edge for things that drift in", and SPEC.md that copies blend the throws.
   - It did: named the stream "Rightward from the right", with no message. Each bird enters on the right, crosses the whole card leftward, turns, and only then follows the throw. Over a loop, 91% of the birds in sight faced left, under an arrow that points right.
   - It did the same with backswings of 100 and 150, with sweeps of up to 1.5 s, and by touch with one of 300. Beside the ready-made throws, it gets a stream of its own, as coming "from another place". Confetti that's lifted from (2400, 150) to (2400, 80) and then dropped is "Downward from the crowd". A slip of 3 pixels at the press did no harm.

2. **After the browser's graphics restart, the card is only a crowd in the dark.**
   - Input: play the sample, in Play card or from a link, and have the browser's GPU process restart, as it does when a graphics driver resets. I forced that with DevTools' `Browser.crashGpuProcess`, with canvases accelerated by SwiftShader. I didn't see it happen by itself.
   - Right answer: the card plays on, once the browser has given the canvas back. It did give it back, with a `contextrestored` event.
   - It did: lost the sky, the words and every copy, and smeared the crowd's arms, with no message. It was still so after 30 seconds, and after Pause and Play. A reload brought it back.

3. **All along doesn't launch all along a side, and can be narrower than Near my throws.**
   - Input: Birds with one level throw from (0, 1200) to (4800, 1200), no flutter, Variety 0 and 30 a second.
   - Right answer: birds from all of the left edge that's in the open. README.md says "**All along** the crowd or their edge".
   - It did: kept every bird between heights of 883 and 1518. Near my throws at 1500 spread them from 14 to 2692.
   - A test expects this, and older cards have to play as before, so it may be the words that are wrong. Neither README.md nor the page tells a user of it.

### For the owner to decide

README.md names the limits behind the first of these, and none of the others.
- **An arrow key that's held on a slider can use up all of Undo.** Each repeat is a step. I replaced my card by New, and was told "Undo brings back the card that you had". I then held right and left on Size for 210 repeats, which is 7 seconds at 30 a second. Undo ran out before it got back to my card, which was lost.
- **A long stroke eats into its own edges.** I colored in a square 600 wide with the Brush, in one stroke of 100 passes and 20 seconds. Its turns were cut short by up to 150, which left bites out of its sides. With 40 passes it was 45, and with the 100 in five strokes, 12.
- **On a phone held sideways, the card is taller than the screen.** At 844 by 390, it's 503 high, so the crowd and the top of the sky barely show together. A swipe to scroll past it adds a throw, and there are only 20 pixels beside it. Also, pressing a number that's cut off by the screen's edge scrolls the page, and a slip of one pixel then moved its throw down by 66.
- **Words that run right to left have their last mark at the wrong end.** "מזל טוב!" is painted with its "!" on the right, before the first word. So is an Arabic message.
- **With high contrast colors forced, the inks and skies are blank boxes,** all but the chosen ones.
- **Over a tall crowd, one of the ready-made Birds' throws launches from the crowd.** With the line at 1800, it's "Rightward from the crowd", and no longer blends with the other.
- **A busy card's GIF takes three times as long while the card plays.** With a loop of 8 seconds, the busy card above took 95 seconds, and 31 when paused.
