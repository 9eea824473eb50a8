# Reviews

## 2027-01-09, at fcfc9c1

I drove the built site in headless Chromium, on four cores with no GPU, by mouse, touch and keyboard.

These held:
- 70 random cards, stepped through a whole loop while the canvas was read. They had every motion, both sides of the crowd, and level, jagged, partial and missing crowds. No copy popped in or out, and the frame after the last was the first, with the same count.
- In front of the crowd: a swoop over the people and over an earlier thing, the hidden marks at the card's edge, Undo and Redo, and a GIF, which decoded to 150 pictures in just 5 seconds.
- Undo after drawing, typing and sliding, keys pressed under the dialog, and double clicks on Remove.
- Two tabs, with one frozen or brought back by Back, full storage, and links that were cut short or had text added.
- The largest drawings (a link of 736,000 characters), odd words, and a phone 360 pixels wide.

Below, *the busy card* is the sample with Confetti added three times, and all five things at 30 a second, Size 320 and Speed 30%. It has about 2,500 in flight, and played at 4 frames a second.

### Bugs, worst first

1. **While a card plays slowly, a throw is saved much faster than it was drawn.**
   - Input: on the busy card, while it plays, drag an arc from (1000, 2400) up to (2000, 600) and down to (3000, 2400), in 2 seconds and with no pause.
   - Right answer: a throw of 2.0 s. README.md says that you throw "as fast or as slowly as it should fly", and SPEC.md that copies blend the throws' timing. The same drag gives 2.0 s while that card is paused.
   - It did: saved a throw of 0.97 s, both times, with no message. So its copies fly twice as fast, on any machine that the card is sent to. A 2 s scribble with six wiggles was saved as 1.3 s with about four.
   - A slower machine needs less. With Chromium's CPU slowed four times, and just the sample's two things at those settings, 2 s became 0.63 s. At 12 frames a second or more, the time was right.

2. **Save GIF all but stops while its tab is in the background.**
   - Input: on the sample, press Save GIF, and switch to another tab while you wait.
   - Right answer: the GIF is saved in seconds. It takes 4 with the tab in front, and nothing says to stay there.
   - It did: reached 47% after a minute, and 49% after 4 minutes 40 seconds, when I gave up. At that pace it needs over an hour. In a second try, it finished within 5 seconds of my going back to its tab.

3. **On a busy card, holding an arrow key ties up the editor long after it's let go.**
   - Input: on the busy card, select a throw and hold the right arrow for 2 seconds, at 30 repeats a second.
   - Right answer: the throw stops about when the key is let go. README.md makes a held key one step, and gives about a second for a change to the fullest card.
   - It did: took 23 seconds to get through those keys. It took 48 with eight six-second throws for each thing and a loop of 8 seconds, 9 with just the sample's two things at the busy card's settings, and 2.7 on the sample. The throw did end in the right place.

### For the owner to decide

README.md names each of these gaps.
- **A rollback drops the switches without a word.** I switched Caps in front, opened the page from before the switch (798ceca), and changed the sky. The card was saved with no switches. An older tab that had stayed open did no such harm: it said that its change couldn't be saved.
- **A crash can lose recent work.** Two seconds after I added a thing, it wasn't in the browser's storage on disk. One that I'd added ten seconds before was.
- **An arch and a dip cancel out.** Two birds cross from (0, 1200) and (0, 1300), one arching up by 900 and one dipping by 900. They make one stream, and 7 of its 20 copies rise or fall by less than 200. SPEC.md keeps opposing throws apart, but these head the same way.
- **The total in flight has no limit, and can pass README.md's 4,000.** The fullest card had 6,105 when its things twirled in front of the crowd and were thrown to the top edge, and a change took 3 seconds.

These two aren't in README.md, and could fairly be left.
- **A low pass in front of the crowd doesn't come in from the side.** A bird that's thrown level from (0, 2600) to (4800, 2600), over a crowd at 2400, is "from the crowd". With All along, its copies rise from all along the bottom edge. The ticket does ask for the same streams on either side.
- **A very wide name squeezes the tabs on a phone.** At 360 pixels, with five things and the chosen one named with 16 Ws, the other four tabs overlap. "Graduation caps" fits.
