# Graduation Cap Fountain

This web page makes an animated graduation card. You draw one cap and a few throws, and it launches an endless stream of caps from a cheering crowd. Each cap blends the shape and timing of the throws nearest to it. The card loops without a seam, and you can send it as a link or save it as a GIF.

It's written in Stet, whose pages are experimental, and it has been tried only in Chromium.

    stet run --watch       # serves it at http://127.0.0.1:8080, and needs Node 22.15 or later
    stet test              # runs the tests, some of them in Chromium
    stet test --scripts    # also drives the built site, and needs Python 3.10 or later
    stet prove             # proves the claims
    stet release           # writes the site to site/dist

## Make a card

Run `stet run --watch`, and open http://127.0.0.1:8080. The page begins with a sample.

1. Choose **New**, and then **Blank card**. If the page asks about an earlier card, choose **Replace it**.
2. Drag a diamond on the pad that says "Draw one thing here". That's your cap.
3. Drag across the whole card, about a fifth of the way up. A crowd stands along that line.
4. Press on the crowd, well in from the left edge, and sweep up, to the right and down again. Caps start to fly, at the pace of your hand.
5. Throw two more such arcs, farther to the right. The list shows all three as "Rightward from the crowd".
6. Wiggle on the pad that says "Scribble here". Every cap now flutters on its way down.
7. Type "Well done, Sam!" in **Greeting**.
8. Press **Copy link**, and open that link in another tab. It plays your card by itself. The link holds the whole card, so it works for anyone who can reach the page.
9. Back in the editor, press **Save GIF**. In a few seconds you have graduation-card.gif, which is one loop of 5 seconds, 720 pixels wide.

From there, **Add** brings in confetti, birds, balloons, stars or another drawing of your own. The Mixed ink gives each copy its own color, and a throw from near an edge makes things drift in. **Arrange** changes the throws that you've drawn, and **Play card** shows the card without the editor.

## What's proved and what's only tested

The page plans each copy's *flight*, which is where it is in every frame, and then paints that plan. A flight is a *blend* of some throws, with coasting added at its ends and the flutter on top, and it's slowed wherever it's too fast. The proofs are about the plan, and they hold for any card.

| Subject | What's proved | What's only tested |
|-|-|-|
| The loop | The frame after the last lists the same copies as the first. Each frame lists every copy in flight once, in a steady order, and none jumps. | The canvas, the player and the GIF show those frames, and the sky and the crowd have no seam either. |
| Streams | Each throw gets the source, the stream and the name that the rules give. A throw that gets 400 away never comes from where it's going, unless it starts at the crowd. | The list shows those answers, and copies coast in from the source. |
| Blends | A blend is a scaled average of up to three throws of one stream, and no other throw has a part in it. | The nearest throws are chosen, their path and time come out right, and the finished flight follows its blend. |
| Appearing and vanishing | The whole square round a copy is out of sight in its first and last frames. Between its line's ends, the crowd follows that line. | A copy is painted inside its square. The crowd is painted solidly, and falls away beyond its line's ends. |
| Rates and places | Every stream flies at its rate, and nothing else does. With Near my throws, the stretches take even turns, and each copy's place is in its stretch. The range for All along is on the card. | Copies for All along start in that range. Copies are spread along their ranges and over the loop, and the bands match. |
| Layers | Each copy is listed on the right side of the crowd, in the right order. No thing's settings change another's flights. | The canvas paints the lists in that order, and a thing that's switched keeps its own paths. |
| Arranging | A move, a new time and a mirror do just what the rules say, and a throw is found hidden just when they say. | The controls ask for the right edit, and the list and the messages show what was found. |
| Older cards | A thing from before Launch keeps each throw's path and time once it's been read, and gets All along, behind the crowd. | They can be read, and keep everything else. Three older links, two saved cards and the sample plan the same flights as before. |

All the rest is only tested, including the flutter, the coasting, the poses, the editor, Undo, saving, links and GIFs. The proofs say nothing about a call that panics or never ends, so the tests run generated cards and the fullest card through the planner. A card's limits, such as its eight throws, are checked whenever it's read.

## The rules

Distances are on a card that's 4800 wide and 3000 high. The first three rules are the brief's, from SPEC.md. The rules for copies are about a card that's playing, and when you change a card, its flights change at once.

### The frame after the last is the first

Those two frames have the same copies at the same points of their flights, and so the same number in flight. From each frame to the next, even from the last to the first, a copy that's in sight is still there, and has moved at most 200 across or down. The part of a throw that's faster is flown evenly at that limit, and a scribble that would move a copy more than 150 in a frame is scaled down.

### Throws that head in opposing directions are separate streams

- A throw is *leftward* or *rightward* by the farthest that it gets to either side of its start, if that's 300 or more. In a tie, the side that it reaches first counts. Otherwise it has no side.
- A throw *climbs* if it ever gets 300 or more above its start. It *dives* if it doesn't climb, and gets 300 or more below its start.
- Two throws *oppose* if one is leftward and the other rightward. They also oppose if one climbs, the other dives, and their start-to-end directions are more than a right angle apart. No others oppose.
- Each throw joins the first stream in which no throw opposes it or comes from another source. Throws are sorted afresh whenever a card is opened or changed.
- A stream with a leftward or rightward throw is named for that side. Any other is named for where its first throw ends. It's "Upward" if that's 300 or more above its start, and "Downward" if that's 300 or more below and none of its throws climbs. Otherwise it's "There and back".
- The list shows each stream in a box, with its name and its throws. Its box, guides, bands and numbers share one of four colors, which the streams take in turn.

A copy blends the three nearest throws of one stream, or all of them if there are fewer. Their weights aren't negative and add up to one, and the blend is scaled by between 74% and 126%. Redrawing a throw doesn't change another stream's copies, unless it changes which throws are in that stream.

### Copies appear and vanish only at the crowd or offscreen

In a copy's first and last frames, the whole square round it is behind the crowd or off the card. A throw that starts in midair is traced back to its source, and one that ends there coasts on until it's hidden.

The crowd stands in columns 20 wide. Between its line's ends, a column's top is within a unit of where the line crosses its middle highest, kept on the card. No column that has anyone in it is above the line's highest spot.

### A throw's source is the crowd, the top or a side

A throw is kept as it was drawn. Its *heading* is from its start to the first spot of its guide that's 400 or more away. If there's none, it's to the farthest spot, and to the first of those in a tie.

1. It comes from the left or the right if it starts within 200 of that edge, or beyond it, and its heading goes inward more than twice as far as up or down.
2. Otherwise it comes from the crowd if it starts no more than 350 above the crowd's top, and no more than 350 beyond its ends. So does a throw that never moves.
3. Any other is traced straight back against its heading, to whichever it meets first: the top, a side, or the height that the crowd has below its start. A side loses a tie.

### Every stream flies, at the rate and from the places that you set

Each stream of a thing that has a drawing launches at least one copy in each loop. A thing's streams share its copies by how many throws each has, rounded up. So it has at least its rate times the loop's seconds, and less than one more for each throw. Things that tumble or twirl flutter whenever they're coming down, and things that fly or float do it all the way.

A copy's *place* is where its blend starts, which is an x for the crowd or the top, and a y for a side. **Launch** chooses the places.

- **All along** spreads them along the whole crowd or the whole top. On a side, it reaches only 320 above and below the starts of a stream's throws.
- **Near my throws** keeps each in the *stretch* of a throw of its own stream, which the guides show as a band. A stretch is the places within the thing's distance of the throw's start, cut to the crowd's ends, or to the card's edge for the top or a side. A start beyond an end counts as at that end. A stream's stretches take turns, so their counts differ by one at most, even where they overlap. If it has fewer copies than throws, its last stretches get none.

### The crowd never covers a thing that's in front of it

From back to front come the things that have **In front of the crowd** off, the crowd, the things that have it on, and the words. A copy shows through the words. Among things with the same setting, the earlier flies in front, and copies keep their order from frame to frame. The switch is off at first, and has no message.

A copy that's in front appears and vanishes only off the card. One that's thrown from the crowd rises from the bottom edge, and one whose throw ends in the crowd falls, flies on or floats away, as its motion says. It follows the same throws, at the same rate, size and speed, but it may coast for longer, and so reach a spot later in the loop, at another point of its spin or flutter. No setting of one thing changes another thing's flights.

### A throw is marked hidden just when none of it is in the open

A throw is *hidden* if no part of its guide is both on the card and above the crowd's top. Level with the top isn't above it, and heads and raised arms don't count. If its thing is in front of the crowd, it's hidden only if no part of its guide is on the card. The card includes its left and top edges, but not its right and bottom ones.

A hidden throw is sorted and blended like any other, and the list marks it for as long as it's hidden. Drawing one shows a message, in place of any about a stream of its own, and so does a move that hides one. The playing card and the GIF show neither.

### A drag keeps the hand's time and shape

That holds however slowly the card plays, though a rest is cut to 0.12 seconds. A throw or a scribble is slowed or hurried to take between a third of a second and six seconds. A playing card stands still while you draw, throw or scribble, and then goes on by itself. Escape abandons any drag, and so does leaving the window. The right button doesn't drag, and a second finger can't take a drag over. A crowd's line has to cover at least 300 of the card's width.

### Arranging a throw never changes its shape, or any other throw

Press a throw's number, on the card or in the list, to select it. Only its × removes it. A throw that's moved or retimed keeps its number, and is sorted, named and marked as if it had been drawn there.

- You **move** it by dragging its number, or by 50 with an arrow key, and the copies follow when you let go. It stops where any of it would pass 600 beyond an edge, and across and down stop separately. A slider, a field, a menu or the tabs keep the arrow keys while they have the focus, and a switch doesn't.
- **Time** sets how long it takes, from 0.4 to 6 seconds, and Speed applies on top. A throw that was drawn more quickly keeps its time until you set another.
- **Add its mirror** adds its reflection across the card's middle, with the same time, and selects that. The mirror gets the same messages as a throw that's drawn there.

The selection is cleared when you choose another thing or tool, or remove a throw. It's also cleared when Undo or Redo changes the number of things or of any thing's throws, and when another tab changes the card.

### One use of a control is one step for Undo

A drag, a mirror, a switch or one slide of a slider is one step. So is a run of typing, until you leave its field, and so is one press of a key, however long it's held. Undo takes back the last 200 steps, even one that replaced the card, until you reload or another tab changes the card.

### Your card is never replaced without a word

The browser keeps one card, so **New** and **Edit a copy** ask before they replace one that you've worked on. If the saved card can't be read, the editor shows the sample, with a notice that stays until a readable card is saved. A tab that was already open keeps the card that it had, and its notice says so. Playing, reloading and viewing a link leave the unreadable card untouched. The first change replaces it, and New and Edit a copy ask first.

Every older saved card and link opens. Its things are behind the crowd if it's older than that switch, and launch All along if it's older than Launch.

### Links and GIFs have the whole card

A link is about 5,000 characters for the sample. If the clipboard refuses it, a dialog shows it. A GIF has exactly one loop, and goes on being made if you turn to another tab. If the browser's graphics restart, the card comes back by itself, and a GIF that's under way starts again. Words that are too wide for the card are made smaller.

## Limits

**Room and speed**

- A card has room for five things, each with eight throws and 60 strokes.
- The total in flight has no limit. The fullest card, with every throw six seconds long, the highest rate, the largest size and the lowest speed, has about 3,700 copies in the air, or 4,000 if they're all in front of the crowd. Things that twirl down from the top can make that over 6,000. On four cores with no GPU, the fullest card played at about 10 frames a second, and the sample at 60.
- A busy card is slow to edit. A change to the fullest took about a second. Each repeat of a held arrow key is a change, so 2 seconds of them can tie up the editor for 20 or more. A busy card's GIF takes about three times as long while the card plays.

**Reading a hand**

- Some browsers don't list the moves that a busy page has missed, and nor does Chromium at a plain http address. There a drag can lose its start, while the card comes to a stop. At 3 frames a second, a throw of 2 seconds was saved as 1.6.
- Copies fly a backswing too, and coast in to meet it. After a quick one they overshoot and turn back. After a slanting one they come in well above or below the throw, or out of the crowd.
- A backswing of 400 or more is taken for the throw, which may then come from the opposite side. So is any backswing that's longer than the throw.
- The rules' numbers are sharp lines. A low throw from 201 inside an edge comes from the crowd, and so does a steep one from the corner, while a flat toss from the very end of the crowd comes from the side. A toss that gets 299 to the left is blended with a rightward arc, and one that gets 300 isn't.
- A throw is measured as its guide shows it, which is a little smoother than the hand was. The flutter and the coasting don't count.
- A long stroke loses detail. Coloring in with one stroke of 20 seconds cuts its turns short, and leaves bites in its edges. Several shorter strokes don't.

**Streams and flights**

- A throw with no side can join a stream of either side, so the order of the throws matters, and the copies near it swing less.
- A throw that swings both ways counts only for its farther swing, and one that climbs and then plunges counts only as a climb. Blending may flatten the other part.
- Some swings cancel. Two mirrored S shapes that swing 1000 to each side can both be rightward, and a cap between them then swings about 140. Two birds that cross the card, one arching up and one dipping down, are blended too.
- Two streams may have one name, though each has its own box and numbers.
- A copy may never come into sight, since a throw can stay behind the crowd, or carry it off the card before it's above the crowd.
- Removing a thing reshuffles the copies of the things after it.

**Saved cards**

- To keep more than one card, you have to copy their links. A browser that crashes can lose the last minute of changes.
- An older card plays differently if one of its throws now has another source. That can happen to a throw with a backswing or an early turn, or one that starts low by a side.
- An older version of the page can't read this one's links. If it's from before Launch, it can't read the saved card either. If it's from after Launch but before In front of the crowd, it shows every thing behind the crowd. After a rollback, its next change saves the card that way, with no warning. In a tab that was left open while this page was in use, it says that the change couldn't be saved.

**Screens and input**

- Drawing needs a mouse, a pen or a finger. A keyboard can add the ready-made things, arrange their throws and change every setting, but it can't draw, throw, scribble or move the crowd.
- While a field has the focus, a slide that begins with a press on a slider's track is two steps for Undo, since leaving the field ends the first.
- On a phone that's held sideways, the card is taller than the screen, and a swipe to scroll past it adds a throw. Pressing a number that's cut off by the screen's edge scrolls the page, which can move its throw.
- A very wide name squeezes the other things' tabs on a phone, until they overlap.
- Words that run right to left have their last mark, such as "!", at the wrong end.
- With high contrast colors forced, all but the chosen ink and sky are blank boxes.

## The code

| In site/src | What's there |
|-|-|
| rules/ | These are plain functions, with no vars or views, and they have all the claims. |
| rules/`card`, `throw`, `gesture`, `drawing`, `space` | These describe what a person makes. `stock` has the ready-made things, and `link` puts a card in a link. |
| rules/`source`, `course`, `streams`, `naming` | These find where a throw comes from and which way it goes, sort throws into streams, and name those. |
| rules/`launch` | It turns a card into a `show`. For each copy, `places` chooses the start, and `blend`, `coast`, `flutter` and `pace` shape a route. Those use floats, and only propose it. `track` then makes any route safe, in whole numbers. |
| rules/`crowd`, `sight`, `arrange`, `pose` | These shape the crowd, find hidden throws, edit a throw, and turn a copy in the air. |
| editor/ | It has the editor's views. `studio` holds the card and changes it, `steps` decides what one step for Undo is, and `dragging` has the rules for every drag. |
| paint/, gif/ | These paint a frame on a 2D canvas, and write a GIF. |
| `app`, `player`, `viewer` | These are the page, the playback, and a card by itself. |

Spec functions and the tests' plain models repeat the code and its numbers on purpose, so don't merge them with what they check. The tests share rules/shapes.tests for lines and gestures, helpers.tests for driving the page, and paint/probes.tests for reading the canvas. The scripts in test/ drive the built site in Chromium, for what a page test can't do, such as falling behind the pointer, leaving the window or losing its graphics.

The page uses Stet's look, icons, tabs, menus, dialog, toasts, tooltips, shortcuts and undo. It leaves out extra/sortable, since five things hardly need reordering, and extra/data_table, since the list of throws has nothing to sort or filter. It leaves out extra/gestures too, which is for panning and zooming a whole picture, where a drag here moves one throw.
