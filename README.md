# Graduation Cap Fountain

Draw one cap and a few throws, and this page launches an endless stream of caps from a cheering crowd. Each one blends the shape and timing of the throws nearest to it. The result is a card that loops without a seam, which you can send as a link or save as a GIF.

It's written in Stet, whose pages are experimental. This one has been tried only in Chromium.

    stet run --watch       # serves it at http://127.0.0.1:8080, and needs Node 22.15 or later
    stet test              # runs the tests, some of them in Chromium
    stet test --scripts    # also drives the built site, and needs Python 3.10 or later
    stet prove             # proves the claims
    stet release           # writes the site to site/dist

## Making a card

The page opens with a sample. Change that, or choose **New**, **Blank card** and follow the hints.

1. **Draw one thing** on the pad. With the Mixed ink, each copy gets a color of its own.
2. **Draw the crowd's line** across the card.
3. **Throw** by dragging on the card, as fast or as slowly as it should fly. Start at the crowd, or near an edge for things that drift in. Escape abandons a drag.
4. **Scribble a flutter.** Things that tumble or twirl do it whenever they're coming down, and things that fly or float do it all the way.
5. **Add** confetti, birds, balloons, stars or another drawing of your own.

**Arrange** changes a throw that you've drawn. Press its number, on the card or in the list, to select it. Only its × removes it.
- **Move** it by dragging its number, or by 50 with an arrow key. It stops, unbent, where any of it would pass 600 beyond an edge, and across and down stop separately. The copies follow when you let go, and Escape abandons the drag. A slider, a field, a menu or the tabs keep the arrow keys while they have the focus, and a switch doesn't.
- **Time** sets how long it takes, from 0.4 to 6 seconds, and leaves its path alone. Speed applies on top.
- **Add its mirror** adds its reflection across the card's middle, and selects that. It gets the same messages as a throw that's drawn there.

The selection is cleared when you choose another thing or tool, remove a throw, or undo or redo a change to the number of things or of any thing's throws, and when another tab changes the card. A drag, a mirror or one slide of a slider is one step for Undo. So is each press of a key that moves a throw or a slider, however long it's held.

**Launch** says where a thing's copies start: **All along** the crowd or their edge, or **Near my throws**, within a distance of where each throw starts, which the guides show as bands. On a side, All along reaches only 320 above and below the starts of a stream's throws.

**In front of the crowd** paints a thing's copies over the crowd, and over every thing that has it off. The words show over them as they do over any copy. It's off at first, and switching is one step for Undo, with no message. The crowd can't hide such a copy, so it comes and goes off the card: one that's thrown from the crowd rises from the bottom edge, and one whose throw ends in the crowd goes on as its motion says, by falling, flying on or floating away.

**Play card** shows it by itself. **Copy link** puts the whole card in a link, which is about 5,000 characters for the sample. **Save GIF** saves one loop, 720 pixels wide, and goes on if you turn to another tab. One card is kept in your browser, so **New** and **Edit a copy** ask before they replace one that you've worked on. Undo takes back the last 200 changes, including that one, until you reload or another tab changes the card.

A card has room for five things, each with eight throws and 60 strokes. A throw or a scribble is slowed or hurried to take between a third of a second and six seconds. A throw that was drawn in less than 0.4 seconds keeps that time until you set another.

If the browser's graphics restart, the card comes back by itself, and a GIF that's under way starts again.

A drag keeps the hand's time and shape however slowly the card plays, but a rest is cut to 0.12 seconds. A playing card stands still while you draw, throw or scribble, and then goes on by itself.

## Limits

- **The browser keeps one card.** To keep another, copy its link. A browser that crashes can lose the last minute of changes.
- **Drawing needs a pointer:** a mouse, a pen or a finger. A keyboard can add the ready-made things, arrange their throws and change every setting, but can't draw, throw, scribble or move the crowd.
- **Some browsers don't list the moves that a busy page has missed,** and nor does Chromium at a plain http address. There a drag can lose its start, while the card comes to a stop. At 3 frames a second, a throw of 2 seconds was saved as 1.6.
- **The total in flight has no limit.** The fullest card has five things, each with 60 strokes and eight six-second throws, at the highest rate, the largest size and the lowest speed. That puts about 3,700 copies in the air, or 4,000 if they're all in front of the crowd. In the built site, on four cores with no GPU, it played at about 10 frames a second, and a change took about a second. The sample played at 60. Things that twirl down from the top stay up longer, and can make it over 6,000.
- **A busy card is slow to edit.** Each repeat of a held arrow key is a change, so 2 seconds of them can tie up the editor for 20 or more. Its GIF takes about three times as long while it plays.
- **A long stroke loses detail.** Coloring in with one stroke of 20 seconds cuts its turns short, and leaves bites in its edges. Several shorter strokes don't.
- **On a phone held sideways, the card is taller than the screen,** and a swipe to scroll past it adds a throw. Pressing a number that's cut off by the screen's edge scrolls the page, which can move its throw.
- **A very wide name squeezes the other things' tabs on a phone,** until they overlap.
- **Words that run right to left have their last mark, such as "!", at the wrong end.**
- **With high contrast colors forced, the inks and skies are blank boxes,** all but the chosen ones.

## The rules that it keeps

The page plans each copy's *flight*, which is where it is in every frame, and then paints that plan. The proofs are about the plan, so what's painted is only tested. A flight is a *blend* of some throws, with coasting added at its ends and the flutter on top, and slowed wherever it's too fast. What's proved about a blend is from before those steps. That the finished flight still follows its blend is only tested.

**The frame after the last is the first, with the same number in flight.**
- Proved, for any card: those two frames list the same copies at the same points of their flights. A frame lists each copy that's in flight just once, and copies keep their order from back to front on each side of the crowd. From each frame to the next, even from the last to the first, a copy that's in sight is still there, and has moved at most a 24th of the card's width across or down.
- Only tested: that the canvas shows those frames, and that the player runs through them in order. A painted copy keeps its pace and its spin across the seam, and the sky and the cheering crowd change about as much there as in the steps beside it. A GIF has exactly one loop, its seam is as smooth, and its pixels are close to the card's at 1,200 points in each of three pictures.

**A throw comes from the crowd, the top or a side, by where it starts and heads.** Distances are on a card that's 4800 wide and 3000 high. The throw itself is kept as drawn.
- Its *heading* is from its start to the first spot of its guide that's 400 or more away. If there's none, it's to the farthest, and the first in a tie.
- It comes from the left or the right if it starts within 200 of that edge, or beyond it, and its heading goes inward more than twice as far as up or down.
- Any other comes from the crowd if it starts no more than 350 above the crowd's top, and no more than 350 beyond its ends. So does one that never moves.
- The rest are traced straight back against their headings, to whichever they meet first: the top, a side, or the height that the crowd has below their start. A side loses a tie.
- Proved, for any throw and crowd: it comes from where that says. It never comes from where it's going: if it gets 400 from its start, some spot that's at least that far off has moved away from where it comes from, unless it starts at the crowd.
- Only tested: that its copies coast in from there.

No rule can read every hand.
- A backswing of 400 or more is taken for the throw, which may then come from the opposite side. So is any backswing that's longer than the throw.
- 200, 400 and twice as far are sharp lines. A low throw from 201 inside an edge comes from the crowd, and so does a steep one from the corner.
- A flat toss from someone at the very end of the crowd comes from the side.
- Copies fly the backswing too, and coast in to meet it. After a quick one they overshoot and turn back, and after a slanting one they come in well above or below the throw, or out of the crowd.

**Throws that head in opposing directions are separate streams.**
- A throw is *leftward* or *rightward* by the farthest that it gets to either side of its start, if that's 300 or more. In a tie, the side that it reaches first counts. Otherwise it has no side.
- A throw *climbs* if it ever gets 300 or more above its start. It *dives* if it doesn't climb, and gets 300 or more below its start.
- Two throws *oppose* if one is leftward and the other rightward. They also oppose if one climbs, the other dives, and their start-to-end directions are more than a right angle apart. No others oppose.
- Throws that come from different places, such as the crowd and the sky, are separate too. A throw joins the first stream that it can.
- A stream with a leftward or rightward throw in it is named for that side. Any other is named for where its first throw ends: "Upward" or "Downward" if that's 300 or more above or below its start, and otherwise "There and back". One that would be "Downward", but has any throw that climbs, is "There and back" too. The list shows each stream in a box, with its name and all its throws.
- Proved, for any throws: each is in just one stream, and no stream has two that oppose or come from different places. A throw is kept out of an earlier stream only for one of those two reasons. Each stream is named for the direction that's given above, so none with a throw that climbs is "Downward".
- Proved, for any card: a copy blends three different throws of one stream, or all of them if it has fewer. Their weights aren't negative and add up to one, and the blend is scaled by between 74% and 126%. Redrawing a throw doesn't change the copies of another stream, unless it changes which throws are in that one.
- Only tested: the list's words and layout. It's also only tested that the nearest throws are the ones chosen, that the weights give the right path, and how long a copy takes. For those, flights are compared with a plain model, on generated straight throws.

This rule has limits too.
- 300 is a sharp line. A toss that gets 299 to the left is blended with a rightward arc, and one that gets 300 isn't.
- A throw with no side can join a stream of either side, so the order of the throws matters, and the copies near it swing less.
- A throw that swings both ways counts only for its farther swing, and one that climbs and then plunges only as a climb. Blending may flatten the other part.
- Some swings cancel. Two mirrored S shapes that swing 1000 to each side can both be rightward, and a cap between them then swings about 140. Two birds that cross the card, one arching up and one dipping down, are blended too.
- Two streams may have one name. Each has its own box and numbers.
- A throw is measured as its guide shows it, which is a little smoother than the hand was. The flutter doesn't count, and nor does the coasting before and after it.

A card holds only its throws, so a saved card or a link is sorted by these rules whenever it's opened.

**Every stream flies, at the rate that you set.**
- Proved, for any card: each stream of a thing that has a drawing launches at least one copy in each loop, and nothing else flies. A thing's streams share its copies by how many throws each has, rounded up. So it has at least its rate times the loop's seconds, and less than one more for each throw.
- Proved, for any stream: the part of the crowd or of an edge that's worked out for All along is within the card's width or height.
- Only tested: that its copies start in that part, and are spread all along it and over the loop. A copy isn't promised to come into sight, since a throw may stay behind the crowd, or carry a copy off the card before it's above the crowd.

**With Near my throws, every copy's place is in the stretch of a throw of its own stream.** A copy's *place* is where its blend starts, before coasting or flutter: an x for the crowd or the top, and a y for a side. A throw's *stretch* is the places within the thing's distance of its start, cut to the crowd's ends, or to the card's edge for the top or a side. A start beyond an end counts as at that end. A stream's stretches take turns, so their counts differ by one at most, even where they overlap. If it has fewer copies than throws, its last stretches get none.
- Proved, for any card: a stream's throws take turns, evenly to within one, and each copy's place is in the stretch of the throw whose turn it is. A stretch has just the places that are given above.
- Only tested: that a stretch's copies are spread along it and over the loop, and the bands.

**Moving or retiming a throw never changes its shape, or any other throw.** It keeps its number, and is sorted, named and marked as if it had been drawn there.
- Proved, for any thing: a move shifts all of one throw's spots alike, and keeps its time. Across and down, it goes as far as was asked, or else just until some of it is 600 beyond an edge. Retiming gives one throw the time that was asked, and keeps its spots. Neither changes the other throws, their order or the thing's settings. A mirror has its throw's time, and each spot is reflected.
- Only tested: that a drag, a key or the slider asks for the right edit of the right throw, the selection, and Undo.

**The crowd never covers a copy of a thing that's in front of it.** From back to front come the things that have the switch off, the crowd, and the things that have it on. Among things with the same setting, the earlier flies in front.
- Proved, for any card: each flight is on the side of the crowd that its thing asks for. Each frame has a list for each side, with just that side's copies that are in flight, and an earlier thing's are in front of a later one's.
- Only tested: that the canvas paints the one list, the crowd, the other list and then the words, each over the last. Its pixels are read in the editor, in Play card, in a link and in a GIF.

**Switching one thing never changes another thing's flights.** Its own copies follow the same throws, in the same streams, at the same rate, size and speed. They may coast for longer at each end, and so reach a spot later in the loop, and at another point of their spin or flutter.
- Proved, for any card: however the other things' settings change, a thing has just the same flights. Removing an earlier thing isn't covered, and does reshuffle a later one's copies. What's proved above about streams, rates and places holds on either side of the crowd.
- Only tested: that a switched thing's own copies keep their paths, speeds and sizes, and that the switch changes just the chosen thing.

**Every older saved card and link opens, and plays just as before, unless one of its throws now comes from another place.** That can happen to one with a backswing or an early turn, or that starts low by a side. Its things are behind the crowd, and launch All along if it's older than Launch.
- Proved: once a thing from before Launch has been read, bringing it up to date keeps each throw's path and time, and gives it All along, behind the crowd.
- Only tested: reading the card or the link, keeping its drawings and other settings, anything made since Launch, and that it plays as before. Three older links, two saved cards and the sample plan the same flights as they did before, in every frame.

It doesn't work the other way. An older page can't read a link that this one has written. If it's from before Launch, it can't read the saved card either. If it's from after, it shows that card with every thing behind the crowd. After a rollback, its next change saves the card so, with no warning. In a tab that was left open while this page was in use, it says that the change couldn't be saved.

**A throw is marked hidden just when none of it is in the open.** A throw is *hidden* if no part of its guide is both on the card and above the crowd's top. Level with the top isn't above it, and heads and raised arms don't count. If its thing is in front of the crowd, it's hidden only if no part of its guide is on the card. The card includes its left and top edges, at 0, but not its right and bottom ones, at 4800 and 3000.
- A hidden throw is accepted, sorted and blended like any other. Drawing one shows a message, in place of any about a stream of its own, and so does a move that hides one. The list of throws marks it for as long as it's hidden. The playing card and the GIF show neither.
- Proved, for any throw and crowd: behind the crowd, it's found hidden just if no point on the straight steps between its spots is on the card and above the top of the crowd's column there. So none of a hidden throw's spots is in sight, and a throw that stays below all of the crowd is hidden. In front of the crowd, it's found hidden just if no such point is on the card.
- Only tested: the message, and that the list shows that answer for the card and the switch as they are now.

**Copies appear and vanish only at the crowd or offscreen.** A throw that starts in midair is traced back to the crowd or to an edge, and one that ends there coasts on until it's hidden. A copy that's in front of the crowd appears and vanishes only offscreen.
- Proved, for any card: in a copy's first and last frames, the whole square round it is behind the card's own crowd or off the card, and it's all off the card if the copy is in front of the crowd. The last step of planning makes sure of that, and leaves a flight alone if it already begins and ends hidden, and has no jump.
- Proved, for any line: the crowd stands in columns 20 wide. Between the line's ends, a column's top is within a unit of where the line crosses its middle highest, kept on the card. No column that has anyone in it is above the line's highest spot.
- Only tested: the crowd's shape beyond the ends of its line, that a copy is painted inside that square, that the crowd is painted solidly over one that's behind it, and that a copy shows through the card's words. The canvas is read on a level line, a slope, dips, a mound, cliffs, an overhang and a line that runs off the card, and with drawings that are large, tiny, off center, turned and flipped.

The rules for copies are about a card that's playing. When you change a card, its flights change at once. A copy moves at most 200 across or down in a frame, so the part of a throw that's faster is flown evenly at that limit. A scribble that would move a copy more than 150 in a frame is scaled down.

**A saved card that can't be read is never replaced without a word.** The editor shows the sample, with a notice that stays until a readable card is saved. Playing, reloading and viewing a link leave what's saved untouched. The first change replaces it, and **New** and **Edit a copy** ask first. A tab that was already open keeps the card that it had, and its notice says so. This is only tested, with five kinds of damage.

**A drag's time doesn't depend on how fast the card plays, and one press of a key is at most one step for Undo.** Both are only tested. Drags by mouse, pen and finger make the same card with slow frames, or with other work holding up the page, as without. Keys are held on every slider, and on a button, a switch, a field and a selected throw.

Everything else is only tested: the flutter, the coasting, the slowing of a fast throw, the poses, the editor, saving, links and the GIF's encoding. So are a GIF in a hidden tab, and the card and a GIF after a graphics restart, which is forced in Chromium with no GPU. The dialog that shows a link when the clipboard refuses it is tested with a stand-in for the clipboard.

The proofs say nothing about a call that panics or never ends, so generated throws, flutters and crowds are run through the planner too, and so is the fullest card. The limits on a card, such as its eight throws, are checked at run time when it's read from storage or a link.

## The code

| In site/src | What's there |
|-|-|
| rules/ | Plain functions, with no vars or views. `launch` turns a `card` into a `show`, by way of `streams`, `blend`, `coast`, `flutter`, `pace` and `track`. `sight` finds hidden throws, and `arrange` edits a `throw`. The claims are in `card`, `throw`, `arrange`, `crowd`, `track`, `show`, `streams`, `blend`, `coast`, `launch` and `sight` |
| paint/ | Paints a frame of a show on a 2D canvas. The tests in `cover`, `layers` and `seam` read its pixels |
| editor/ | The editor's views. `studio` has its state |
| gif/ | Writes a GIF |
| app, player, viewer | The page, the playback, and a card by itself |

The scripts in test/ drive the built site in Chromium, for what a page test can't do: fall behind the pointer, be slowed in the background, or lose its graphics.

The code that shapes a flight uses floats, and only proposes a route. `Track.along` then makes any route safe, in whole numbers, and a `Show` can't hold a track whose ends are in sight.

The page uses Stet's look, icons, tabs, menus, dialog, toasts, tooltips, shortcuts and undo. It leaves out extra/sortable, since five things hardly need reordering, and extra/data_table, since the list of throws has nothing to sort or filter. It leaves out extra/gestures too, which is for panning and zooming a whole picture, where a drag here moves one throw.
