# The Robot's Slightly Worse Child

A little gardening robot wears out, so it measures itself and builds a child, using its own imperfect ruler arm and eye. The child then measures with the faults that it was given. Keep the family useful for fifty generations.

- **In the workshop,** choose which of the last five robots makes each of the child's five parts. You see every maker's result before you build. Work wears a robot, one robot a generation can rest, and there are five perfect spares.
- **In the garden,** the child does whichever of three chores it can reach, and you can ask elders to do the rest. A chore that's left wilts one of six blooms, and the line ends with the last. The garden changes every ten generations, so you have to breed the faults that it needs.
- **The look ahead** shows where the plan leads if the family is then left alone, and scores each choice by it.
- **The album** shows the family growing stranger, and stars the parts whose errors cancelled. Open a photograph to trace any error back to the factory. The register lists every part's maker.
- **A link** sends a friend the same founder, names and chores. Copy it from the album or the ending.

The game is saved in the browser after each move, and any move can be undone. There's no Redo. Starting over, trying again from an earlier generation and opening a link to another family can't be undone, so they ask first. The **?** button has the rules in full.

    stet run --watch    # serves it at http://127.0.0.1:8080
    stet test           # needs Node 22.15 or later, and Chromium
    stet test --scripts # also runs test/, on the built site
    slow/sweeps.sh      # runs those with more fonts, widths and plans
    stet prove
    stet release        # writes the site to site/dist

It's written in Stet, whose pages are experimental. It has been tried only in Chromium.

## The rules that it keeps

These are proved for every game. The proofs cover the rules, and not the page around them: what it shows, which move a button asks for, and what reaches the browser's storage are only tested. The one exception is the rule about asking first. The files are in site/src.

- **Every error comes from the builder's measurable faults.** A built part's error is the builder's own error in that part, plus half of its ruler's error, plus or minus half of its eye's tilt, minus the wear that it had then. Halves round toward zero, and the sum is trimmed to ±80. A spare has no error. (parts.stet, family.stet, workshop.stet)
- **Every error can be traced.** Each of the maker's faults that added anything is listed once, with just what it added, and the shares add up to the part's error. A share leads on to the maker's own copy of the part, its ruler or its eye, whichever caused it, and never to a sound part. The maker is always older, and only the founder has flaws from the factory. (tracing.stet)
- **Each part has exactly one recorded maker.** It's the one in the plan that was built, and no later move changes it. Undo removes the whole robot. (family.stet, workshop.stet, game.stet)
- **A robot accepts a chore only if its actual limbs reach the work.** The work has to be within the arm's length of the shoulder, whose height is set by the legs, and no nearer than the arm can fold. A miss is measured to the millimeter, rounded up. A child does just the chores that it can reach, which are those that were foretold for its plan, and no chore is done twice. (reach.stet, game.stet)
- **A plan is refused just when** it uses a robot that's retired, unborn, resting or too worn, or more spares than are left. The spares in the box and in the robots always come to five. The parent can always build the whole child, so you're never without a plan. (workshop.stet, game.stet)
- **A maker with a refused choice has a true reason, and no other maker has one.** It's resting, or the plan already takes it to 8 notches of wear, or the plan already uses every spare that's left. That one reason is right for all of its refused choices. (workshop.stet)
- **A move is made just when the rules allow it.** A move is a build, an elder's help or leaving the garden. It changes the family, the wear, the spares, the chores and the blooms just as the rules say, and a refused move changes nothing. (game.stet, diary.stet)
- **A game is lost with its last bloom, and won by leaving the fiftieth garden with one.** Each chore that's left wilts a bloom, and a child who does all three alone opens one, up to six. A generation whose chores were all done never costs a bloom. (game.stet)
- **The look ahead is exactly what happens** if you build the plan and then leave the family alone: the same robots, verdicts, blooms and ending. It covers four generations, unless the game would end sooner, and it changes no real robot. Every allowed plan and every garden has one, and a finished game has none. Its score counts the chores within reach, and its first miss is the earliest generation with one that isn't. A full score has no miss. (foresight.stet)
- **A family's number and its moves always give back the same game.** They're all that a save holds, and a save is accepted just when the rules allow all of its moves. Playing, Undo and trying again always leave such a list. Undo takes off just the last move, and trying again stops in the workshop of the generation that was asked for. That the list is written out and read back unchanged is only tested. (diary.stet)
- **The page asks first before it drops more than your last move.** That's proved of every button, key and link, for the game that the tab is showing. That a tab never overwrites newer play from another tab is only tested, and so are the question's words. Undo never asks, so pressing it again and again can still empty a game. (app.stet)
- **A link's number names a family just when** it's digits alone and at most 999999, and the family is the one that those digits spell. A family's own link has nothing after the page's address but `?family=` and a number that reads back as that family. Any address that a browser gives has a form without its link, whose path has lost nothing but extra slashes at its start. Finding the number in the address, starting the family and putting that form in the address afterward are only tested. (link.stet)
- **A happy accident is a part that comes out at exactly 0,** from faults that pull at least 5 each way. Every such part counts, just once, and no other does. (family.stet)
- **No caption is chosen three times in an album, or twice among ten generations in a row,** and building a robot changes no older one's. That each is true of its robot, and that only a robot with no error is called perfect, is only tested. A robot that runs out of captions gets a line with its own number, and it's only tested that such a line never repeats another. (captions.stet)
- **Some shape of robot can do all of a generation's chores.** That doesn't say that a family can breed it. (garden.stet)

Playing a move, replaying a save, looking ahead and reading a link's number are also proved never to crash. The rest of the code isn't.

These are only tested.

- All that the page draws and says. It's proved that a drawing is given the hip, shoulder and arm that the rules use (figure.stet), but not that it draws them. So tests measure sample robots from the SVG on each screen, out to both limits of every part, and follow a drawn arm to see that its hand lands on the work or misses by the stated gap. They also read back each maker's dots, the trace's tree, the records and the register, and see that no words are cut off in five sizes of window. A part's bend is only for looks, and comes from the eyes of the robots that handed it down.
- That a chore's picture holds the hand and marks each miss, and that the verdicts, the summary, the limbs' choices and Build are in sight together, which is tried at 16 px in eight sizes of window from 1024 by 640 up.
- That the boards can be read with a large font. Five boards are measured at 16, 20 and 24 px, on both sides of each change of layout and at widths in between. slow/sweeps.sh tries each whole size.
- That the board says the same in high contrast. Its dots, notches, choices and focus are read back from pictures, in Chromium's two emulated themes.
- That the summary, the cards and the foretold records show what the look ahead found, and that a choice's score is the one that the summary then shows. Both come from the same function, but it's the page that gives it each plan.
- That looking ahead leaves the save, the album and the register as they were, and when a foretold record closes.
- That choosing a maker moves no choice, which is tried in some forty widths, with a scroll bar and on a phone, and in over a hundred by slow/sweeps.sh. Its speed was measured once, at 20 to 35 ms for a click in generation 47, and no test repeats that.
- When the messages about an unreadable save and a bad link show.
- That the number and the link are those of the family on the screen, that a link starts its family or carries it on, and that two browsers which follow one link show the same game. A browser that won't copy is played by a fake.
- That each button and key asks for the right move, and that a key that's held acts just once.
- That a click changes only the game that its tab was showing. If another tab has played on, the click just brings this one up to date.
- Writing a save as JSON, the browser's storage, two tabs at once, and that the page loads a save only through `diary.read`. play.stet also checks at run time that its save replayed, and panics if it didn't.
- That old saves keep their meaning. A change to the rules or the chores would rewrite them, and `stet accept` wouldn't see that, so a test replays one whole saved game from golden/.
- The balance. A family that's left alone fails within twelve generations. Of twenty sample families, a simple planning player wins with at least fifteen, and one that aims for perfect robots with none. A search that was run once, on today's rules, found a way to win with each of the million families. No test repeats it.

## Where the brief was silent

- The founder is generation 0, so there are fifty children. It's a factory second, whose small flaws depend on the family's random number, as do the names and the places of the chores. Nothing else is random.
- "Which ancestor" means one of the last five, since otherwise a well-rested founder could build everything for ever.
- If the last bloom wilts in the fiftieth garden, the game is lost.
- A plan isn't saved until it's built, and nor is a first visit's random family until its first move.
- If the page opens on a save that it can't read, a new family starts, and a message says so until it's dismissed or a move is made, in any tab. The old text is set aside under the key `family.unread` at the next save. A bad save that arrives while a game is open gets no message, since that game goes on.
- A happy accident is a part that comes out at exactly 0, from faults that pull at least 5 each way. The ending and the album's switch both count those parts. If fewer robots have them, the switch gives that number too.

## The look ahead

- It covers the current child and the next three generations, left alone: each parent builds every part, nobody rests, and no spare or elder is used. It ends early at generation 50, or with the last bloom. It's exactly what happens if you go on that way.
- In the workshop it starts from the planned child. In the garden it starts from the child that was built, and its blooms allow for help that's been given. A finished game has none.
- Each generation shows its number, name, picture, five errors, three verdicts and the blooms left after its garden. One that would never be born leaves an empty place.
- The score counts the chores that these robots would reach with their own limbs, out of 12, or out of 9, 6 and 3 in generations 48, 49 and 50. A generation that would never be born reaches none. A chore that an elder took over is still a miss, but help that keeps the line alive lets later robots be born, and their chores count.
- The summary gives the score, then the first miss if there is one, and then the loss or the win if the look ahead gets that far.
- Each enabled choice, other than the body's, shows the score that the summary will have once it's chosen.
- A robot that isn't built is marked "Not built yet". It has a record, which closes when the game changes, in any tab. Older leads from it to the real robots, and Younger never leads back.
- It's only a look. It saves nothing, and no unbuilt robot is in the album, its charts, the register, the ending or the count of happy accidents.

## A family's link

- The album and both endings show the family's number, as "Family 271828", with no commas or leading zeros.
- Copy link copies the page's whole address, ending in `?family=271828` and carrying nothing else, and the page says "Link copied." If the browser won't copy, the link is shown instead. Neither message outlasts its family.
- The number and the link are always those of the family on the screen. Two people who start from the same link and make the same moves get the same robots, chores and ending.
- Opening a link starts that family in generation 1, and saves it at once. If it's the family that's being played, the game carries on where it was.
- If another family has any moves, even in a finished game, the page asks before the link replaces it, and Cancel keeps it.
- Once a link has been followed or declined it leaves the address, so a reload keeps whichever family is being played by then.
- A family's number is written in the digits 0 to 9 alone, and runs from 0 to 999999, with or without leading zeros. For anything else the page opens as it would without the link, and says "That link doesn't name a family." until that's dismissed or a move is made, in any tab. Undo and New family aren't moves.
- A link whose path starts with extra slashes, as in `//?family=7`, does just what it does with one, and leaves the address at the same moment. The extra slashes go with it, and Copy link leaves them out.
- Other things in the address are ignored. If it has `family` twice, the first counts.
- The number, the button and the messages can be read at 360 by 740, and the buttons reached by keyboard. The help has a sentence on links.

## What the page has to show

- Each maker that has a disabled choice has the reason written under it: resting, too worn, or no spares left. No mouse is needed.
- A resting robot's button reads "Wake".
- With the browser's font at any size from 16 to 24 px, in a window at least 700 wide, nothing on the workshop's or the garden's board overlaps or is cut off. The words grow in step with the font. The page may scroll down, but not sideways. A larger font gets the layout of a narrower window, where Build floats over the window's foot.
- At 16 px, in a window of 1024 by 640 or more, the three verdicts, the look ahead's summary, the choices for legs and work arm, and Build are in sight together, and none covers another. That isn't promised with a larger font.
- In high contrast (forced colors), light or dark, a dot is filled just when its chore is reached. A meter's notch is solid if it's worn, striped if the plan would wear it, struck through if a rest would mend it, and otherwise hollow. The chosen maker is filled with the theme's highlight, and the focus is a ring outside it. Name tags and stars keep their colors.
- Choosing a maker feels instant. At 16 px it moves no choice, at any width from 320 up, with or without a scroll bar, and each reason is still written in full.
- All of the look ahead can be read at 360 by 740, and reached by keyboard. The help and generation 3's tip explain the look ahead and the scores.
- A chore's picture shows the hand, just where the measurements put it. Every miss is marked at the work with a red loop and a cross, however small it is.
- A name tag has the color of the parts that its robot makes. The help and generation 5's tip say so.
- No caption appears more than twice in an album, or twice among ten generations in a row. Each is true of its robot, and doesn't change as later robots are built.
- A robot with no error is called perfect, unless it's vain about its spares, and no other robot is. It never gets a line that's meant for small errors, even one as mild as "Almost worryingly normal." Captions aren't saved, so an older album that had such a line changes from that robot on.

## What the owner has chosen to keep

- A link to another family asks before it replaces a game.
- A first visit's random family isn't saved by copying its link.
- A yes does nothing if the game has changed since the question.
- Undo never asks, and there's no Redo.
- In a narrow window, the focus can go behind Build. With a large font, a wider window counts as narrow.

## The code

The rules are in parts, family, reach, garden, workshop, game, foresight, tracing, diary and link, which have no vars or views. play.stet has the game's state, figure.stet turns measurements into a drawing's proportions, and captions.stet chooses the album's captions. The rest are views and their words. gardener.tests has the players that the tests use. The scripts in test/ drive Chromium themselves, since test_tabs can't set its font size, force its colors or give it a scroll bar.

It uses Stet's look, tabs, dialogs, tooltips, shortcuts, icons, tree_view and data_table. These parts were left:

- data_table, for the workshop's board, which is five groups of radio buttons and has nothing to sort, and for the look ahead, which is at most four pictures in a fixed order.
- extra/undo, since the saved list of moves is already a history, and one that outlasts a reload.
- menus, since seeing every maker's result side by side is the point of the board, and a select would hide them.
- toasts, since each result stays on the screen until the player moves on. The messages about an unreadable save and a bad link are the look's alerts, since a toast that stays would float over Build or the choices, and a move can't take a plain toast away. Nor can a change of family, so "Link copied." is written by its button.
- zoomable, since every drawing fits its frame.
