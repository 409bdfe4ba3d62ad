# The Robot's Slightly Worse Child

This is a game that you play in a web page. A little gardening robot wears out, so it measures itself and builds a child, using its own imperfect ruler arm and eye. The child then measures with the faults that it was given. You choose which ancestor builds each part, and try to keep the family able to do its chores for fifty generations. The garden changes as the years go by, so you have to breed the faults that it needs.

## Play a first generation

You need Stet, and Node 22.15 or later. Start the game from this folder:

    stet run --watch

1. Open <http://127.0.0.1:8080/?family=271828>. The number picks the family, so you'll see just what's described here.
2. You're in the workshop, where Mabel is about to build Ratchet. The board shows how far each maker's part would be from the blueprint. Mabel's legs for Ratchet would be −4%: she copies −2 from her own, her ruler adds +1, her eye −1 and her wear −2.
3. In the Eye row, choose the factory's 0° in place of Mabel's −4°. That uses a perfect spare, and the crate says "4 spares left".
4. All three chores say "Within reach", so press **Build Ratchet**. Ratchet goes into the garden and does them, and the board says "Ratchet needed no help."
5. Press **Next generation**. Now Mabel and Ratchet can both make parts for Pip.

From here on, a chore that nobody can reach wilts one of your six blooms, so watch the look ahead under the board. The **Album** shows the family growing stranger, and the **Register** lists every part's maker. The **?** button explains the rest.

## What is proved, and what is only tested

Stet's prover shows that the game's own rules hold in every game. That covers errors and their tracing, reach, plans, moves, the look ahead, replaying a save and reading a link's number. Playing a move, replaying a save, looking ahead and reading a link's number are also proved never to crash, but the rest of the code isn't.

The page around those rules is only tested. That includes all that it draws and says, which move a button or a key asks for, and what reaches the browser's storage. The one thing that's proved of the page is that it asks before it drops your play. Stet's pages are experimental, and this one has been tried only in Chromium.

Below, a rule in **bold** is proved, along with the rest of its item, in the files of site/src that it names. Anything else is at most tested.

## The rules

### Robots and their errors

- The founder is generation 0, so there are fifty children. It's a factory second. Its small flaws, the names and the places of the chores depend on the family's random number, and nothing else is random.
- **Every error comes from the builder's measurable faults.** A built part's error is the builder's own error in that part, plus half of its ruler's error, plus or minus half of its eye's tilt, minus the wear that it had then. Halves round toward zero, and the sum is trimmed to ±80. A spare has no error. (parts.stet, family.stet, workshop.stet)
- **Each part has exactly one recorded maker.** It's the one in the plan that was built, and no later move changes it. (family.stet, workshop.stet, game.stet)
- **Every error can be traced.** Each of the maker's faults that added anything is listed once, with just what it added, and the shares add up to the error. A share leads on to the maker's own copy of the part, its ruler or its eye, whichever caused it, and never to a sound part. The maker is always older, and only the founder has flaws from the factory. (tracing.stet)
- **A happy accident is a part that comes out at exactly 0,** from faults that pull at least 5 each way. Every such part counts once, and no other does. (family.stet)
- **A drawing is given the hip, shoulder and arm that the rules use.** (figure.stet)
- That it draws them is tested by measuring robots from the SVG, out to both limits of every part. A part's bend is only for looks, and comes from the eyes of the robots that handed it down.

### The workshop

- You choose which of the last five robots makes each of the child's five parts, and you see every maker's result before you build. Older robots retire, or a well-rested founder could build everything for ever.
- **Each part adds a notch to its maker's wear.** One robot a generation can rest, which takes all of its wear away. The spares in the box and in the robots always come to five. (workshop.stet)
- **A plan is refused just when** it uses a robot that's retired, unborn, resting or too worn, or more spares than are left. The parent can always build the whole child, so you're never without a plan. (workshop.stet, game.stet)
- **A maker with a refused choice has one true reason, and no other maker has any.** It's resting, or the plan already takes it to 8 notches of wear, or the plan already uses every spare that's left. That reason is right for all of its refused choices. (workshop.stet)
- The reason is written in full under its maker, so no mouse is needed. A resting robot's button reads "Wake".
- A name tag has the color of the parts that its robot makes. The help and generation 5's tip say so.
- Choosing a maker feels instant. That was measured by hand, at under 35 ms in generation 47, and no test repeats it.

### The garden

- Each generation has three chores, and the garden changes every ten generations.
- **A robot accepts a chore only if its actual limbs reach the work.** The work has to be within the arm's length of the shoulder, whose height is set by the legs, and no nearer than the arm can fold. A miss is measured to the millimeter, rounded up. (reach.stet, game.stet)
- **A child does just the chores that it can reach,** which are those that were foretold for its plan, and each adds a notch to its wear. One of the five robots before it can take over a chore for 3 notches, unless it's resting or would pass 8. No chore is done twice. (game.stet)
- **A move is made just when the rules allow it.** A move is a build, an elder's help or leaving the garden. It changes the family, the wear, the spares, the chores and the blooms just as the rules say, and a refused move changes nothing. (game.stet, diary.stet)
- **Each chore that's left wilts a bloom,** and a child who does all three alone opens one, up to six. A generation whose chores were all done never costs a bloom. The game is lost with its last bloom, even in the fiftieth garden, and won by leaving that garden with one. (game.stet)
- **Some shape of robot can do all of a generation's chores,** though that doesn't say that a family can breed it. (garden.stet)
- A chore's picture shows the hand just where the measurements put it. Every miss, however small, is marked at the work with a red loop and a cross.
- A family that's left alone fails within twelve generations. Of twenty sample families, a simple planning player wins with at least fifteen, and one that aims for perfect robots with none. A search that was run once found a way to win with each of the million families, and no test repeats it.

### The look ahead

- **The look ahead is exactly what happens if you build the plan and leave the family alone,** so that each parent builds every part, nobody rests, and no spare or elder is used. It has the same robots, verdicts, blooms and ending, and changes no real robot. It covers the current child and the next three, unless the game would end sooner. In the garden it starts from the child that was built, and its blooms allow for help that's been given. Every allowed plan and every garden has one, and a finished game has none. (foresight.stet)
- **The score counts the chores that those robots would reach with their own limbs,** out of 12, or out of 9, 6 and 3 in generations 48, 49 and 50. A robot that would never be born reaches none. So a chore that an elder took over is still a miss, but help that keeps the line alive lets later robots score. The first miss is the earliest generation that has one, and a full score has none. (foresight.stet)
- The summary gives the score, then any first miss, and then the loss or the win if the look ahead gets that far. Each enabled choice, other than the body's, shows the score that the summary will have once it's chosen. The help and generation 3's tip explain all this.
- Each generation's card shows its number, name, picture, five errors, three verdicts and the blooms left after its garden. One that would never be born leaves an empty place.
- A robot that isn't built is marked "Not built yet". Its record closes when the game changes, in any tab. Older leads from it to the real robots, and Younger never leads back.
- Looking ahead saves nothing, and no unbuilt robot is in the album, its charts, the register, the ending or the count of happy accidents.

### The album

- A photograph opens its robot's record, which traces any error back to the factory.
- The album stars the happy accidents. Its switch and the ending both count those parts, and if fewer robots have them, the switch gives that number too.
- **No caption is chosen three times in an album, or twice among ten generations in a row,** and building a robot changes no older one's. (captions.stet)
- A robot that runs out of captions gets a line with its own number, and it's only tested that such a line never reads like another. Captions aren't saved, but are chosen again from the robots.
- Each caption is true of its robot. A robot with no error is called perfect, unless it's vain about its spares, and no other robot is. It never gets a line that's meant for small errors, even one as mild as "Almost worryingly normal."

### Saving and going back

- The game is saved in the browser after each move. A plan isn't saved until it's built. A first visit's random family isn't saved until its first move, even if you copy its link.
- **A family's number and its moves always give back the same game.** They're all that a save holds, and a save is accepted just when the rules allow all of its moves. Playing, Undo and trying again always leave such a list. (diary.stet)
- It's only tested that the list is written out and read back unchanged, and that the page loads it through `diary.read`. play.stet also checks as it runs that its save replays, and panics if it doesn't.
- Old saves keep their meaning. A change to the rules or the chores would rewrite them without `stet accept` seeing it, so a test replays a whole game from site/src/golden.
- **Undo takes off just the last move,** so undoing a build removes the whole robot. Trying again stops in the workshop of the generation that was asked for. (diary.stet)
- Undo never asks, and there's no Redo, so pressing it again and again can empty a game. A key that's held acts just once.
- **The page asks first before it drops more than your last move** from the game that the tab is showing. That's proved of every button, key and link. (app.stet)
- The question comes whenever starting over, trying again or a link to another family would replace a game that has any moves, even a finished one. None of those can be undone, and Cancel keeps the game.
- A click, or a yes to that question, changes only the game that its tab was showing at the time. If the game has changed since, as when another tab has played on, it does nothing but bring the tab up to date.
- If the page opens on a save that it can't read, a new family starts, and a message says so. The old text is set aside under the key `family.unread` at the next save. A bad save that arrives while a game is open gets no message, since that game goes on.
- That message, and the one about a bad link, last until they're dismissed or a move is made, in any tab. Undo and New family aren't moves.

### A family's link

- The album and both endings show the number of the family on the screen, as "Family 271828", with no commas or leading zeros.
- Copy link, beside it, copies that family's link and says "Link copied." If the browser won't copy, the link is shown instead. Neither message outlasts its family. The help has a sentence on links.
- **A link is the page's address followed only by `?family=` and the family's number,** which reads back as that family. (link.stet)
- **A link's number names a family just when** it's written in the digits 0 to 9 alone and is at most 999999, with or without leading zeros. The family is the one that those digits spell. (link.stet)
- For any other number, the page opens as it would without the link, and says "That link doesn't name a family." Other things in the address are ignored, and if it has `family` twice, the first counts.
- Opening a link starts that family in generation 1, and saves it at once. If it's the family that's being played, the game carries on. Two people who make the same moves from one link get the same robots, chores and ending.
- Once a link has been followed or declined it leaves the address, so a reload keeps whichever family is being played by then. Extra slashes at the start of the path, as in `//?family=7`, make no difference. They leave with the link, and Copy link leaves them out.
- **Any address that a browser gives has a form without its link,** whose path has lost nothing but those slashes. (link.stet)

### Windows, fonts and contrast

- At 16 px, in a window of 1024 by 640 or more, the three verdicts, the look ahead's summary, the choices for legs and work arm, and Build are in sight together, and none covers another. That's tested in eight windows, and isn't promised with a larger font.
- At 16 px, choosing a maker moves no choice, at any width from 320 up, with or without a scroll bar. That's tested in some forty widths.
- No words are cut off in the five sizes of window that the tests try. At 360 by 740, the look ahead, the family's number, Copy link and the messages can all be read, and their buttons reached by keyboard. It's a known limit that the widest names are tight on the narrowest phones.
- In a narrow window, Build floats over the window's foot, and the focus can go behind it. A larger font gets the layout of a narrower window, so a wider window then counts as narrow.
- With the browser's font at any size from 16 to 24 px, in a window at least 700 wide, nothing on the workshop's or the garden's board overlaps or is cut off. The words grow in step with the font, and the page may scroll down but not sideways. That's tested on five boards, at 16, 20 and 24 px.
- In high contrast (forced colors), light or dark, a dot is filled just when its chore is reached. A meter's notch is solid if it's worn, striped if the plan would wear it, struck through if a rest would mend it, and otherwise hollow. The chosen maker is filled with the theme's highlight, and the focus is a ring outside it. Name tags and stars keep their colors. That's tested from pictures, in Chromium's two emulated themes. It's a known limit that the charts' labels are dim in a dark contrast theme.

## Working on it

    stet test           # runs the tests, some of them in Chromium
    stet test --scripts # also runs test/, on the built site
    slow/sweeps.sh      # runs those scripts with more fonts, widths and plans
    stet prove          # proves the claims
    stet release        # writes the site to site/dist

The code is in site/src.

- The rules are in parts, family, reach, garden, workshop, game, foresight, tracing, diary and link, which have no vars or views.
- figure.stet turns measurements into a drawing's proportions, captions.stet chooses the album's captions, and choice.stet works out what a choice on the board would do.
- play.stet has the game, the plan and the saving. address.stet follows links, and warnings.stet has the two messages. The other files are views and their words.
- The top of site/style.css names the layouts and the colors that every style sheet uses. The layouts' names come from Tailwind's `@custom-variant`, and nothing else of Tailwind is used.
- A file's tests are beside it. Those that span several files are named for their subject: first_game, which plays the example above, saving, two_tabs, layout and still_choices. visit.tests has their shared helpers, and gardener.tests their players.
- The scripts in test/ drive Chromium themselves, since test_tabs can't set its font size, force its colors or give it a scroll bar.

The page uses Stet's look, tabs, dialogs, tooltips, shortcuts, icons, tree_view and data_table. It leaves these parts:

- data_table isn't used for the workshop's board, which is five groups of radio buttons with nothing to sort, or for the look ahead, which is at most four pictures in a fixed order.
- extra/undo isn't needed, since the saved moves are already a history, and one that outlasts a reload.
- menus would hide the makers' results, and seeing them side by side is the point of the board.
- toasts would float over Build or the choices, and neither a move nor a change of family can take a plain toast away. So the two messages are the look's alerts, and "Link copied." is written by its button.
- zoomable isn't needed, since every drawing fits its frame.
