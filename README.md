# The Robot's Slightly Worse Child

A little gardening robot wears out, so it measures itself and builds a child, using its own imperfect ruler arm and eye. The child then measures with the faults that it was given. Keep the family useful for fifty generations.

- **In the workshop,** choose which of the last five robots makes each of the child's five parts. You see every maker's result before you build. Work wears a robot, one robot a generation can rest, and there are five perfect spares.
- **In the garden,** the child does whichever of three chores it can reach, and you can ask elders to do the rest. A chore that's left wilts one of six blooms, and the line ends with the last. The garden changes every ten generations, so you have to breed the faults that it needs.
- **The album** shows the family growing stranger, and stars the parts whose errors cancelled. Open a photograph to trace any error back to the factory. The register lists every part's maker.

The game is saved in the browser, and any move can be undone. The **?** button has the rules in full.

    stet run --watch    # serves it at http://127.0.0.1:8080
    stet test           # needs Node 22.15 or later, and Chromium
    stet prove
    stet release        # writes the site to site/dist

It's written in Stet, whose pages are experimental. It has been tried only in Chromium.

## The rules that it keeps

These are proved for every game. The files are in site/src.

- **Every error comes from the builder's measurable faults.** A built part's error is the builder's own error in that part, plus half of its ruler's error, plus or minus half of its eye's tilt, minus the wear that it had then. Halves round toward zero, and the sum is trimmed to ±80. A spare has no error. (parts.stet, family.stet, workshop.stet)
- **Every error can be traced.** The shares that the trace gives add up to the part's error exactly. The only robot that they blame is the part's maker, who is always older, and only the founder has flaws from the factory. Which of the maker's faults gets which share is only tested. (tracing.stet)
- **Each part has exactly one recorded maker.** It's the one in the plan that was built, and no later move changes it. Undo removes the whole robot. (family.stet, workshop.stet, game.stet)
- **A robot accepts a chore only if its actual limbs reach the work.** The work has to be within the arm's length of the shoulder, whose height is set by the legs, and no nearer than the arm can fold. A child never declines a chore that it can reach. (reach.stet, game.stet)
- **A plan is refused just when** it uses a robot that's retired, unborn, resting or too worn, or more spares than are left. The spares in the box and in the robots always come to five. The parent can always build the whole child, so you're never without a plan. (workshop.stet, game.stet)

These are only tested.

- All that the page draws and says, including that a drawn hand lands on the work or misses by the stated gap. A part's bend is only for looks, and comes from the eyes of the robots that handed it down.
- Saving, Undo and two tabs at once. A save is a list of moves that's played again through the proved rules, and one that breaks them isn't loaded.
- How blooms wilt and open, the wear from chores, that no chore is done twice, and what counts as a happy accident.
- The balance. Some shape of robot can do all of each generation's chores. A family that's left alone fails within twelve generations. Of twenty sample families, a simple planning player wins with at least fifteen, and one that aims for perfect robots with none. It isn't known that every family can be won.

## Where the brief was silent

- The founder is generation 0, so there are fifty children. It's a factory second, whose small flaws depend on the family's random number, as do the names and the places of the chores. Nothing else is random.
- "Which ancestor" means one of the last five, since otherwise a well-rested founder could build everything for ever.
- A happy accident is a part that comes out at exactly 0, from faults that pull at least 5 each way.

## The code

The rules are in parts, family, reach, garden, workshop, game, tracing and diary, which have no vars or views. play.stet has the game's state, and figure.stet turns measurements into a drawing's proportions. The rest are views and their words. gardener.tests has the players that the tests use.

It uses Stet's look, tabs, dialogs, tooltips, shortcuts, icons, tree_view and data_table. These parts were left:

- data_table, for the workshop's board, which is five groups of radio buttons and has nothing to sort.
- extra/undo, since the saved list of moves is already a history, and one that outlasts a reload.
- menus, since seeing every maker's result side by side is the point of the board, and a select would hide them.
- toasts, since each result stays on the screen until the player moves on.
- zoomable, since every drawing fits its frame.
