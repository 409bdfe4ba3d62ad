# Reviews

## 2027-01-09, at 584a310

Two small bugs. Neither loses a game that has a move in it, and no proved rule failed.

### What was tried

The built site was run in Chromium, and in no other browser.

- Eight games, from generation 1 or from late in a saved game, with random makers, rests, help, Undo and reloads. Each choice's error, each refusal, the blooms and the register agreed with a separate model, and the look ahead agreed with what then happened. One error was traced through 17 makers to the factory, at 360 by 740.
- Some twenty odd links, such as 3,000 leading zeros, wide digits and 2^64 + 7. Back and Forward across a link, and a second tab that plays while the link's question is open.
- Saves that were cut short, illegal or deeply nested, and two bad ones in a row, which were both set aside. Storage that was full or blocked, which the page says.
- Held keys, and double clicks on Build and in dialogs, in three sizes of window.
- All million families left alone, in a native build of the rules. Each fails in generations 4 to 11. The search for a win with each was not repeated.

### Bugs

**1. A link with a doubled slash never leaves the address, so a reload replaces the new family.**

- Input: under `stet run`, on a first visit, open `//?family=7`, which is the site's address with its last slash and then `/?family=7`. Family 7 starts. Press New family, and reload.
- Right answer: the new family. TICKET.md's rule 4 says "a reload then keeps that one", and README.md says that a link leaves the address once it's followed or declined.
- What it did: the album showed Family 579106, and after the reload it was family 7 again, with no question. If the new family has a move, every reload asks "Start family 7?", even after Cancel. With `//?family=x`, the dismissed message comes back at a reload. With one slash, all of these are right.

**2. A robot with no error is captioned as having faults.**

- Input: open `/?family=271828`. In generation 1 take all five parts from the factory. In 2 have Mabel make all five, and rest Ratchet. In 3 have Ratchet make all five. In 4 rest Ratchet, and leave the rest of 4 and 5 alone. In 6 have Ratchet make all five.
- Right answer: a caption that's true of a perfect robot, since README.md says "Each is true of its robot".
- What it did: Hinge, in generation 6, has 0 in all five parts, and its record says "There's no error to trace." The caption on that same record is "Has its faults, but keeps them small." Bolt, in generation 3, is perfect too, and gets "Only slightly worse."

### For the owner to decide

Each of these was seen, and none breaks a stated rule.

- **A first visit's family isn't kept, even once its link is copied.** Copy link gave family 809985, and after a reload the sender had family 600429. The friend then plays a different family from the sender.
- **A yes to a link can do nothing, and the page doesn't say so.** Open `/?family=5` over a game, make a move in another tab, and press Start over. The old game stays, and the link is gone from the address. One tab is enough: go Back from the question, make a move, and go Forward.
- **Undo can empty a game with no question, and there's no Redo.** Twenty presses of U took ten generations for good. The rule about asking covers one change at a time.
- **In a narrow window, Tab can put the focus behind the floating Build button.** In generation 11 of the saved game in golden/, that was an eye's choice at 360 by 740, and two Rest buttons at 830 by 700.

## 2027-01-09, a second review, at 1cf0f69

Three small bugs, all in how the workshop's board is shown. None loses a game or changes a result, and no proved rule failed. The code is as it was at the first review, so its two bugs are still open.

### What was tried

The released site was run in Chromium, and in no other browser. Touch and high contrast were emulated. "The saved game" is the one in golden/.

- Random choices in 32 sizes of window from 320 to 1920 wide, with a mouse and by touch, in eight generations of the saved game. From 1024 by 640 up, all that has to be in sight was, at the usual font size.
- Larger fonts in the browser's settings, and high contrast, both light and dark.
- 2,000 random clicks, taps, keys and reloads, shared between two tabs. No more than one move was dropped without a question, each child had the makers that were ticked, the tabs agreed on the generation, and the page never panicked.
- Keys behind a dialog whose focused button had just been disabled, keys with Ctrl or Alt, arrows among the choices, and double taps on Ask.
- Leaving the page and coming Back, with and without the browser's cache, after another tab had played. Restarting the browser. Links under a folder, under index.html and with broken escapes.
- The flip book while another tab starts over, the charts, the register on a phone, and a trail followed to the factory by keyboard.
- A processor slowed six times, on which a choice in generation 47 took under 200 ms, and a double click on Build still made one move.

### Bugs

**1. With a larger font set in the browser, the makers' columns run into each other and can't be read.**

- Input: set Chromium's font size to Very large (24 px), in a window of 1280 by 800. Open `/?family=271828`, and leave the family alone until generation 5.
- Right answer: a board that can be read, since README.md says "You see every maker's result before you build", and that each reason is written under its maker.
- What it did: each choice was 30 px wide, and the names, faults, reasons, errors and scores were printed over their neighbors'. At Large (20 px) the makers' rulers and eyes still overlap, and the dots run into the next choice's minus sign. At Large and 1024 by 640, in generation 20 of the saved game, the work arm's choices were also out of sight. At 1920 wide the columns have room.

**2. In high contrast, the dots say that no limb reaches any chore, and the wear meters vanish.**

- Input: turn on forced colors, as a Windows contrast theme does, and open `/?family=271828`.
- Right answer: three filled dots on each choice of legs and work arm, since each reaches all three chores and generation 4's tip says that the dots count them. Mabel's meter should show a wear of 2, going to 7.
- What it did: every dot was hollow, which is how a miss is drawn, under three verdicts of "Within reach". The meter's place was blank. The chosen maker differed from the others only by a bold figure.

**3. In some widths, choosing a maker moves every choice.**

- Input: load the first eight moves of the saved game, which lead to generation 5, in a window of 1010 by 768. Choose Pulley for the legs.
- Right answer: README.md says "Choosing a maker feels instant, and moves no choice."
- What it did: "Too worn for another part" appeared under Pulley, and the choices dropped by 12 px. The same happened at 1000 by 700, on a phone 344 wide, and at 360 by 740 with a desktop's scroll bar. On a phone 360 wide, and from 1024 up, nothing moved. The widths may differ with other fonts.
