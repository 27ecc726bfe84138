# Reviews

## 2027-01-09, at 7e542e8

Three bugs were seen, all in the built page in Chromium 156. The ring below is the one in TICKET.md:
the Pen, radius 17, round (30, 44), which turns 179 sequins.

### 1. Back to a link can show another link's drawing, with no warning

- **Input.** Make two links with a drawing, in the same colors and with the same message: the ring,
  and all red. In one tab, open the ring's link, visit eight pages of another site, open the red
  link, and press Back until the address is the ring's link again. With the browser's cache of
  recent pages turned off, one page between them is enough.
- **Right answer.** The ring: 4,249 green and 179 red. README.md says "A link shows only what it
  holds", and "Back and Forward between two links open them afresh too".
- **What it did.** It showed 0 green and 4,428 red, under the ring's address. A reload gave 4,428
  red again. Any two people who keep the usual colors and greeting make such a pair of links.
- **In a page test,** visit the ring's link, visit `/?again#2.holly..smooth.end`, press Flip all,
  wait, and call `tab.back()`. The address is the ring's, and the counts are `[0, 0, 4428]`.

### 2. Undo and Redo in the message field spell out the secret

- **Input.** Type IT'S A GIRL in the field, press Enter, and wait until the cushion is smooth. The
  focus is still in the field, which is empty. Press Ctrl+Z, as someone would who wants their
  drawing back, and then Ctrl+Shift+Z.
- **Right answer.** The field stays empty. README.md says "A secret message shows only where
  somebody turned the sequins, or in its one showing". The field may have its own Undo, but not for
  a message that has been sewn.
- **What it did.** The field read `IT'S A GIRLIT'S A GIRL`, beside 4,428 green. Text that was
  deleted before sewing comes back too: after BOY was corrected to GIRL, a few Undos and Redos gave
  `IT'S A BOYIT'S A GIRL`.

### 3. A reload says "this is a fresh cushion" over a drawing that it has kept

- **Input.** Open the damaged link `#2.holly..smoo`, draw the ring, and reload.
- **Right answer.** The ring, and nothing that says the cushion is fresh, since it isn't.
- **What it did.** It showed the ring, with the warning "That link is damaged, so this is a fresh
  cushion." Nothing is lost, so this one is small.

### For the owner to decide

Each of these was seen. They look deliberate, but could hurt someone.

- **One wrong link loses a drawing for good.** Draw the ring, and paste `#2.holly..smoo`. None of
  that link is used, but the ring is gone, Undo is disabled, and Back gives a smooth cushion. Should
  a damaged link, or Back, leave a way to get the drawing again?
- **"Remove the message" can't be taken back,** by Undo, Back or a reload. Someone who presses it on
  a friend's cushion before reading it needs the link again.
- **An old link that has lost its end gives a part of its message with no warning,** as README.md
  says. `#holly.SVQnUyBBIEdJ` holds IT'S A GI.
- **An emoji can change its meaning,** where its color is close to the backs'. On the usual red
  backs, ❤️ is a yellow heart, and the flags of Canada and Japan are yellow and white. On swapped
  blue backs, the flag of France is cream, white and red.
- **Long words and numbers are cut in half with no hyphen.** HAPPY ANNIVERSARY SWEETHEART!! reads
  HAPPY / ANNIV / ERSARY / SWEETH / EART!!, and 555-123-4567 reads 555-12 / 3-4567.

### What else was tried, and held

- **The sequins, without the page.** 250 random sessions of 60 touches, with two hands, every tool,
  waves, showings, Undo and Redo, each rested in the drawing that was foreseen. Each could be undone
  to its start and redone to its end. 162 swings between striped, checked and random drawings were
  exact, and at rest within half a second. Of 1,005 steps, 1,000 were kept.
- **Links.** The longest swapped one (923 characters) opened exactly, and was called damaged at 49
  cuts. Bad percent signs, control characters, 31 characters of message, a link of 100,000
  characters and a site in a folder did no harm.
- **Swaps and secrets.** Two swaps gave the same pixels, and a swap during a wave could be followed
  by Undo. The fronts had the same pixels with and without a message. Copying a link and swapping at
  four stages of a showing, a second message during the first, and hiding the tab all left the
  cushion smooth.
- **Devices.** Ten fingers at once, windows from 320 to 3,840 wide, blocked storage, and a fast
  scribble on a processor slowed six times. 24 messages in several colors were looked at.
- **Not tried:** another browser, a screen reader, the sound, and Enter in a real address bar on the
  address that the tab already has.
