# Reviews

The first two bugs of each review have since been fixed, and so have the emoji's colors. The rest is
among the limits in README.md.

## 2027-01-09, at 7e542e8

Three bugs were seen, all in the built page in Chromium 156. The ring below is the one in TICKET.md:
the Pen, radius 17, round (30, 44), which turns 179 sequins.

### 1. Back to a link can show another link's drawing, with no warning

- **Input.** Make two links with a drawing, in the same colors and with the same message: the ring,
  and all red. In one tab, open the ring's link, visit eight pages of another site, open the red
  link, and press Back until the address is the ring's link again. With the browser's cache of
  recent pages turned off, one page between them is enough.
- **Right answer.** The ring: 4,249 green and 179 red. README.md says "A link shows only what it
  holds", and "Back and Forward between two links open them afresh too".
- **What it did.** It showed 0 green and 4,428 red, under the ring's address. A reload gave 4,428
  red again. Any two people who keep the usual colors and greeting make such a pair of links.
- **In a page test,** visit the ring's link, visit `/?again#2.holly..smooth.end`, press Flip all,
  wait, and call `tab.back()`. The address is the ring's, and the counts are `[0, 0, 4428]`.

### 2. Undo and Redo in the message field spell out the secret

- **Input.** Type IT'S A GIRL in the field, press Enter, and wait until the cushion is smooth. The
  focus is still in the field, which is empty. Press Ctrl+Z, as someone would who wants their
  drawing back, and then Ctrl+Shift+Z.
- **Right answer.** The field stays empty. README.md says "A secret message shows only where
  somebody turned the sequins, or in its one showing". The field may have its own Undo, but not for
  a message that has been sewn.
- **What it did.** The field read `IT'S A GIRLIT'S A GIRL`, beside 4,428 green. Text that was
  deleted before sewing comes back too: after BOY was corrected to GIRL, a few Undos and Redos gave
  `IT'S A BOYIT'S A GIRL`.

### 3. A reload says "this is a fresh cushion" over a drawing that it has kept

- **Input.** Open the damaged link `#2.holly..smoo`, draw the ring, and reload.
- **Right answer.** The ring, and nothing that says the cushion is fresh, since it isn't.
- **What it did.** It showed the ring, with the warning "That link is damaged, so this is a fresh
  cushion." Nothing is lost, so this one is small.

### For the owner to decide

Each of these was seen. They look deliberate, but could hurt someone.

- **One wrong link loses a drawing for good.** Draw the ring, and paste `#2.holly..smoo`. None of
  that link is used, but the ring is gone, Undo is disabled, and Back gives a smooth cushion. Should
  a damaged link, or Back, leave a way to get the drawing again?
- **"Remove the message" can't be taken back,** by Undo, Back or a reload. Someone who presses it on
  a friend's cushion before reading it needs the link again.
- **An old link that has lost its end gives a part of its message with no warning,** as README.md
  says. `#holly.SVQnUyBBIEdJ` holds IT'S A GI.
- **An emoji can change its meaning,** where its color is close to the backs'. On the usual red
  backs, ❤️ is a yellow heart, and the flags of Canada and Japan are yellow and white. On swapped
  blue backs, the flag of France is cream, white and red.
- **Long words and numbers are cut in half with no hyphen.** HAPPY ANNIVERSARY SWEETHEART!! reads
  HAPPY / ANNIV / ERSARY / SWEETH / EART!!, and 555-123-4567 reads 555-12 / 3-4567.

### What else was tried, and held

- **The sequins, without the page.** 250 random sessions of 60 touches, with two hands, every tool,
  waves, showings, Undo and Redo, each rested in the drawing that was foreseen. Each could be undone
  to its start and redone to its end. 162 swings between striped, checked and random drawings were
  exact, and at rest within half a second. Of 1,005 steps, 1,000 were kept.
- **Links.** The longest swapped one (923 characters) opened exactly, and was called damaged at 49
  cuts. Bad percent signs, control characters, 31 characters of message, a link of 100,000
  characters and a site in a folder did no harm.
- **Swaps and secrets.** Two swaps gave the same pixels, and a swap during a wave could be followed
  by Undo. The fronts had the same pixels with and without a message. Copying a link and swapping at
  four stages of a showing, a second message during the first, and hiding the tab all left the
  cushion smooth.
- **Devices.** Ten fingers at once, windows from 320 to 3,840 wide, blocked storage, and a fast
  scribble on a processor slowed six times. 24 messages in several colors were looked at.
- **Not tried:** another browser, a screen reader, the sound, and Enter in a real address bar on the
  address that the tab already has.

## 2027-01-09, a second look, at cb30273

Three more bugs were seen, all in the built page in Chromium 156. None of them loses a drawing. The
code hasn't changed since the review above, whose bugs are still open, and the ring is the same.

### 1. A message in Hebrew or Arabic is sewn in the wrong order

- **Input.** Sew `מזל טוב!` ("Mazel tov!"), `مبروك!` ("Congratulations!") or `אני אוהב את Sam` ("I
  love Sam"), and look at its showing, or press Flip all.
- **Right answer.** The message reads as it was typed. These are read from right to left, so what
  was typed last, the `!` or the name, belongs at the left end of its line.
- **What it did.** It put that at the right end, where the line begins. So the first reads as
  "Mazel / !tov" would, the second as "!Congratulations", and the third has its last two words
  exchanged. A link shows the same. Arabic that ends in its own question mark, `؟`, was right.

### 2. The cushion goes blank when the browser resets its graphics

- **Input.** Draw the ring and let it rest. Then have the browser's graphics process start again, as
  it does after a driver is reset. To see it, run Chromium with `--enable-gpu --use-angle=swiftshader
  --ignore-gpu-blocklist`, and send it the DevTools command `Browser.crashGpuProcess`. The canvas is
  told `contextlost`, and then `contextrestored`.
- **Right answer.** The ring is painted again, with its stars, since the page still has the drawing.
- **What it did.** There was an empty black cushion inside the cord, beside counts of 4,249 green and
  179 red, and it was still empty 30 seconds later. Pointing at it or pressing Flip all brought the
  sequins back, but the stars on them stayed away until a reload.

### 3. In a light high-contrast theme, the chosen tool can't be read

- **Input.** Open the page with forced colors on white, which was done here by emulating
  `forced-colors: active`, and choose the Pen.
- **Right answer.** Its name and icon can be read, as those of the other four tools can.
- **What it did.** They were pale gold on cream, at a contrast of about 1.3 to 1. The tool still
  works, so this one is small.

### For the owner to decide

Each of these was seen. They follow from what README.md says, but could hurt someone.

- **Enter in the address bar wipes the drawing for good.** Draw the ring, and press Ctrl+L and Enter,
  as some people do to reload. The cushion is smooth, Undo is disabled, and a reload doesn't bring
  the ring back. It's the same at the page's plain address, with no link in it.
- **Sewing a message and then reloading loses the drawing.** The showing leaves the cushion smooth,
  and a reload clears the Undo that would bring the ring back. Nothing on the page says that sewing
  will clear a drawing, or that Undo brings it back.
- **The demonstration draws on a cushion that was meant to be smooth,** unless the device asks for
  less motion. TICKET.md's fourth case has a friend's link open with 4,428 red. It does, but within
  five seconds `#2.holly-swapped..smooth.end` had 3,982 red, 20 on edge and 426 green. Smooth all and
  a reload brought the stroke back too. Should it be left out after a reload, or for a link?

### What else was tried, and held

- **The whole page, with motion on.** 40 random sessions of 30 actions mixed fingers, cancelled
  touches, a stylus, the mouse, the arrows, waves, messages, Undo, Redo, colors and resizing. In each,
  a link copied just after the last action had the drawing that the cushion came to rest in, and two
  swaps and a reload kept it. Nothing panicked, and no hand was left down.
- **The real address bar.** Pasting the address that the tab already had gave just what the link
  holds, for both kinds of link. A query or `index.html` in the address did no harm.
- **Getting a drawing back** after the tab crashed, after the browser restored its session, and by
  Back to a page in the browser's cache, with a reload after it. The switch followed Back and Forward.
- **Keys and the mouse.** Ctrl+Z on the switch, with Caps Lock and on a Russian keyboard, Redo from a
  disabled Undo button, a stroke that leaves the cushion, and a second button during a stroke.
- **The sound** plays clicks only while it's on and sequins go over, and its switch follows a reload
  and another tab. The dialog for a link that can't be copied opens again after Escape.
- **The rest.** In 12 windows, from 568 by 320 up, no control was covered or off the side. The
  controls have the right names and states in the accessibility tree. The Wasm's memory stopped
  growing at 25 MB in 1,000 swaps. A comb's green tracks through red can be seen, though one green
  sequin among red ones shows only as a gap.
- **Not tried:** another browser, a real screen reader, a phone's own keyboard, listening to the
  sound, and a tab that the browser has put away to save memory.
