# Reviews

## 2027-01-08, at 27b0ec6

Tried on the built site in Chromium, with real tabs and storage:

- **The finder:** the ticket's cases, names in several scripts, and removing a world in another tab while a row was chosen.
- **The logbook:** unsaved words against another tab's naming, removing and Undo; a frozen tab, and one brought back by
  Back; odd seeds and names through links and copies; damaged files; 10,000 worlds; a full browser; a refused read.
- **The proved rules:** counts down five paths to a sector, 30 rumors chased to their cards, and wishes and courses at the
  core, the rim and where the stars are thin. None broke, and no search took as long as two seconds.
- Wish links, reloading in mid-flight, scrolling long lists at a phone's width, and 900 random steps.

### Bugs

**1. If the browser refuses to read the logbook, the page shows it as empty, and naming a world destroys its entry.**

- *Input:* at `?galaxy=quiet&at=nede-lexe-73-f`, save the name Haven with the note "precious", and save a wish as Home.
  Open that link again while storage fails for a moment. I caused the failure, and didn't see Chromium fail by itself,
  by running this before the page's scripts:

  ```js
  const real = IDBDatabase.prototype.transaction;
  IDBDatabase.prototype.transaction = function (...args) {
    if (performance.now() < 1000) throw new DOMException("failed", "UnknownError");
    return real.apply(this, args);
  };
  ```

  Wait 30 seconds and look at the logbook. Then name the world Second, and save a different wish as Home.
- *Right:* the page says that it couldn't read the logbook, as the finder does in that state, and replaces nothing
  without asking. README.md says that the form asks before it saves over another tab's words, and that a taken title
  asks first.
- *Seen:* the logbook says "0 worlds named", with no warning, and the card offers an empty form. Both saves go through
  unasked. A fresh tab's copy of the logbook has only Second, with no note and a new date, and the first Home is gone too.

**2. The Name field cuts short a name of under 40 characters if it has emoji.** This one is minor.

- *Input:* on that card, type `🌊 The Great Blue Harbor of Tomorrow 🌊🌊🌊`, which is 39 characters, and save.
- *Right:* the whole name is saved, since README.md allows 1 to 40 characters. A wish's title and a restore both accept it.
- *Seen:* the last two waves are dropped, and 37 characters are saved. A name that's all waves stops at 20. If the
  39-character name is restored from a file, and Edit deletes one wave, Save is refused with "you are currently using
  41 characters".

### For the owner to decide

- **An address outranks a name.** Name Nede Lexe 73 b "Nova Roma 2", and type that in the finder. It lists just that
  world, but Look there opens a far white star, whose card is also headed Nova Roma 2, and doesn't say why. README.md
  gives this rule, but the ticket says that a name leads only to a world that bears it.
- **With ten worlds all named Rock,** the finder asks you to choose and lists eight. No typing of the name reaches the other two.
- **The finder denies some names that look just like what's typed:** "New Eden" for a name with two spaces in the middle,
  and Korean typed in decomposed form.
- **Unsaved words don't last for ever.** Stet erases those that nobody has opened for six months, which README.md doesn't
  say. With the clock moved on 40 days they were there, and at 400 they were gone.
- **In a full browser,** Save says "In your logbook" and erases the unsaved words, so after a reload the name is nowhere.
  A notice does say that it couldn't be saved, and the browser asks before reloading.
- **If two tabs save in the same instant,** one's words are lost without asking. README.md says so of a wish's title, and
  it's true of a world's name too. It took a script to press both in time.
