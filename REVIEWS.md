# Reviews

The four bugs below have since been fixed, and the owner has settled the questions. README.md says what holds today.

## 2027-01-08, at f2e3358

Three bugs were seen in the page, and none is fixed. Settings are as they first are unless named.

### 1. A stretch carries a cue across the shot change that it ends on

It happens when shot changes are pasted with six decimals, as tools that detect them write them.

- **Input.** Set the frame rate to 23.976. Cue 1 is 50 letters, at `00:00:02,002 --> 00:00:04,171`, and cue 2 is "Hello", at `00:00:06,006 --> 00:00:08,008`. The shot changes are `2.002` and `4.170833`.
- **Right answer.** Cue 1 can't borrow, so it's **Rewrite**, with 14 to go. `4.170833` is frame 100, which by README.md falls at 4,171 ms, so the cue ends right on the shot change, and SPEC.md says that no stretch crosses one. The page gives this answer if the same shot change is written `00:00:04:04` or `4.171`.
- **What it did.** The row said **Stretch**, "out 0.79 s later", with no warning. Pressing that ended the cue at 00:00:04,963, which is 19 frames into the next shot. It crosses with the frame rate off too.
- **Closing gaps does the same.** Make cue 1 "Hello", and start cue 2 at `00:00:04,588`. The button should say "No short gaps to close". It said "Close 1 short gap", and ended cue 1 at 00:00:04,505.

### 2. A line of words such as "10:30 --> 11:45" is taken out of its cue

- **Input.** This well-formed file:

      1
      00:00:01,000 --> 00:00:04,000
      Low tide today:
      10:30 --> 11:45

      2
      00:00:05,000 --> 00:00:07,000
      Hello

- **Right answer.** Two cues, and the first has both of its lines. That line has no blank line or number before it, as the file's cues do, and isn't written as their times are. Refusing the paste would at least lose nothing.
- **What it did.** It opened three cues, with no warning. In **Copy out**, cue 1 is just "Low tide today:", and there's an empty cue 3 at `00:10:30,000 --> 00:11:45,000`.

### 3. In a file with no blank lines, a cue with mistyped times becomes the words of the one before

- **Input.** This file, or one with `00:00:05;000 -->` on its fifth line:

      1
      00:00:01,000 --> 00:00:02,000
      Hi
      2
      00:00:05,000 -> 00:00:07,000
      Hello

- **Right answer.** It's refused at line 5. README.md says that a paste with a mistake is refused whole, with the line, and this one is if it has a blank line before the "2".
- **What it did.** It opened with no warning. Cue 2 was gone, and its number, times and words were copied out as three more lines of cue 1.

### For the owner to decide

Each of these was seen, and README.md or a claim allows it.

- **Should a shot change that's less than a frame inside a cue stop a stretch?** Today it doesn't, so bug 1 has a twin in files whose times are rounded down. At 23.976, 45 letters at `00:00:04,170 --> 00:00:06,006`, with shot changes `00:00:04:04` and `00:00:06:00`, were stretched to start at 00:00:03,337, in the shot before.
- **Should a gap that a shot change keeps open count as closed?** This is README.md's open question. With cues from 10 to 12 s and 12.3 to 14, and a shot change at 12.04, a press leaves 260 ms, and the button then says "No short gaps to close". The flicker is still there, and the page doesn't help her find it.
- **Should closing gaps say when it costs a cure?** Take "Hello" from 10 to 12 s, 32 letters from 12.4 to 14, and a shot change at 14. The press turns cue 2 from **Stretch** to **Rewrite**, with 5 to go. Only README.md says to press it last.
- **Should a tab that slept say that it dropped a change?** A paste there says "Opened 1 cue" and empties the dialog, but the table has the other tab's film and **Undo** is disabled.
- **Should an open page keep its film when the browser's storage is cleared?** Today the sample replaces it, with a message and no **Undo**, though the page held the only copy.

At 320 px wide, "Group by remedy" also runs off the edge. The page fits at 360 px and at the four wider sizes that were tried.

### What else was tried, and held

- In Chromium, **Stretch all**, **Close short gaps**, **Undo** and **Redo**, at each frame rate, with an earliest start and a least time, and then a reload. The films had 1,500 or 20,000 cues, with times past 97 hours, and what was copied out was checked by a separate script. At 20,000 cues a paste took about 6 s, and closing gaps under 2 s.
- On 300,000 drawn films, half with overlaps, no overlap grew and the button's number was right. A stretch changed no other share, and the cut that a row asked for cost no other cue.
- Double clicks, Ctrl+Z with nothing focused and in a dialog, scrolling away from a half-typed time, typing with a second tab open, and Enter and Escape while composing Japanese.
- Odd spaces, marks, tags and arrows in typed words, pasting what was copied out, a dropped Windows file, and cues at the first and last times.

## 2027-01-08, a second look, at f525498

This looked where the review above didn't, all in Chromium. One more bug was seen, and it isn't fixed. The three above weren't tried again, and the code hasn't changed since.

### 4. Looking at another tab while typing changes what she's typed

A subtitler does this all day, to check the video or a dictionary. In each case below, the caret stays in its field, and she goes to another browser tab and comes back.

- **Input.** Cue 1 is "Hello", at `00:00:10,000 --> 00:00:12,000`, and cue 2 is "Hello", at `00:01:40,000 --> 00:01:43,000`. Empty a field, type the first part, go to another tab and back, type the rest and press Enter.

  | Field | First part | The rest | Right answer | What it did |
  |-|-|-|-|-|
  | Cue 2's in time | `00:01:4` | `1,500` | 00:01:41,500 | **00:01:04,000**, and said "The time wasn't changed." |
  | Cue 1's out time | `00:00:12,3` | `50` | 00:00:12,350 | **00:00:12,300**, with no message |
  | Cue 1's words | "We count the", and a space | "birds" | "We count the birds" | **"We count thebirds"** |
  | Cue 1's words | "We count", and Shift+Enter | "birds" | Two lines | **"We countbirds"** |

- **Why those are right.** They're what she typed, and what the page gives for the same keys if she doesn't look away. README.md says that a half-typed time takes effect only at Enter or on leaving its field, and she's still in it. In the first case, the cue now starts 36 s early while the page tells her that its time wasn't changed.
- **Escape stops cancelling too.** Empty cue 2's words, go to another tab and back, and press Escape. It should say "Hello" again, and it stayed empty. Ctrl+Z does bring the word back.

### For the owner to decide

Each of these was seen, and README.md allows it or doesn't say.

- **Should shot changes that were given as timecode follow a new frame rate?** They keep the times of the rate that they were pasted at, which may be the last film's. At 25, paste 45 letters at `00:09:58,598 --> 00:10:00,600`, with shot changes `00:09:58:00` and `00:10:00:00`, and then correct the rate to 23.976. **Stretch** ended the cue at 00:10:01,267, which is 16 frames into the next shot, with no warning. With the rate chosen first, the row says **Rewrite**.
- **Should the page warn when every shot change is after the last cue?** A list of frame numbers is read as seconds. At 25, with shot changes `250` and `300`, 45 letters from 10 to 12 s were stretched to 00:00:12,680, across frame 300.
- **Should the client's rules outlast a crash, as the film does?** With 1,500 cues open, the rate was set to 25 and the earliest start to 0, a cue was rewritten, and the browser was killed 10 s later. The rewrite came back, but both settings were off, with no message.
- **Should a full storage go on saying so?** "Your changes couldn't be saved on this device" shows until it's dismissed. A later rewrite then brings no notice, and a reload opens the last film that did fit.
- **Is a line that has only a no-break space part of a cue?** Some files use one to raise a subtitle. After a cue's words it's dropped without a message, so **Copy out** differs for a cue that she never touched. Before them, the paste is refused with "a cue should begin with its times".
- **Should four digits after a cue's comma be refused?** `00:00:02,1000`, which a converter that rounds up may write for 3 s, opens as 00:00:02,100.

With a touch screen, "Group by remedy" runs off the edge at 360 px too, by 11 px. It fits at 375 px.

### What else was tried, and held

- 2,610 random actions on 87 small films, by mouse and by touch: rewrites, times, every kind of stretch, settings, sorts, folds, searches and filters. No hidden cue moved, the number for short gaps was right, and the rows matched those after a reload. **Undo** and **Redo** went through every step of each film exactly.
- Killing and quitting the browser, going Back to the page after another tab's work, and storage that's blocked. The film came back, or the page said that it couldn't be saved. The exception was one kill just after a full storage had been emptied, which brought back an older film.
- On 1,500 cues, Enter and the overview's bars reach the right row and show it, and keys typed straight after Enter go to the next cue. A key takes about 70 ms, even with one cue that's ten hours long.
- Choosing a file twice, Latin-1 and UTF-16 files (both refused), byte order marks, **Download** and **Copy**.
- Counting and searching Arabic and Japanese, counting Hindi and Thai, keeping French and Japanese spaces through a rewrite, dragging a word to another cue, and **Undo** while composing Japanese.
