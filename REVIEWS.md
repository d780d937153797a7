# Reviews

## 2027-01-08, at 5c0c271

A second review of the same code, which looked where the one below didn't. Its three bugs haven't been fixed. Here are three more, each seen on the built page in Chromium. Places and the sample are as they are below.

### Bugs

**1. Another program's file is taken for a backup, and a yes replaces the collection with it.**

- *Input:* In the sample, press "Restore a backup", and choose this undo history: `{"past":[{"added":["milk"]},{"removed":["milk"]}],"present":[],"future":[]}`.
- *Right answer:* It's refused with no question, as it is with `"deleted"` for `"removed"`. README.md says "Any other file is refused, and changes nothing."
- *What it did:* It asked "Restore this backup? The file has 1 dawn. It would replace tonight, and the 11 dawns here", and called nights 1 and 3 damaged. After a yes, one unreadable dawn was left, and the browser had no copy of the eleven. It also offered to restore `[{"verb":"add","past":"added"},{"verb":"remove","past":"removed"}]`, and found "2 dawns" in `{"city":"Oslo","today":[1,2],"tonight":{"low":3},"phase":"dusk"}`.

**2. A removed dawn comes back if an insect strikes in another window at that moment.**

- *Input:* Take the sample on to "Night 12: feed her", in two windows that are both showing. In B, open night 6 and press "Remove". In A, send a fly to (3900, 2555). Say yes in B just as it strikes, about 1.05 s later.
- *Right answer:* Night 6 stays removed, or B says that it wasn't. The ticket's "must hold" is that a removed dawn stays removed, after a reload and in a later backup. Storage had room, and neither window had anything unsaved.
- *What it did:* B's viewer turned to night 7, and its count went to 10 dawns and then back to 11, with no message. Night 6 was there after a reload, and a new backup had its twig at (2115, 4223). It takes close timing: it happened in 5 of 63 tries with the yes 0.5 to 1.2 s after the fly, all five between 1.02 and 1.08 s.

**3. If the browser's graphics restart, the window and every web in the gallery go blank.**

- *Input:* Open the sample with canvases on the GPU (`--use-angle=swiftshader --enable-unsafe-swiftshader --ignore-gpu-blocklist --enable-gpu --enable-gpu-rasterization`), and send DevTools' `Browser.crashGpuProcess`. That stands in for a reset of the graphics driver.
- *Right answer:* The pictures come back, since the browser restored all 13 canvases that it had lost, and told the page so.
- *What it did:* Dawn 11's web and the gallery's pictures stayed blank, above captions such as "Night 2". On night 12 the gallery was still blank, and she spun with no window frame or garden. Nothing is lost, and a reload brings them back, but nothing says so.

### For the owner to decide

README.md names both gaps, and an earlier ticket accepted them. These cases of them may go further than was meant.

- **A failed save is only warned of once.** Fill the storage on night 12, and press the warning's "Back up now". Three more dawns were then kept with no warning, and a reload lost them all. Once the warning has gone, a restore that isn't saved also looks as if it worked: it showed 11 dawns, and a reload gave none.
- **A killed browser can bring a removed dawn back.** Night 6 returned when the browser was killed 1 s after the yes, though not at 8 s.

### Also tried, with no fault

- Diaries of 365 and 3,000 nights. Each opened in 1.5 s or less, and no step of a night, a removal or a backup took a second.
- Backups with a byte order mark, CRLF, sorted keys or trailing zero bytes, which were read. One with both sorted keys and that mark was refused, as were UTF-16, 46 MB of other JSON and 30 MB of random bytes.
- Five beetles at one spot: all at once, with less motion, with a reload in each mend, and in a tab that was frozen partway. All ended the same.
- Dragging a twig off the canvas, two mouse buttons at once, Enter held on "Let her spin" and "Remove", and where the focus goes after a removal.
- Touch at three sizes of phone, where a scroll or a pinch sent no insect. At 320 px wide, the page is 10 px too wide, but its buttons can be reached.
- Closing the viewer while its picture is being saved, coming back by Back to a question whose dawn had gone, and a browser that blocks storage.

Browsers other than Chromium, and a real phone, weren't tried.

## 2027-01-08, at 7d9f4e9

Three bugs, each seen on the page in Chromium. Places are in tenths of a millimeter, and the sample is the saved diary of eleven nights.

### Bugs

**1. If her silk runs out before the spiral, the night hangs, with no button to go on.**

- *Input:* On a first visit, send five beetles a night for five nights. Go round and round these eight spots, carrying on each night from where the last one stopped: (3382, 2555), (3279, 2802), (3032, 2905), (2785, 2802), (2682, 2555), (2785, 2308), (3032, 2205), (3279, 2308). All 25 tear holes. At dusk 6, add twigs at (200, 200), (5800, 200), (5800, 5200) and (200, 5200). Dusk warns of a spiral of 0%. Press "Let her spin", and watch without skipping.
- *Right answer:* She lays what she can afford, and the night goes on to "Night 6: feed her" and "Wait for dawn". README.md allows a night with too little silk "even for her last spokes", and the ticket keeps that.
- *What it did:* She stopped at 15.9 m, and the panel lost everything but its silk meter, even "Skip ahead". Six minutes later it was the same, and a click on the web released nothing. The only buttons were the collection's, such as "Start over". A reload goes on with the night, but nothing says so.

**2. After a removal is refused, that tab can put a removed dawn in a new backup, and stops saving.**

- *Input:* Open the sample with night 2 damaged in tabs A and B, with about 1,000 characters of storage free. In A, remove night 2. It's refused, as it should be. Free the storage. In B, remove night 6. In A, press "Save a backup", play night 12 to its dawn, and reload.
- *Right answer:* A shows 10 dawns after B's removal, its backup lacks night 6, and night 12 is saved. The ticket says that a removed dawn stays removed "in a backup that's made afterward". README.md only excuses a tab with steps that it couldn't save, and A had none, since its removal was refused.
- *What it did:* A still showed 11 dawns, and its backup had night 6's twig at (2115, 4223). Night 12 wasn't saved, though there was room, and the reload lost it. From the refusal on, A said "Your changes couldn't be saved", and advised that very backup. The whole sample gives the same backup if storage refuses A's removal.

**3. One lost quote in a save invents a dawn, and skips a night's number.**

- *Input:* In the sample as the page saves it, change `"tonight":` to `"tonight:`. Open that as the save, or choose it as a backup.
- *Right answer:* At most 11 dawns, and no word of a night 12 or 13. README.md says that each night is kept under its own number. Its exception is for junk that wipes out nights or looks like several, and no night's text was touched here.
- *What it did:* It showed 12 dawns at "Dusk 13", and said "Night 12 was damaged, and couldn't be read. Night 13 was damaged, so it begins again at dusk." The backup's question said "The file has 12 dawns". If night 11 was still under way, it was ended and kept as a dawn.

### For the owner to decide

README.md names these gaps. Each was tried, and could hurt a user.

- **A removed night can stay in the browser, whole.** Open the sample with night 2 damaged, and remove nights 2 and 6. `window-spider.unread` still has their twigs and strikes, even after "Start over". So in the ticket's case 6, the night isn't "gone for good". Each further damaged save adds a copy, and nothing in the page clears them.
- **Damage to a removed night redraws other webs, with no warning.** Remove night 7, and put a `?` in its list of `removed`. Dawn 11 goes from 21.5 m of silk to 20.3 m. If `removed` is misspelled instead, night 7 also comes back as a dawn.
- **A slip in a field's name empties a night, with no warning.** With `"strykes"` in night 1, its five insects become "No insects".
- **A little junk between two nights renumbers the rest.** Overwrite the 30 characters from night 6's `"strikes"` to night 7's `"tips"`. The warning names only night 6, but night 7 is gone too, and nights 8 to 11 become 7 to 10. With 512 characters of junk, the count of nights was wrong at 449 of 583 places.
- **A file that's cut short doesn't say so.** The first half of the sample warns of nights 5 and 6, and says nothing of the five after them.
- **A tab that slept can remove a dawn that the yes wasn't for,** if the diary was replaced by one with a dawn just like it. Any two first nights with no insects are alike, so little is lost, but the ticket's case 7 allows no exception.

### Also tried, with no fault

- 2,100 random nights as the page's JavaScript, some with twigs that were in line or almost on top of each other, and with a removal on about one night in ten. She laid her whole plan within her silk, and came back to the hub after mending. No removal changed another dawn or its memory, and each backup read back the same.
- Eight slips at each character of a save that has two removed nights. Only those in or just before `"tonight"` changed the count of nights (bug 3), and no other cost a second night.
- Removing last night while its insects were being sent again, and a double click on the yes.
- A backup that's in its file twice, one that's quoted inside other JSON, and four damaged saves in turn.
- The ticket's scar, in a screenshot of the viewer and the gallery.

A killed browser, and browsers other than Chromium, weren't tried.
