# Reviews

## 2027-01-07, of 7ff15aa
Three bugs, of which the last two are small. I found no wrong geometry, no panic and no lost score.

### Bugs, worst first
Each starts on a fresh server with the sample lesson loaded, at board 29. Tess is the tutor.

**1. Saving the drills before the learners join doesn't keep the answer from them.**

    Tess: MOVE a9 0 3      (board 30)
    Tess: SAVE press
    Ana:  JOIN Ana es      (her first connection)
    Tess: ASK press        (board 31)
    Ana:  EXPLAIN 30

- Right: a tutor who follows the advice gives nothing away. README.md says to "save the drills before the learners join, or they'll have seen each one's `FITS`, and can `EXPLAIN` its board during the question". NOTES.md says that doing so avoids rule 9's limit.
- Seen: on joining, Ana gets board 30, which is the drill's position, with `FITS ¡atrás! | ¡te llegan! | ¡a tu izquierda!`. During the question, `EXPLAIN 30` gives her `WHY` lines for `go back`, `man on` and `on your left`. Tess is sent nothing. Ana answers `SHOUT 31 man on`, and gets `SCORE Ana 1 1`.
- It's the same if the server is restarted between the saving and the lesson. A learner who joined after a `RESET` couldn't explain the drill's position.

**2. A right call is refused if its apostrophe is typed as `ʼ` (U+02BC).**
- Input: `DEFINE м'яч = open`, then `SHOUT 30 мʼяч`. That's Ukrainian for "ball", with one of that language's usual apostrophes.
- Right: `OK right`, as `м’яч` and `МЯЧ` get. NOTES.md says that a phrase matches whatever its punctuation. Unicode files this apostrophe under letters, but a learner can't see that.
- Seen: `ERR unknown_call`. `DEFINE мʼяч = no open` then adds a second call that looks the same, where it should replace the first. `keeperʼs` misses `keeper's` too, and Uzbek `toʻp` (U+02BB) misses `to‘p`.

**3. Some emoji are refused as labels, while a label that can't be seen is accepted.**
- Input: `LABEL es on your left = 👈`, or the same with `⏰` or `👍🏽`.
- Right: `OK`, as `⬅️` and `🏃‍♂️` get. NOTES.md only rules out emoji as a call, and src/request.stet says "An emoji may be a label".
- Seen: `ERR bad_arguments`. But a label of just U+200B gets `OK`, and the learner's `FITS` then has a blank for that call.

### For the owner to decide
I saw each of these. They follow the notes, or the notes leave them open, but they could hurt a user.
- **Asking a drill again gives it away, however early it was saved.** After `ASK press`, `REVEAL` and `ASK press mirrored`, `EXPLAIN` for the first question's board quietly lists the answers, but for left and right.
- **One learner can spoil a question for everyone.** A shout for an earlier board with the same position shows them all its verdict at once.
- **Anyone can use up another's answer.** A second `Ken` answered wrongly first. The real one got `already_answered`, and a score of 0 out of 1.
- **Anyone can lock new learners out of the scores,** by answering under 500 names. Ana got `too_many` for that question and the next. `CLEAR` has to wait for the reveal, and removes the real scores too.
- **`SAVE` keeps the latest position, and not the one on the tutor's screen.** A learner's drag just before it went into the drill.
- **A shared label can mislead.** With `time` and `alone` both labeled `¡solo!`, the board showed `¡solo!`, and `alone` was judged wrong.
- **Loose matching can pick another call.** `DEFINE sik` replaced `sık` with no warning. `DEFINE time?` replaced `time`, and kept its labels. `ハ゛ック` was judged as `ハック`, and was wrong where `バック` fit.
- **Some ordinary spellings get `unknown_call`.** Greek drops its accents in capitals, so `ΠΙΣΩ ΣΟΥ` misses `πίσω σου`. So do `еще` for `ещё`, `coeur` for `cœur`, `ţine` for `ține`, and Arabic that's stretched with `ـ`. Arabic with an invisible right-to-left mark gets `bad_arguments`.
- **Replacing the data folder while the server runs isn't noticed at once.** The next `DEFINE` got `OK`, and was missing after a restart on the replacement. One 3 s later got `not_saved`.

### What else I tried, on the built server
- The ticket's six cases. An independent exact model of 80 calls on 500 crowded positions and their mirror images, against `FITS`, `EXPLAIN` and 8,000 shouts for old boards.
- Each tutor's request from a stranger, odd numbers and text, lines at the limit, CRLF, the server's lines sent back to it, and half a line left for a minute.
- 40 kills and shutdowns during questions and reveals, a disk that refuses writes, two servers on one folder, and a folder behind a link. A journal that was cut short or removed after a shutdown stops the server from starting, and says so.
- 150,000 drags, the edge of the 10,000 boards, shouts during four floods of drags, and a reader who fell 8,000 verdicts behind.
- 200 calls with 100 labels each. Revealing 500 answers to 500 learners took 3 s with the sample lesson, and 34 s with those calls and tags of 18 parts, which no real learner has.

### What's called proved
In a scratch copy, I planted five slips at once, and all 128 claims were still proved. I didn't run the tests on them.
- `MOVE`, `MIRROR` and `RESET` reply `OK` without going to the store.
- Clients are brought up to date from an empty state, and not the saved one.
- `EXPLAIN` reads an empty state, so it never sees that a question is open.
- An offside player can be marked `open`.
- A lane is blocked from 15 m away.

## 2027-01-07, of 4ff4a80
A second review of the same code, which looked where the first didn't. It found two more bugs, both small, and no wrong `right` or `wrong`, no panic and no lost data. The three above are still open.

### Bugs, worst first
Each starts on a fresh server with the sample lesson loaded, at board 29.

**1. A wrong verdict can blame the wrong player, and for the wrong reason.**

    MOVE ball 0 30 h9 0 30 h10 -19 40 h11 -23 30
    SHOUT 30 on your left

The call is `open left within 20`. On the left, h10 is 21.5 m away and offside, and h11 is 23 m away and open. `MARKS` has `h10=offside h11=open`.
- Right: `BECAUSE` has `h11=distant`. Rule 5 promises the players that made the call wrong. README.md sends the reader to src/measure.stet for the roles, where `distant` is "the nearest player who could have counted, but he's too far away". An offside player couldn't have counted as open.
- Seen: `BECAUSE h9=carrier h10=distant`, which tells the learner that h10 only had to be nearer, and leaves out h11. After `MOVE h10 -10 40`, which brings him into range, the call is still wrong. With h10 where he was, `MOVE h11 -20 30` makes it right.
- src/model.tests also takes the nearest player, open or not, so the tests agree with the program.

**2. A long call of several words is refused when it's typed at full width.**

    DEFINE get it out of your feet and hit it long to the big man up top as soon as it is on = open

That phrase has 81 bytes, of the 120 allowed. Shout it for board 30 in full-width letters, with the full-width spaces (U+3000) that a Japanese keyboard puts between them.
- Right: `OK right`, by rule 8. NOTES.md says that a phrase that finds a call "is measured at its usual width, so the longest call is found at either".
- Seen: `ERR bad_arguments`, from `LABEL` and `DROP` too. The same letters with ordinary spaces get `OK right`. So does a call of 80 bytes with one word fewer, typed wholly at full width.

### For the owner to decide
I saw each of these. They follow the notes, or the notes leave them open, but they could hurt a user.
- **One player can be both `pressing` and `distant`.** After `MOVE a9 0 5`, he's 6 m from the carrier. `man on` is wrong because `a9=distant`, `time` is wrong because `a9=pressing`, and `MARKS` gives him no role. For `pressure within 8 and no pressure within 3`, one `WHY` line has `a9=pressing a9=distant`.
- **Names that look the same get separate answers and scores.** `José` with its accent as one character, as two, and with U+200B after it, answered one question three times and made three `SCORE` lines. So a learner who changes device could split his score. A name of just U+200B is accepted too.
- **Full width only works inside the phrase.** `SHOUT 29　ｔｉｍｅ`, with U+3000 after the number, gets `bad_arguments`, and so does `SHOUT ２９ time`.
- **Different languages can count as varieties of one.** A learner of `x-twi` was shown the `x-wolof` label, `sgn-us` got `sgn-gb`'s, and `zh-cmn` got `zh-yue`'s. That follows the rule on first parts, but rule 7 says "never another language's".
- **More spellings get `unknown_call`:** Arabic `يسار` with a Persian keyboard's `ی`, Vietnamese `hòa` for `hoà`, and `time ℹ️` or `time #️⃣`, though other emoji are ignored. `DEFINE #️⃣` is accepted, though NOTES.md says that a call can't be only emoji.
- **A call that can never fit is accepted with no warning.** `pressure across` is one, since it asks for an opponent within 5 m and at least 20 m sideways.
- **On a slow disk, dragging falls ever further behind.** With each sync delayed by 30 ms, one learner dragged for 10 s at 60 moves a second. His next shout waited 9 s for its reply.
- **One stranger can keep the tutor out.** He joined 704 times, which fills a server that may open 1,024 files, and stayed silent. One more client got in, and the rest got `BYE full`. Silent clients aren't dropped, so a tutor who's shut out can't reveal an open question.

### What else I tried, on the built server
- Two tutors and 12 learners at once, who shared names, reconnected and sent requests in batches: 820,000 requests and 4,000 questions. Their boards, `FITS`, verdicts, explanations and scores all agreed.
- Upgrades from the builds of 46f9076 and 65a5364, after a shutdown and after a kill, with calls whose keys change or collide. The cure for a collision in NOTES.md works. An old build refuses today's folder, and leaves it usable.
- A handover to a second process during a question, a disk that refuses an answer and then recovers, and 200 folders with one bit flipped. Each of those folders was either refused or gave the same data.
- Silence for 200 s, half a line while boards arrive, and readers who stall or trickle with full buffers.
- A lesson of 20,200 lines piped in with the sending side closed, which took 5 s. With it loaded, 20 clients flooding `EXPLAIN`, `CALLS`, shouts or blank lines delayed the tutor by under 0.1 s.
- A reveal of 500 answers to 2,008 connections, which took 3 s, odd values of TUTORS, and 3,000 wrong tokens.
