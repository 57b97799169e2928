# Notes

## Open questions about the spec
None.

## What must always hold
1. My call is judged against the position that I had on screen, whatever has been dragged since. Unless it's refused, it's right if that board's `FITS` listed it, and wrong if it didn't. An explanation lists exactly the calls that would be right, with the same players. An answer to a question gets the verdict that the same shout would get with no question open.
2. Mirroring the pitch changes no verdict, except by swapping left and right.
3. I see exactly the same positions as everyone else, whatever my language.
4. Everyone sees each verdict, an answer's at the reveal, and the players that made the call right or wrong. A player is only called `distant` if the range is all that kept him from counting.
5. Only a tutor changes the calls, saves, forgets, lists or asks a drill, reveals the answers or clears the scores. I'm never sent a drill's name. Once confirmed, the calls, the drills, the scores, an open question and its answers are never lost, even in a crash.
6. If a call has a label in any variety of my language, I'm shown one, and never another language's. A label for my own tag, or a shortening of it, always comes first.
7. The width at which I type a call never changes its verdict, and nor does a direction mark or my choice of apostrophe, within the limits on size and on matching below.
8. While a question is open, no request gets me a verdict or an explanation, for any board. Until the reveal, nothing that I'm sent about the question's board tells me which calls fit, what anyone else answered, or whether I was right.
9. My name's first answer to a question counts exactly once, however I reconnect and whenever the server stops. Its score is just the total of its revealed answers since it was last cleared.
10. Asking for an explanation changes nothing, and nobody else is sent anything.

## Other rules that a user would notice

### Matching a phrase
- A phrase matches whatever its case, width, spacing, punctuation, symbols and invisible characters, so `DEFINE time?` replaces `Time!`. The apostrophes from U+02B9 to U+02BF, such as `ʼ`, count as punctuation.
- Accents count, but the dot of an i doesn't, since Turkish and English pair the capitals differently. Japanese voicing marks count too, hiragana differs from katakana, and `²` and `②` aren't `2`.
- A call needs words, so it can't be only emoji, apart from those that hold a letter, a digit or a keycap. In `SHOUT`, `LABEL` or `DROP`, a phrase with no words gets `bad_arguments`, unless it has an invisible character.
- Phrases and labels are shown just as the tutor typed them, except that a character that only sets the direction of text is dropped. A name with one is refused.
- There are these limits:
  - Only the phrase may be at another width, and not the command, the number or the space after them.
  - Matching can pick another call with no warning, as `sik` replaces `sık`.
  - Some ordinary spellings get `unknown_call`: Greek capitals without their accents, `е` for `ё`, `oe` for `œ`, `ţ` for `ț`, `hòa` for `hoà`, Arabic with `ـ` or a Persian `ی`, and a call followed by `ℹ️` or `#️⃣`.
  - The free-standing `゛` and `゜` are symbols, so they're ignored: `ハ゛ック` finds `ハック`, while `ﾊﾞｯｸ` finds `バック`.
  - After `İ`, or a Greek letter with an iota below it, `ﾞ` and its full-width form make different calls. If such a letter has a further accent, so can `'` and the apostrophes above. Otherwise a saved call might not be found.

### Calls and labels
- A call that can never fit, such as `pressure across`, is accepted with no warning.
- Defining the same conditions again doesn't make them newer than a board, unless the call was dropped or had others in between.
- A label needs one character that's neither a space nor invisible, so an emoji or `!!` will do. An empty Braille cell and a null notehead count as invisible.
- Labels outlast a new definition of their call. A verdict has the call's latest label, which may not be the one on its board.
- Tags with the same whole first part count as one language, even in another script. So `den` isn't a variety of `de`, but rule 6 can't tell `x-twi` from `x-wolof`, `sgn-us` from `sgn-gb`, or `zh-cmn` from `zh-yue`.

### The board and its verdicts
- If two people move the same piece, the later move wins. All 22 players are always on the pitch, and may share a spot.
- A right verdict points out the players behind all of its conditions, and a wrong one only those behind the conditions that failed. A condition with nobody in its direction points out nobody.
- After a tie for `distant`, all of the nearest get it. If nobody is in range and nobody further away would count, the verdict points out whoever it would with no limit on the range. That goes for `no` conditions and `WHY` too.
- Each condition gives roles by its own range. So one player can be `pressing` for one and `distant` for another, even on one line, and have no role in `MARKS`.
- Nobody else hears of a shout that's refused. A newcomer gets no earlier verdicts, so whoever is away at the reveal is scored, but never sent his.

### Drills and questions
- `SAVE` keeps the latest position, which a learner may have dragged since the one on the tutor's screen.
- A drill is only a position, so it's asked with the calls of the day. `mirrored` may be in any case, and is a drill's name if it comes first.
- A tutor's shout for the question's board is an answer like any other. A question stays open when its tutor leaves.
- While a question is open, only a malformed request, `tutor_only` and `unknown_board` come before `question_open`. An answer gets a shout's usual refusals first, then `already_answered`, then `too_many`.
- Anyone can keep new learners out of the scores by answering under 500 names, until a `CLEAR` removes the real scores too.
- Names that only look the same, as `José` does with its accent typed apart, have separate answers and scores. A name may be invisible.

### Connections and sizes
- After the first line, blank lines are ignored, and so is one byte order mark at the start of any line. A last line with no line ending isn't run, and gets no reply.
- A client has a minute to join, and a minute to finish a line that it has begun. Otherwise it may stay silent, so a stranger can fill the server and keep the tutor out, even during a question.
- A slow client skips to the latest board, and is disconnected if its buffers are full and it reads nothing for a minute.
- In bytes, a phrase or a label may have 120, a learner's or a drill's name 64, and a language 35. A name has no spaces, and no name or phrase has `|`, `=` or a control character.
- `DEFINE`'s phrase and a label are measured as typed. A phrase that finds a call is measured at its usual width, spaces included, so the longest call is found at either. Direction marks and a byte order mark only count toward the line's size.

### Saved data
- Each move waits for the disk, so on a slow one a dragger's requests fall ever further behind.
- Rule 5 has a limit: if the data folder is replaced while the server runs, a change in the next few seconds may be confirmed and lost.
- A blank label that an earlier build saved is kept, and so is a call with no words, such as `ʼ`. Until that call is dropped, any phrase with no words finds it.
- The server won't start on a data folder in which two calls match each other, as an early build's `İleri` and `ileri` may, or its `ｔｉｍｅ` and `time`, or its `mʼa` and `m'a`. It changes nothing, so `DROP` one with the build that saved them.
