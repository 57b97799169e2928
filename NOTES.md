# Notes

## Open questions about the spec
None.

## What must always hold
1. My call is judged against the position that I had on screen, whatever has been dragged since. Rule 9 is the exception.
2. Mirroring the pitch changes no verdict, except by swapping left and right.
3. I see exactly the same positions as everyone else, whatever my language.
4. A call that my board's `FITS` lists is judged right, and any that it leaves out is judged wrong, unless a question is open.
5. Everyone sees each verdict, and the players that made the call right or wrong. A player is only called `distant` if the range is all that kept him from counting.
6. Only the tutor can change the calls, and a change that was confirmed is never lost.
7. If a call has a label in any variety of my language, I'm shown one, and never another language's. A label for my own tag, or a shortening of it, always comes first.
8. The width at which I type a call never changes its verdict, within the limits on voicing marks below. Within the limits on size, nor does a direction mark, or my choice of apostrophe, apart from the limit on apostrophes below.
9. While a question is open, no request gets me a verdict or an explanation, for any board. Until the reveal, nothing that I'm sent about the question's board tells me which calls fit, what anyone else answered, or whether I was right.
10. My first answer to a question counts exactly once, however I reconnect and whenever the server stops. My score is just the total of my revealed answers since it was last cleared.
11. My answer gets the verdict that the same shout would get on that position with no question open, and at the reveal everyone sees it.
12. Only a tutor saves, forgets, lists or asks a drill, reveals the answers or clears the scores. I'm never sent a drill's name. Once confirmed, drills, scores, an open question and its answers outlast a crash.
13. An explanation lists exactly the calls that would be judged right if I shouted them for that board, with the same players, whatever has been dragged since. Rule 9 is the exception.
14. Asking for an explanation changes nothing, and nobody else is sent anything.

## Other rules that a user would notice
- With no question open, the board shows the meanings that fit before a learner answers. The exercise is to shout the club's words for one.
- A phrase matches whatever its case, width, spacing, punctuation, symbols and invisible characters. The apostrophes from U+02B9 to U+02BF, such as `ʼ`, count as punctuation. So `DEFINE time?` replaces `Time!`, and a call can't be only emoji, apart from those that hold a letter, a digit or a keycap. Accents count, but the dot of an i doesn't, since Turkish and English pair the capitals differently. Japanese voicing marks count too, hiragana differs from katakana, and `²` and `②` aren't `2`. Phrases and labels are shown just as the tutor typed them, but for direction marks.
- A character that only sets the direction of text is dropped from a phrase or a label, before that's measured. A name with one is refused. One byte order mark at the start of a line is ignored. Both count toward the line's size.
- Matching has limits. It can pick another call with no warning, as `sik` replaces `sık`. And some ordinary spellings get `unknown_call`: Greek capitals without their accents, `е` for `ё`, `oe` for `œ`, `ţ` for `ț`, `hòa` for `hoà`, Arabic with `ـ` or a Persian `ی`, and a call followed by `ℹ️` or `#️⃣`.
- Rule 8 only covers the phrase. A command, a number and the space after them have to be at their usual width.
- Voicing marks have two limits. The free-standing `゛` and `゜` are symbols, so they're ignored: `ハ゛ック` finds `ハック`, while `ﾊﾞｯｸ` finds `バック`. And straight after `İ`, or a Greek letter with an iota below it, `ﾞ` and its full-width form make different calls.
- Apostrophes have one limit. Those from U+02B9 to U+02BF can make a different call than `'` does, if `İ` or a Greek letter with an iota below it is given a further accent. Otherwise a saved call might not be found.
- A call that an earlier build saved as only such an apostrophe is kept. Until it's dropped, any phrase with no words finds it.
- The server won't start on a data folder in which two calls match each other, as an early build's `İleri` and `ileri` may, or its `ｔｉｍｅ` and `time`, or its `mʼa` and `m'a`. It changes nothing, so `DROP` one with the build that saved them.
- A shout that isn't one of the club's phrases gets `unknown_call`, even if its board listed a call that's since been dropped, and nobody else hears of it.
- You get the label whose tag is closest to yours: `zh-hant-tw` tries that, then `zh-hant`, then `zh`. If there's none, you get another variety's, even in another script: of the tags with the same first part as yours, the one that shares the most leading parts, and after a tie the first in ASCII order. Parts only match whole, so `den` isn't a variety of `de`. Failing that, the call is shown in the club's words.
- Rule 7 has a limit: tags with the same first part count as one language, even `x-twi` and `x-wolof`, `sgn-us` and `sgn-gb`, or `zh-cmn` and `zh-yue`.
- You can shout for, or `EXPLAIN`, any of the last 10,000 boards that your connection was sent, and for no other. So after reconnecting, use the new board.
- A shout gets `call_changed` if the call's conditions are newer than its board. Defining the same conditions again doesn't make them new, unless the call was dropped or had others in between.
- The distances are 2 m for having the ball, 5 m for pressure unless the call gives a range, and 1.5 m for blocking a lane.
- A call that can never fit, such as `pressure across`, is accepted with no warning.
- While the ball is loose, every call is wrong and no player is pointed out.
- A right verdict points out the players behind all of its conditions, and a wrong one only those behind the conditions that failed. If nobody is in a condition's direction at all, it points out nobody but the carrier.
- If someone is in a condition's direction but nobody is in its range, `distant` goes to the nearest who would count but for the range, and to all of them after a tie. If there's none, it points out whoever it would with no `within`. That goes for `no` conditions and `WHY` too.
- Each condition gives roles by its own range. So one player can be `pressing` for one and `distant` for another, even on one line, and have no role in `MARKS`.
- A slow client skips to the latest board, and is disconnected if its buffers are full and it reads nothing for a minute. A newcomer gets no earlier verdicts.
- Rule 9 has a limit: a learner may remember a `FITS` that he saw. README.md says how to avoid that.
- While a question is open, only a malformed request, `tutor_only` and `unknown_board` come before `question_open`. An answer gets a shout's usual refusals first, then `already_answered`, then `too_many`, and no refusal uses it up.
- A tutor's shout for the question's board is an answer like any other. A question stays open when its tutor leaves.
- Whoever isn't connected at the reveal is still scored, but isn't sent the verdicts later.
- `SAVE` keeps the latest position, which a learner may have dragged since the one on the tutor's screen.
- A drill is only a position, so it's asked with the calls of the day. `mirrored` may be in any case, and is a drill's name if it comes first.
- If two people move the same piece, the later move wins. All 22 players are always on the pitch, and may share a spot.
- Anyone who can reach the port may join, under any name. Names aren't unique or checked, so two learners can have the same one.
- So rule 10 is about names, and not people. Anyone can use up another's answer, or keep new learners out of the scores by answering under 500 names, until a `CLEAR` removes the real scores too. Names that only look the same, as `José` does with its accent typed apart, have separate answers and scores, and a name may be invisible.
- Silent connections are never dropped once they've joined, so a stranger can fill the server and keep the tutor out, even during a question.
- Each move waits for the disk, so on a slow one a dragger's requests fall ever further behind.
- Rules 6 and 12 have a limit: if the data folder is replaced while the server runs, a change in the next few seconds may be confirmed and lost.
- Two calls may share a label, since one word may translate both. Each is judged by its own conditions.
- A label needs one character that's neither a space nor invisible, so an emoji or `!!` will do. An empty Braille cell and a null notehead count as invisible. A blank label that an earlier build saved is kept.
- Labels outlast a new definition of their call. A verdict has the call's latest label, which may not be the one on its board.
- A bad first line or a wrong token closes the connection. After the first line, blank lines are ignored.
- A client has a minute to join, and a minute to finish a line that it has begun. Otherwise it may stay silent. A last line with no line ending isn't run, and gets no reply.
- The limits are 200 drills, 500 names with a score or a waiting answer, 200 calls, 8 conditions and 100 labels for each, and in bytes, 1,024 for a line, 120 for a phrase, 64 for a learner's or a drill's name and 35 for a language. `DEFINE`'s phrase and a label are measured as typed. A phrase that finds a call, in `SHOUT`, `LABEL` or `DROP`, is measured at its usual width, spaces included, so the longest call is found at either. A name has no spaces, and no name or phrase has `|`, `=` or a control character.
