# Pitch Calls Practice Board

This is a TCP server for teaching foreign players the calls that their teammates shout, such as *man on*. A tutor defines each call in terms of pressure, open passing lanes and offside. Everyone shares one soccer tactics board, drags the players and the ball around it, and sees which calls fit, labeled in their own language. A learner then shouts one in the club's language, and everyone sees the verdict and the players who decided it. The tutor can also save positions as drills, ask them as questions with the answer hidden, and have the server keep score.

## Running a lesson
Build the server, and start it with a token for the tutor:

    stet build
    export TOKEN=$(python3 -c 'import secrets; print(secrets.token_hex(16))')
    TUTORS=tess:$TOKEN tmp/main --listen 127.0.0.1:7400 &

TUTORS lists each tutor's `name:token`, with commas between them. The board, the calls, the drills, the scores and any open question are saved in ./data, or in the folder that DATA names. Anyone who can reach the port can join under any name, and nothing is encrypted, so keep it on the club's own network.

Once it's listening, load the sample lesson, which teaches seven English calls to speakers of Spanish, Portuguese and French:

    (echo JOIN Tess en; echo TUTOR $TOKEN; cat lessons/english.txt) | nc -N 127.0.0.1 7400

### Practicing
Ana, a learner, connects with `nc 127.0.0.1 7400`. Here `>` marks what she types, and `…` shortens a line. The boards have these numbers if the server started with no data.

    > JOIN Ana es
    OK
    BOARD 29 ball=0,0 h1=0,-50 h2=24,-32 … a11=24,16
    MARKS h1=open h2=open … h9=carrier h10=open h11=open
    FITS ¡a tu izquierda! | ¡solo!
    > MOVE a9 0 3
    OK
    BOARD 30 ball=0,0 h1=0,-50 h2=24,-32 … a11=24,16
    MARKS h1=open h2=open … h9=carrier h10=open h11=open a9=pressing
    FITS ¡atrás! | ¡te llegan! | ¡a tu izquierda!
    > SHOUT 30 Man on!
    OK right
    VERDICT 30 Ana right man on | ¡te llegan!
    AT ball=0,0 h1=0,-50 h2=24,-32 … a11=24,16
    BECAUSE h9=carrier a9=pressing
    > EXPLAIN 29
    WHY on your left | ¡a tu izquierda! | h9=carrier h10=open
    WHY time | ¡solo! | h9=carrier a9=distant
    OK

`FITS` shows her the calls that fit, in Spanish, and the exercise is to shout the club's words for one of them. `EXPLAIN` quietly tells her what she could have shouted for a board.

### Asking a question
In the first terminal, which has the token, the tutor signs in and stays connected:

    (echo JOIN Tess en; echo TUTOR $TOKEN; cat) | nc 127.0.0.1 7400

She's sent the board, and an `OK` for each of those lines. She then saves the position as a drill, and asks it:

    > SAVE press
    OK
    > ASK press
    OK
    BOARD 31 ball=0,0 h1=0,-50 h2=24,-32 … a11=24,16
    QUESTION 31 0

Ana is sent that board with no `MARKS` or `FITS`. She gets one answer, and any call that fits is right:

    BOARD 31 ball=0,0 h1=0,-50 h2=24,-32 … a11=24,16
    QUESTION 31 0
    > SHOUT 31 Man on!
    OK noted
    QUESTION 31 1
    > SHOUT 31 go back
    ERR already_answered

The tutor only sees the count of answers, until she reveals them to everyone:

    QUESTION 31 1
    > REVEAL
    OK
    VERDICT 31 Ana right man on | man on
    AT ball=0,0 h1=0,-50 h2=24,-32 … a11=24,16
    BECAUSE h9=carrier a9=pressing
    BOARD 32 ball=0,0 h1=0,-50 h2=24,-32 … a11=24,16
    MARKS h1=open h2=open … h9=carrier h10=open h11=open a9=pressing
    FITS go back | man on | on your left
    > SCORES
    SCORE Ana 1 1
    OK

**A learner may remember a `FITS` that he saw,** as Ana could here. Everyone who's connected sees a drill's `FITS` as it's set up, and a newcomer is sent the current board's, even after a restart. So save the drills while no learner is connected, and then leave the board on a position that you won't ask, before anyone joins. `RESET` does that, unless kickoff is a drill. A reveal shows the `FITS` too, so ask the same learners each drill only once, mirrored or not.

**People with one name share an answer and a score,** since names aren't checked. Whoever answers first under it uses up the answer for them all.

## Defining a call
A call fits when someone has the ball and all of its conditions hold. It has up to eight, joined by `and`, and each is `[no] MEASURE [DIRECTION] [within METERS]`. For example, the sample lesson has `DEFINE switch it = pressure within 8 and open across`.

- The **carrier** is the player nearest the ball, on either team, if he's within 2 m of it. After a tie, nobody has it.
- **`pressure`** asks for an opponent within 5 m of the carrier, unless `within` gives another range.
- **`open`** asks for an onside teammate, with no opponent within 1.5 m of the straight pass to him. An opponent who's level with the ball or behind it, along that pass, doesn't count.
- **`offside`** asks for a teammate who's past the halfway line, the ball and the second-last opponent. Level is onside.
- **`left`, `right`, `ahead` and `behind`** are quarter circles around the carrier, as he faces the goal that he's attacking. A diagonal belongs to both of its quarters. **`across`** is the other side of the pitch's long center line, and at least 20 m sideways.

`LABEL` gives a call its meaning in a language, and a learner is shown the label whose tag is closest to his. One who joins as `zh-hant-tw` gets the label for that tag, or else for `zh-hant`, or else for `zh`. If there's none, he gets that of the `zh` variety that shares the most leading parts with his, with ties in ASCII order. Failing that, he's shown the club's words.

Two calls may share a label, since one word may translate both. But **a shared label doesn't tell a learner which call fits.** Each is judged by its own conditions, so he can see the label in `FITS`, shout the other call, and be marked wrong.

## The protocol
Both sides send lines of UTF-8. Each request gets one `OK` or `ERR reason`, in order. NOTES.md has the finer rules, such as how loosely a phrase is matched.

| Request | What it does |
|-|-|
| `JOIN name language` | Has to come first. The language is a tag, such as `es` or `pt-br` |
| `MOVE piece x y …` | Moves one or more pieces at once: `ball`, `h1` to `h11`, or `a1` to `a11` |
| `MIRROR`, `RESET` | Flips the pitch left to right, or sets it up for kickoff |
| `SHOUT board phrase` | Answers for the board with that number, which is the one on your screen. The reply is `OK right` or `OK wrong`, or `OK noted` for an open question's board |
| `EXPLAIN board` | Sends `WHY phrase \| label \| roles` for each call that would be right if you shouted it for that board, in the order of `CALLS`, and then `OK`. Nobody else is sent anything |
| `CALLS` | Sends `CALL phrase = conditions \| label` for each call, and then `OK` |
| `SCORES` | Sends `SCORE name right answered` for each name with a revealed answer, and then `OK` |
| `TUTOR token` | Allows the requests below, on this connection |
| `DEFINE phrase = conditions` | Adds or replaces a call. The phrase is in the club's language |
| `LABEL language phrase = label` | Gives a call its label in a language |
| `DROP phrase` | Removes a call and its labels |
| `SAVE drill`, `FORGET drill` | Keeps the current position under a name, replacing any drill that had it, or removes one. Learners are never sent the name |
| `DRILLS` | Sends `DRILL name` for each, and then `OK` |
| `ASK drill`, `ASK drill mirrored` | Opens a question, on a new board with that position or its mirror image |
| `REVEAL` | Closes the question, shows and scores its answers, and makes a new board with the same position |
| `CLEAR` | Removes all the scores |

Positions are in meters, to a tenth, from the center spot: x runs from -34 to 34, and y from -52.5 to 52.5. The home team (`h`) attacks toward +y, with +x on its right. Names of drills and learners match exactly, and are listed in byte order.

The server also sends these, between replies:

| Lines | When |
|-|-|
| `BOARD number positions`, `MARKS roles`, `FITS label \| …` | On joining, and with each new board |
| `BOARD number positions`, `QUESTION board count` | In place of those, while a question is open. `QUESTION` comes again by itself when the count of answers rises |
| `VERDICT board name right\|wrong phrase \| label`, `AT positions`, `BECAUSE roles` | After anyone's shout, and for each answer at the reveal |
| `MISSED count` | If you fell over 1,000 verdicts behind |
| `BYE reason` | Before it closes the connection, because the server is `full` or `shutting_down`, or with `line_too_long` for a line of over 1,024 bytes |

### Roles
`MARKS` gives the first four of these roles to everyone who has one. `BECAUSE` and `WHY` point out the carrier, and then the players who decided the call. While the ball is loose, every call is wrong and nobody is pointed out.

| Role | What it means |
|-|-|
| `carrier` | He has the ball. |
| `pressing` | He's an opponent within the condition's range of the carrier. In `MARKS`, that's 5 m. |
| `open` | He's an onside teammate, and no opponent can cut out a pass to him. |
| `offside` | He's a teammate in an offside position. |
| `onside` | He's a teammate who isn't. |
| `covered` | He's an onside teammate, but a pass to him can be cut out. |
| `blocking` | He's an opponent who can cut out such a pass. |
| `offside_line` | He's the second-last opponent, or level with him. |
| `distant` | Nobody is in the condition's range, and he's the nearest player who would have counted without it. |

### Refusals
A refused request changes nothing, and doesn't use up an answer. The connection stays open, unless that was its first line, or the reason is `bad_token`.

| Reason | What it means |
|-|-|
| `unknown_command` | There's no such command. |
| `bad_arguments` | An argument is missing, malformed or out of range. |
| `join_first`, `already_joined` | The first line has to be `JOIN`, and no other can be. |
| `bad_token` | That isn't a tutor's token. |
| `try_later` | Your address has tried too many wrong tokens. |
| `tutor_only` | Only a tutor can ask for that. |
| `unknown_call` | No call has those words in the club's language, or it has been dropped. |
| `unknown_board` | That board isn't among the last 10,000 that this connection was sent. So after reconnecting, use the new board. |
| `call_changed` | The call's conditions are newer than that board. |
| `unknown_drill` | No drill has exactly that name. |
| `nothing_fits` | No call fits that drill, so it has no right answer. |
| `question_open` | Until the reveal, nobody can change the board, the calls, the drills or the scores, use `EXPLAIN`, or shout for another board. |
| `no_question` | There's nothing to reveal. |
| `already_answered` | Your name has answered this question, on this connection or another. |
| `too_many` | There's only room for 200 calls, 100 labels for each, 200 drills, and 500 names with a score or a waiting answer. `CLEAR` makes room for more names. |
| `not_saved` | The disk failed, and the change wasn't made. |
| `maybe_saved` | The disk failed, and the change may have been made after all. This is the one `ERR` that isn't a refusal. |

## What's proved and what's only tested
`stet prove` checks the proofs, and `stet test --scripts` runs the tests.

### Proved
These are proved of the rules, and of the text of the lines that show them. They rely on the steps in the next list, and on the libraries for the store, the token check and the sockets.
- A shout is judged against the board that it names, as you were sent it, and a board's number is never reused.
- A shout that's judged is right if its board's `FITS` listed the call, and wrong if it didn't. `EXPLAIN` lists exactly the calls that would be right, with the same players, and saves nothing.
- Everyone gets the shouter's verdict, once and in order, or is told how many he missed.
- Mirroring the pitch changes no verdict and nobody's role, once `left` and `right` are swapped in the call.
- Every language gets the same positions and roles. `FITS`, `VERDICT` and `WHY` have the label that's closest to yours.
- Who has the ball and who is offside are just as "Defining a call" says, and nobody is falsely marked `carrier`, `offside` or `onside`.
- A player is only `distant` if the range is all that kept him from counting.
- A request that changes the board, the calls, the drills or the scores changes only what "The protocol" says. The rules refuse it, or a shout, only in the cases under "Refusals".
- During a question, no shout gets a verdict and no board is explained, and the board, the calls, the scores and the answers so far stand still. The question's own lines give nothing away.
- Each name gets one answer, with the verdict of an ordinary shout. A score is the total of that name's revealed answers, each counted once.
- A tutor's requests need a token that was accepted on the same connection, and `TUTOR` neither saves the token nor sends it back.

### Only tested
- **Whether a call fits** is compared with a plain model, src/model.tests, even for a call about offside. So are who would count for `distant`, the other roles, and the choice of players to point out.
- **Finding a call by its words** is tried in any case, width, spacing and punctuation, in several alphabets.
- **Handling a request and keeping clients up to date** means reading the line, saving the change once before `OK`, and sending everyone the latest lines. Generated lessons compare each line that two learners get with a model. Other tests add races, crashes, power failures and a failing disk.
- **That nothing else gives away a question or the token** is tried in sample lessons.
- **A few smaller things** have no proof either: the lines of `CALLS` and `DRILLS`, the order of `WHY` lines and that nobody else is sent them, and that a reveal shows all of 500 answers.
- **The largest sizes, and the data folders of earlier builds,** are run on the built server by test/run.py.
