# Pitch Calls Practice Board

A TCP server that shares one soccer tactics board, for teaching the calls that teammates shout. A tutor defines calls such as *man on* in terms of pressure, open passing lanes and offside. Everyone drags the players and the ball, and sees which calls fit, labeled in their own language. A learner answers in the club's language, and everyone sees the verdict and the players who decided it. The tutor can also save positions as drills, ask them as questions with the answer hidden, and have the server keep score.

## Running it

    stet build
    export TOKEN=$(python3 -c 'import secrets; print(secrets.token_hex(16))')
    TUTORS=tess:$TOKEN tmp/main --listen 127.0.0.1:7400 &

TUTORS lists each tutor's `name:token`, with commas between them. The board, the calls, the drills, the scores and any open question are saved in ./data, or in the folder that DATA names. Anyone who can reach the port can join, and nothing is encrypted, so keep it on the club's own network.

Once it's listening, load the sample lesson, which teaches seven English calls to speakers of Spanish, Portuguese and French:

    (echo JOIN Tess en; echo TUTOR $TOKEN; cat lessons/english.txt; echo) | nc -N 127.0.0.1 7400

Then join with `nc 127.0.0.1 7400`. Here `>` marks what you type, and `…` shortens a line.

    > JOIN Ana es
    OK
    BOARD 29 ball=0,0 h1=0,-50 h2=24,-32 … a11=24,16
    MARKS h1=open h2=open … h9=carrier h10=open h11=open
    FITS ¡a tu izquierda! | ¡solo!
    > MOVE a9 0 3
    OK
    BOARD 30 ball=0,0 h1=0,-50 h2=24,-32 … a11=24,16
    MARKS h1=open h2=open … h9=carrier h10=open h11=open a9=pressing
    FITS ¡atrás! | ¡te llegan! | ¡a tu izquierda!
    > SHOUT 30 Man on!
    OK right
    VERDICT 30 Ana right man on | ¡te llegan!
    AT ball=0,0 h1=0,-50 h2=24,-32 … a11=24,16
    BECAUSE h9=carrier a9=pressing
    > EXPLAIN 29
    WHY on your left | ¡a tu izquierda! | h9=carrier h10=open
    WHY time | ¡solo! | h9=carrier a9=distant
    OK

`EXPLAIN` quietly tells you what you could have shouted for a board: the club's words, your label, and the players that `BECAUSE` would point out. It leaves out a call that's been dropped since that board, or whose conditions are newer.

## Asking a question
The tutor saves that position as a drill, and asks it. Ana and Ken each get one answer, and all that anyone sees of them before `REVEAL` is the count. This is the tutor's connection, after `JOIN` and `TUTOR`:

    > SAVE press
    OK
    > ASK press
    OK
    BOARD 31 ball=0,0 h1=0,-50 h2=24,-32 … a11=24,16
    QUESTION 31 0
    QUESTION 31 1
    QUESTION 31 2
    > REVEAL
    OK
    VERDICT 31 Ana right man on | man on
    AT ball=0,0 h1=0,-50 h2=24,-32 … a11=24,16
    BECAUSE h9=carrier a9=pressing
    VERDICT 31 Ken wrong time | time
    AT ball=0,0 h1=0,-50 h2=24,-32 … a11=24,16
    BECAUSE h9=carrier a9=pressing
    BOARD 32 ball=0,0 h1=0,-50 h2=24,-32 … a11=24,16
    MARKS h1=open h2=open … h9=carrier h10=open h11=open a9=pressing
    FITS go back | man on | on your left
    > SCORES
    SCORE Ana 1 1
    SCORE Ken 0 1
    OK

And this is Ana's, up to the reveal:

    BOARD 31 ball=0,0 h1=0,-50 h2=24,-32 … a11=24,16
    QUESTION 31 0
    > SHOUT 31 Man on!
    OK noted
    QUESTION 31 1
    > SHOUT 31 go back
    ERR already_answered
    QUESTION 31 2

Any call that fits is a right answer. Until the reveal, a request that would change the board, the calls, the drills or the scores gets `question_open`, and so does `EXPLAIN` for the question's board. An earlier board is still explained, and a shout for one is still judged at once, and isn't scored. So save the drills before the learners join, or they'll have seen each one's `FITS`, and can `EXPLAIN` its board during the question.

Names aren't checked, so **people with one name share an answer and a score.** Whoever answers first under it uses up the answer for them all. Up to 500 names can have a score or a waiting answer, and `CLEAR` makes room for more.

## The protocol
Both sides send lines of UTF-8. Each request gets one `OK` or `ERR reason`, in order. src/refusal.stet explains the reasons, apart from `not_saved` and `maybe_saved`, which mean that the disk failed. A refused request changes nothing.

| Request | What it does |
|-|-|
| `JOIN name language` | Has to come first. The language is a tag, such as `es` or `pt-br` |
| `MOVE piece x y …` | Moves one or more pieces at once: `ball`, `h1` to `h11`, or `a1` to `a11` |
| `MIRROR`, `RESET` | Flips the pitch left to right, or sets it up for kickoff |
| `SHOUT board phrase` | Answers for the board with that number, which is the one on your screen. The reply is `OK right` or `OK wrong`, or `OK noted` for an open question's board |
| `EXPLAIN board` | Sends `WHY phrase \| label \| roles` for each call that would be right if you shouted it for that board, in the order of `CALLS`, and then `OK`. Nobody else is sent anything. An open question's board gets `question_open` |
| `CALLS` | Sends `CALL phrase = conditions \| label` for each call, and then `OK` |
| `SCORES` | Sends `SCORE name right answered` for each name with a revealed answer, and then `OK` |
| `TUTOR token` | Allows the requests below |
| `DEFINE phrase = conditions` | Adds or replaces a call. The phrase is in the club's language |
| `LABEL language phrase = label` | Gives a call its label in a language. One for `pt` also serves `pt-br`, unless that has its own. One for `pt-br` serves `pt` and `pt-pt` if they have nothing closer |
| `DROP phrase` | Removes a call and its labels |
| `SAVE drill`, `FORGET drill` | Keeps the current position under a name, replacing any drill that had it, or removes one. Learners are never sent the name |
| `DRILLS` | Sends `DRILL name` for each, and then `OK` |
| `ASK drill`, `ASK drill mirrored` | Opens a question, on a new board with that position or its mirror image. Some call has to fit it |
| `REVEAL` | Closes the question, shows and scores its answers, and makes a new board with the same position |
| `CLEAR` | Removes all the scores |

Names of drills and learners match exactly, and are listed in byte order.

The server also sends these, between replies:

| Lines | When |
|-|-|
| `BOARD number positions`, `MARKS roles`, `FITS label \| …` | On joining, and with each new board |
| `BOARD number positions`, `QUESTION board count` | In place of those, while a question is open. `QUESTION` comes again by itself when the count of answers rises |
| `VERDICT board name right\|wrong phrase \| label`, `AT positions`, `BECAUSE roles` | After anyone's shout, and for each answer at the reveal |
| `MISSED count` | If you fell over 1,000 verdicts behind |
| `BYE reason` | Before it closes, for `full`, `line_too_long` or `shutting_down` |

Positions are in meters, to a tenth, from the center spot: x from -34 to 34, and y from -52.5 to 52.5. The home team (`h`) attacks toward +y, with +x on its right. src/measure.stet explains the roles.

## Defining a call
A call fits when someone has the ball and all of its conditions hold. They're joined by `and`, and each is `[no] MEASURE [DIRECTION] [within METERS]`.

- The **carrier** is the player nearest the ball, on either team, if he's within 2 m of it. After a tie, nobody has it.
- **`pressure`** asks for an opponent within 5 m of the carrier, unless `within` gives another range.
- **`open`** asks for an onside teammate, with no opponent within 1.5 m of the straight pass to him. An opponent who's level with the ball or behind it, along that pass, doesn't count.
- **`offside`** asks for a teammate who's past the halfway line, the ball and the second-last opponent. Level is onside.
- **`left`, `right`, `ahead` and `behind`** are quarter circles around the carrier, as he faces the goal that he's attacking. A diagonal belongs to both of its quarters. **`across`** is the other side of the pitch's long center line, and at least 20 m sideways.

Two calls may share a label, since one word may translate both. But **a shared label doesn't tell a learner which call fits.** Each is judged by its own conditions, so he can see the label in `FITS`, shout the other call, and be marked wrong.

## What's proved and what's tested
Proved, for every position and every saved state:
- **Mirroring** the pitch, and swapping `left` and `right` in a call, changes neither its verdict nor the players that the verdict points out. It doesn't change the board's marks either.
- **Every language gets the same positions.** `BOARD` spells out the saved board's number and all 23 pieces, and `AT` those of the board that was judged. `MARKS` and `BECAUSE` spell out the roles that were worked out. None of the four depends on the language.
- **A shout is judged against the board that it names,** from those recorded for its connection. A board is recorded exactly when its lines are made, and those are handed to the connection before another request is read.
- **Everyone's verdict is the shouter's.** Unless the shout answers a question, the outcome in the reply, its board and its players are saved together, and stay as they are until there are 1,000 newer verdicts. Each time that a client is brought up to date, it gets the lines of every saved verdict since the last time, in order, and a count of any that are gone. That it's brought up to date promptly, and that the lines arrive, is only tested.
- **`FITS` agrees with the verdicts.** It has the label of each call that fits, and of no other. A shout for that board is then right if its call was listed and wrong if it wasn't, whatever has been moved, defined or dropped since. Once its board has been found, the saved state refuses it just when the call doesn't exist, or its conditions are newer than the board. This is proved for one change, and to carry on from each to the next, starting from an empty data folder. Finding a call by its words is only tested.
- **`EXPLAIN` agrees with the verdicts.** It uses the board that it names, from those recorded for its connection. It lists a call just if a shout of it for that board would be right, and its `WHY` line spells out that call's phrase, the learner's label and that verdict's players. The saved state refuses it just for an open question's board. Handling it saves nothing. That it reads the latest saved calls, that they're in the order of `CALLS`, and that nobody else is sent anything are only tested.
- **A learner gets the label closest to his language,** and never another language's. It's his own tag's, or else its longest shortening's. Failing that, it's that of the tag that shares the most leading parts with his, and after a tie the first in ASCII order. He gets the club's words only if no label's tag has his first part. That's the label in `FITS`, `VERDICT` and `WHY`. That `CALLS` has it too is only tested.
- **Who has the ball, and who is offside,** are exactly as "Defining a call" says, for both teams. Whether a call fits, even one about offside, is only tested.
- **A verdict points out the carrier first, and neither it nor `MARKS` gives anyone a false role.** For example, a `covered` player is an onside teammate whose lane is blocked, and a `blocking` one can cut out a pass to an onside teammate. Of `pressing` it's only proved that he's an opponent, and of `distant` that he isn't the carrier. Measuring a lane, finding the offside line and choosing whom to point out are only tested.
- **A request changes just what it names.** `MOVE` puts each piece where its last move says and leaves the rest, `MIRROR` flips every piece, and `RESET` gives the kickoff. None of them touches the calls or the labels, and `SHOUT` touches neither those nor the board. `DEFINE`, `LABEL` and `DROP` move nobody and change only their own call or label, and a drop takes the call's labels with it. The saved state only refuses one of these for a call that doesn't exist, at the limits on calls and labels, or because a question is open. A request only counts as a success once the store has accepted its change.
- **A question's lines give nothing away.** They spell out its position, its number and the count of answers, and depend on nothing else. An answer's reply is `OK noted` whatever its verdict, and whether it's refused doesn't depend on any verdict. Until the reveal, no verdict for that board is saved for showing, and the board, the calls, the scores and the answers so far stay as they are. Those are also checked on every change. That no other line gives it away is only tested.
- **Each name gets one answer, with the verdict of an ordinary shout.** The saved state refuses it just for a shout's usual reasons, if that name has answered, or if it would be the 501st name. `REVEAL` turns each answer into a saved verdict under the question's board, in the order of answering, and makes the next board with the same position. That the 1,000 verdicts that are kept have room for them all is only tested.
- **A score is the total of the revealed answers.** A change that closes a question adds each waiting answer to its own name's score, once, and leaves none waiting. `CLEAR` removes every score, and no other request touches one. The `SCORE` lines spell out the saved scores.
- **`SAVE` and `FORGET` change only their own drill,** and `ASK` puts that drill or its mirror image on the next board, and leaves it as it was. The saved state refuses these just during a question, for a missing drill, for a 201st, or if no call fits. What `DRILLS` lists is only tested.
- **Only a tutor changes the calls or the drills, lists the drills, asks, reveals or clears.** That happens only after the library has accepted a token that was sent on the same connection. Handling `TUTOR` saves nothing, and doesn't keep the token or send it back.
- **A board's number is never used for another position,** or for other calls or labels. That's also checked on every change, as are the date of a call's conditions and that a saved verdict isn't altered.

For every request, these are only tested: reading it from its line, passing a valid one on to the saved state, turning a failure into `ERR`, and sending the reply. The proofs take the libraries' word for the store, the token check and the sockets.

The rest is only tested:
- Pressure, lanes, directions, `MARKS` and the players of right and wrong verdicts are compared with a plain model, src/model.tests, for both teams and for calls of several conditions.
- Generated lessons run on the whole server, and each line that two learners get is compared with a model, including an explanation and a shout of every call for every board.
- So do lessons with questions, through power failures, with the scores and an explanation compared after each step.
- Phrases match in any case, width, spacing and punctuation, in several alphabets, and differ if their letters do. A call of any size is found at either width, as is one under a key that an earlier build saved.
- A confirmed `DEFINE`, `LABEL` or `DROP` survives crashes, power failures and a failing disk, and a `MOVE` survives a power failure. A refused request changes nothing.
- An answer counts once and a reveal is all or nothing, through crashes, power failures and a failing disk, and when answers, moves and reveals race. Drills and cleared scores outlast a restart.
- An explanation is unchanged by a drag or a shout that races with it, and a question's board is refused until its reveal is on disk.
- In a sample question, what a learner is sent before the reveal is the same whatever fits, whatever was answered and whatever the drill is called.
- In a sample lesson, what a learner is sent is the same whatever the tutor's token is.
- test/run.py runs the built server with 200 calls, 200 drills, 500 answers and 100 learners at once, and on a data folder from before there were questions.
