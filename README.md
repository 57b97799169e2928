# Pitch Calls Practice Board

A TCP server that shares one soccer tactics board, for teaching the calls that teammates shout. A tutor defines calls such as *man on* in terms of pressure, open passing lanes and offside. Everyone drags the players and the ball, and sees which calls fit, labeled in their own language. A learner answers in the club's language, and everyone sees the verdict and the players who decided it. The tutor can also save positions as drills, ask them as questions with the answer hidden, and have the server keep score.

## Running it

    stet build
    export TOKEN=$(python3 -c 'import secrets; print(secrets.token_hex(16))')
    TUTORS=tess:$TOKEN tmp/main --listen 127.0.0.1:7400 &

TUTORS lists each tutor's `name:token`, with commas between them. The board, the calls, the drills, the scores and any open question are saved in ./data, or in the folder that DATA names. Anyone who can reach the port can join, and nothing is encrypted, so keep it on the club's own network.

Once it's listening, load the sample lesson, which teaches seven English calls to speakers of Spanish, Portuguese and French:

    (echo JOIN Tess en; echo TUTOR $TOKEN; cat lessons/english.txt; echo) | nc -N 127.0.0.1 7400

Then join with `nc 127.0.0.1 7400`. Here `>` marks what you type, and `…` shortens a line.

    > JOIN Ana es
    OK
    BOARD 29 ball=0,0 h1=0,-50 h2=24,-32 … a11=24,16
    MARKS h1=open h2=open … h9=carrier h10=open h11=open
    FITS ¡a tu izquierda! | ¡solo!
    > MOVE a9 0 3
    OK
    BOARD 30 ball=0,0 h1=0,-50 h2=24,-32 … a11=24,16
    MARKS h1=open h2=open … h9=carrier h10=open h11=open a9=pressing
    FITS ¡atrás! | ¡te llegan! | ¡a tu izquierda!
    > SHOUT 30 Man on!
    OK right
    VERDICT 30 Ana right man on | ¡te llegan!
    AT ball=0,0 h1=0,-50 h2=24,-32 … a11=24,16
    BECAUSE h9=carrier a9=pressing
    > EXPLAIN 29
    WHY on your left | ¡a tu izquierda! | h9=carrier h10=open
    WHY time | ¡solo! | h9=carrier a9=distant
    OK

`EXPLAIN` quietly tells you what you could have shouted for a board: the club's words, your label, and the players that `BECAUSE` would point out. It leaves out a call that's been dropped since that board, or whose conditions are newer.

## Asking a question
The tutor saves that position as a drill, and asks it. Ana and Ken each get one answer, and all that anyone sees of them before `REVEAL` is the count. This is the tutor's connection, after `JOIN` and `TUTOR`:

    > SAVE press
    OK
    > ASK press
    OK
    BOARD 31 ball=0,0 h1=0,-50 h2=24,-32 … a11=24,16
    QUESTION 31 0
    QUESTION 31 1
    QUESTION 31 2
    > REVEAL
    OK
    VERDICT 31 Ana right man on | man on
    AT ball=0,0 h1=0,-50 h2=24,-32 … a11=24,16
    BECAUSE h9=carrier a9=pressing
    VERDICT 31 Ken wrong time | time
    AT ball=0,0 h1=0,-50 h2=24,-32 … a11=24,16
    BECAUSE h9=carrier a9=pressing
    BOARD 32 ball=0,0 h1=0,-50 h2=24,-32 … a11=24,16
    MARKS h1=open h2=open … h9=carrier h10=open h11=open a9=pressing
    FITS go back | man on | on your left
    > SCORES
    SCORE Ana 1 1
    SCORE Ken 0 1
    OK

And this is Ana's, up to the reveal:

    BOARD 31 ball=0,0 h1=0,-50 h2=24,-32 … a11=24,16
    QUESTION 31 0
    > SHOUT 31 Man on!
    OK noted
    QUESTION 31 1
    > SHOUT 31 go back
    ERR already_answered
    QUESTION 31 2

Any call that fits is a right answer. Until the reveal, a request that would change the board, the calls, the drills or the scores gets `question_open`, and so does every `EXPLAIN`, and a shout for any other board, whoever sends it. That doesn't use up an answer.

But **a learner may remember a `FITS` that he saw.** Everyone who's connected sees a drill's `FITS` as it's set up, and a newcomer is sent the current board's, even after a restart. So save the drills while no learner is connected, and then leave the board on a position that you won't ask, before anyone joins. `RESET` does that, unless kickoff is a drill. A reveal shows the `FITS` too, so ask the same learners each drill only once, mirrored or not.

Names aren't checked, so **people with one name share an answer and a score.** Whoever answers first under it uses up the answer for them all. Up to 500 names can have a score or a waiting answer, and `CLEAR` makes room for more.

## The protocol
Both sides send lines of UTF-8. Each request gets one `OK` or `ERR reason`, in order. src/refusal.stet explains the reasons, apart from `not_saved` and `maybe_saved`, which mean that the disk failed. A refused request changes nothing.

| Request | What it does |
|-|-|
| `JOIN name language` | Has to come first. The language is a tag, such as `es` or `pt-br` |
| `MOVE piece x y …` | Moves one or more pieces at once: `ball`, `h1` to `h11`, or `a1` to `a11` |
| `MIRROR`, `RESET` | Flips the pitch left to right, or sets it up for kickoff |
| `SHOUT board phrase` | Answers for the board with that number, which is the one on your screen. The reply is `OK right` or `OK wrong`, or `OK noted` for an open question's board. During a question, any other board gets `question_open` |
| `EXPLAIN board` | Sends `WHY phrase \| label \| roles` for each call that would be right if you shouted it for that board, in the order of `CALLS`, and then `OK`. Nobody else is sent anything. During a question, every board gets `question_open` |
| `CALLS` | Sends `CALL phrase = conditions \| label` for each call, and then `OK` |
| `SCORES` | Sends `SCORE name right answered` for each name with a revealed answer, and then `OK` |
| `TUTOR token` | Allows the requests below |
| `DEFINE phrase = conditions` | Adds or replaces a call. The phrase is in the club's language |
| `LABEL language phrase = label` | Gives a call its label in a language. One for `pt` also serves `pt-br`, unless that has its own. One for `pt-br` serves `pt` and `pt-pt` if they have nothing closer |
| `DROP phrase` | Removes a call and its labels |
| `SAVE drill`, `FORGET drill` | Keeps the current position under a name, replacing any drill that had it, or removes one. Learners are never sent the name |
| `DRILLS` | Sends `DRILL name` for each, and then `OK` |
| `ASK drill`, `ASK drill mirrored` | Opens a question, on a new board with that position or its mirror image. Some call has to fit it |
| `REVEAL` | Closes the question, shows and scores its answers, and makes a new board with the same position |
| `CLEAR` | Removes all the scores |

Names of drills and learners match exactly, and are listed in byte order.

The server also sends these, between replies:

| Lines | When |
|-|-|
| `BOARD number positions`, `MARKS roles`, `FITS label \| …` | On joining, and with each new board |
| `BOARD number positions`, `QUESTION board count` | In place of those, while a question is open. `QUESTION` comes again by itself when the count of answers rises |
| `VERDICT board name right\|wrong phrase \| label`, `AT positions`, `BECAUSE roles` | After anyone's shout, and for each answer at the reveal |
| `MISSED count` | If you fell over 1,000 verdicts behind |
| `BYE reason` | Before it closes, for `full`, `line_too_long` or `shutting_down` |

Positions are in meters, to a tenth, from the center spot: x from -34 to 34, and y from -52.5 to 52.5. The home team (`h`) attacks toward +y, with +x on its right. src/measure.stet explains the roles.

## Defining a call
A call fits when someone has the ball and all of its conditions hold. They're joined by `and`, and each is `[no] MEASURE [DIRECTION] [within METERS]`.

- The **carrier** is the player nearest the ball, on either team, if he's within 2 m of it. After a tie, nobody has it.
- **`pressure`** asks for an opponent within 5 m of the carrier, unless `within` gives another range.
- **`open`** asks for an onside teammate, with no opponent within 1.5 m of the straight pass to him. An opponent who's level with the ball or behind it, along that pass, doesn't count.
- **`offside`** asks for a teammate who's past the halfway line, the ball and the second-last opponent. Level is onside.
- **`left`, `right`, `ahead` and `behind`** are quarter circles around the carrier, as he faces the goal that he's attacking. A diagonal belongs to both of its quarters. **`across`** is the other side of the pitch's long center line, and at least 20 m sideways.

Two calls may share a label, since one word may translate both. But **a shared label doesn't tell a learner which call fits.** Each is judged by its own conditions, so he can see the label in `FITS`, shout the other call, and be marked wrong.

## What's proved and what's tested
The proofs cover the rules, and the text of the lines that show them. The steps around them are only tested:
- **Handling a request:** reading its line, passing it to the store exactly once, replying `OK` only when it's saved and `ERR` when it isn't, and sending the reply.
- **Keeping clients up to date:** that their lines are made from the latest saved data, and arrive promptly.
- **Finding a call by its words.**
- **Deciding whether a call fits,** even one about offside. The proofs say that `FITS`, `EXPLAIN` and the verdicts agree, and not that they measure correctly.

The proofs also trust the libraries for the store, the token check and the sockets. With those limits, each rule below is proved, except where it says otherwise.

### The board
- **Mirroring** the pitch changes no verdict, once `left` and `right` are swapped in the call. The verdict and `MARKS` point out the same players as before.
- **Every language gets the same positions and roles,** in `BOARD`, `MARKS`, `AT` and `BECAUSE`. `BOARD` has all 23 pieces of the saved board, and `AT` those of the board that was judged.
- **Who has the ball, and who is offside,** are exactly as "Defining a call" says, for both teams.
- **Nobody is given a false role.** That's proved for `carrier`, `offside` and `onside`, and a verdict names the carrier first. It only calls a player `distant` if the range is all that kept him from meeting one of the call's conditions. Whether he'd meet it, and that he's the nearest such player, are only tested. So are the other roles, such as `open` and `pressing`, and who else is pointed out.
- **`MOVE`, `MIRROR` and `RESET` do just what they say,** and leave the calls alone. They're only refused during a question.
- **A board's number is never reused** for another position, or for other calls or labels.

### Calls and shouts
- **A shout is judged against the board that it names,** as your connection was sent it. It changes neither the board nor the calls.
- **`FITS` agrees with the verdicts.** A shout is right if its board's `FITS` listed that call, and wrong if it left it out, whatever has been moved since. Such a shout is only refused during a question, if the board isn't among the last 10,000 that you were sent, if the call doesn't exist, or if its conditions are newer than the board.
- **`EXPLAIN` agrees with the verdicts.** It lists exactly the calls that would be right if you shouted them for that board, with the same players, and it saves nothing. For your last 10,000 boards, it's only refused during a question. The order of its lines, and that nobody else is sent anything, are only tested.
- **Everyone gets the shouter's verdict,** with the same board and players. Verdicts come once each, in order, and the last 1,000 are kept unchanged. If you fall further behind, you're told how many you missed.
- **You get the label closest to your language,** and never one whose tag has another first part. Your own tag comes first, then its longest shortening, then the variety that shares the most leading parts, with ties in ASCII order. Only if there's none do you get the club's words. That's proved for `FITS`, `VERDICT` and `WHY`, and only tested for `CALLS`.
- **`DEFINE`, `LABEL` and `DROP` change only their own call or label,** and move nobody. A drop takes the call's labels with it. They're only refused during a question, for a missing call, or at the limits on calls and labels.

### Questions and scores
- **A question's own lines give nothing away.** They have only its position, its number and the count of answers. No verdict affects the reply to an answer. That other lines say nothing about that board is only tested.
- **During a question, no shout gets a verdict and no board is explained,** and no verdict is added to those that everyone is sent. Whether a call fits is only ever worked out for a shout, an explanation, a board's lines or a tutor's drills and questions.
- **A question stands still.** Until the reveal, the board, the calls, the scores and the answers so far don't change.
- **Each name gets one answer, with the verdict of an ordinary shout.** An answer is only refused for a shout's usual reasons, if that name has answered, or if it would be the 501st name.
- **`REVEAL` shows each answer's verdict,** in the order of answering, and makes a new board with the same position. That all 500 fit among the verdicts that are kept is only tested.
- **A score is the total of that name's revealed answers,** each counted once, and `SCORE` lines show those totals. `CLEAR` removes every score, and only it and `REVEAL` change one.
- **`SAVE` and `FORGET` change only their own drill.** `ASK` puts the drill or its mirror image on a new board, and leaves the drill as it was. They're only refused during a question, for a missing drill, for a 201st, or if no call fits the one that's asked. What `DRILLS` lists is only tested.

### Tutors
- **Only a tutor changes the calls or the drills, lists the drills, asks, reveals or clears.** Each needs a token that was accepted on the same connection. Anyone else is refused, whatever the rules above allow.
- **The token isn't saved or sent back** when `TUTOR` is handled.

### What the tests cover
- Pressure, lanes, directions, `MARKS` and the players of right and wrong verdicts are compared with a plain model, src/model.tests, for both teams and for calls of several conditions.
- Generated lessons run on the whole server, and each line that two learners get is compared with a model, including an explanation and a shout of every call for every board.
- So do lessons with questions, through power failures, with the scores and an explanation compared after each step, and an earlier board tried during each question.
- Phrases match in any case, width, spacing and punctuation, with any apostrophe, in several alphabets, and differ if their letters do. A call of any size is found at either width, as is one under a key that an earlier build saved.
- A request is read the same with direction marks in its phrase or label, or a byte order mark before it. Every assigned character is tried as a label.
- A confirmed `DEFINE`, `LABEL` or `DROP` survives crashes, power failures and a failing disk, and a `MOVE` survives a power failure. A refused request changes nothing.
- An answer counts once and a reveal is all or nothing, through crashes, power failures and a failing disk, and when answers, moves and reveals race. A shout that races with `ASK` is shown before the question, or refused. Drills and cleared scores outlast a restart.
- An explanation is unchanged by a drag or a shout that races with it, and a question's board is refused until its reveal is on disk.
- In a sample question, what a learner is sent before the reveal is the same whatever fits, whatever was answered and whatever the drill is called.
- In a sample lesson, what a learner is sent is the same whatever the tutor's token is.
- test/run.py runs the built server with 200 calls, 200 drills, 500 answers and 100 learners at once, and on data folders that earlier builds left.
