# Version Stamp Translator

A release such as 4.2.0-rc.3 often has to ship under another name. One installer wants four small
numbers, and a store wants a single integer that always grows. That name is the release's *stamp*, and
the installer or store is a *target*. If a stamp repeats or goes backward, users may miss the update.

`stamp` is a command that works out each target's stamp from a short template. It keeps a history of
what has shipped, and refuses any new stamp that would be out of order with it.

The rules for ordering, translating, approving and auditing are proved for every input. Reading the
files, surviving a crash and the text that's printed are only tested.
[The last section](#whats-proved-and-whats-only-tested) says just where that line falls.

## Getting started
You need Stet to build the program. Run these from the top of the checkout. They end in a new, empty
folder, so the rest of this example changes nothing of yours.

    $ stet release -o out/stamp
    $ export PATH="$PWD/out:$PATH"
    $ cd "$(mktemp -d)"

First describe a target. This one packs a whole version into one integer, with two digits each for the
minor and the patch. The next digit is 3 for a release candidate and 9 for a final release, and the
last two are the candidate's number.

    $ echo 'android {major:0..209}{minor:2d}{patch:2d}{stage:1d}{number:2d} rc=3 final=9' > targets.txt

Start a history by recording your first release with `--first`. Record each later release before you
ship it, and give your build the stamp that's printed.

    $ stamp record 4.1.0 releases.txt -t targets.txt --first
    android=40100900
    $ stamp record 4.2.0-rc.3 releases.txt -t targets.txt
    android=40200303
    $ cat releases.txt
    4.1.0 android=40100900
    4.2.0-rc.3 android=40200303

If a release can't ship, `record` says why, exits with 1 and leaves the history as it was.

    $ stamp record 4.2.0-rc.3 releases.txt -t targets.txt
    stamp: android: 4.2.0-rc.3 has already shipped, as 40200303

An audit checks the whole history. It counts *collisions*, which are two releases with one stamp, and
*reversed pairs*, in which the later release has the lower stamp. It also shows the room that each field
has left.

    $ stamp audit releases.txt -t targets.txt
    android: 2 releases, 0 collisions, 0 reversed pairs, 0 refused
      field   limit  highest     left  set by
      major     209        4      205  4.1.0
      minor      99        2       97  4.2.0-rc.3
      patch      99        0       99
      stage       9        9  8 ranks
      number     99        3       96  4.2.0-rc.3

Keep both files with your product's source. If it has had releases already,
[start the history from its tags](#start-it-from-tags) instead. The rest of this page is for reference.

## Commands
Run these examples from the top of the checkout. The history in examples/ has faults for an audit to find.

    $ cd examples
    $ stamp translate 4.2.0-rc.3 -t targets.txt
    windows=4.2.0.3003
    android=40200303
    $ stamp decode android 40200303 -t targets.txt
    4.2.0-rc.3
    $ stamp bump pre 4.2.0-beta.12 --stage rc
    4.2.0-rc.1
    $ stamp approve 4.2.0 history.txt -t targets.txt --only android
    40200900
    $ stamp audit history.txt -t targets.txt --only android
    android: 8 releases, 1 collision, 1 reversed pair, 0 refused
      collision: 4.1.0-rc and 4.1.0-rc.0 are both 40100300
      reversed: 4.1.0 is before 4.1.1, but 40101950 is above 40101900
      field   limit  highest     left  set by
      major     209        4      205  4.0.0
      minor      99        9       90  3.9.0
      patch      99        1       98  4.1.1
      stage       9        9  6 ranks
      number     99       12       87  4.2.0-beta.12

| Command | What it prints |
|-|-|
| `explain VERSION` | The version's parts, and with `-t`, how each target stamps it |
| `bump STEP VERSION` | The next `major`, `minor`, `patch`, `pre` or `final`. `--stage NAME` makes it a prerelease in that stage |
| `translate VERSION` | Each target's stamp |
| `decode TARGET STAMP` | Every version with that stamp, with `x` for a number that the template leaves out. With `--history FILE`, just the releases that shipped with it |
| `approve VERSION HISTORY` | Each target's stamp, if it's new and keeps its order against every release |
| `record VERSION HISTORY` | The same as `approve`, once it has added the stamps to the history |
| `freeze HISTORY` | Nothing. It adds today's stamps to the lines that lack them, or `NAME=-` with `--only NAME --unshipped`. With `-`, it prints the frozen history |
| `audit HISTORY` | Collisions, reversed pairs, refused releases, a blocked next version, and each field's room. The stage's room is the unused ranks below final |

`translate`, `approve` and `record` print no stamps if any target refuses. With `--only NAME` they
use one target, and print its bare stamp. The exit code is 0 for success, 1 for a refusal or an audit
that found a fault, and 2 for input that can't be used or output that can't be written or saved.

A version follows Semantic Versioning 2.0.0, and its numbers have to be below 2^63. It may start with a
`v`, which isn't printed.

## Targets
Each line of the `-t` file has a name, a template, and any ranks and settings, or else just a name and
the word `retired`. `#` starts a comment.

    windows  {major:16b}.{minor:16b}.{patch:16b}.{stage:1d}{number:3d}  beta=2 rc=3 final=9
    android  {major:0..209}{minor:2d}{patch:2d}{stage:1d}{number:2d}    rc=3 final=9 max=2100000000
    store    {major:8b}.{minor:8b}.{patch:16b}.0  prereleases=skip

- The fields are `major`, `minor`, `patch`, `stage` and `number`. For `rc.3`, the stage is rc's rank
  and the number is 3. For a bare `rc` or a final release, the number is 0. Other shapes of
  prerelease are refused.
- A width is in digits (`2d`), in bits (`16b`) or a range (`0..209`). Fields side by side are packed
  into one number, and dots separate numbers. Plain digits are a field whose value is fixed. They
  show in the stamp if the widths after them are in digits: for 4.0.0, `1{major:2d}` gives 104, but
  `1{major:8b}` gives 260, which is 256 + 4.
- `final` has to rank highest, and `stage` has to come before `number`. A target with no `stage`
  refuses prereleases. Any other field that's left out is dropped, which can put releases
  out of order.
- `max=` is the largest number that the platform accepts. A template that could pass it is refused.
- `prereleases=skip` is for a store that takes only finals, and needs a template with no `stage`. The
  target then raises no objection to a prerelease, and gives `NAME=-`. If every chosen target skips
  the version, it's refused. In a history, a prerelease counts as marked `-` for that target, unless
  its line records a stamp.

## Tags like rc3
A word is *joined* if it's ASCII letters followed by digits, like `rc3` or `beta12`. A prerelease is
joined if it's just one such word, so `rc3.1` and `rc-3` aren't. `bump pre` keeps that style, and any
bump that starts a new stage uses a joined `--stage` as it stands.

    $ stamp bump pre 4.2.0-rc3
    4.2.0-rc4
    $ stamp bump pre 4.2.0-rc09 --stage rc
    4.2.0-rc10
    $ stamp bump pre 4.2.0-beta12 --stage rc
    4.2.0-rc1
    $ stamp bump minor 4.1.0 --stage rc1
    4.2.0-rc1

Semantic Versioning sorts words by their spelling, so `rc10` comes before `rc9`. A bump never goes
back, so it refuses to add one to a joined number that's all nines. If you may need more than nine,
start with `--stage rc01`. From `rc9` you can still go to the final release, or to a word that sorts
later, as with `--stage rc90`.

**Padding isn't carried into a new stage.** From `beta07`, `bump pre --stage rc` gives `rc1`, which can
only be bumped as far as `rc9`. So if you pad your numbers, pass `--stage rc01` or the like at each new
stage.

To every other command, each joined word is a stage of its own. So rank each one in your targets:

    $ cat joined.txt
    android  {major:0..209}{minor:2d}{patch:2d}{stage:1d}{number:2d}  rc1=1 rc2=2 rc3=3 final=9
    $ stamp translate 4.2.0-rc3 -t joined.txt
    android=40200300
    $ stamp translate 4.2.0-rc4 -t joined.txt
    stamp: android: the stage rc4 has no rank

## History
Each line has one version, in any order. `-` in place of the file reads standard input, so you can
pipe in `git tag`. A release is taken to have the stamp that today's template gives it, unless its
line records another, as in `3.9.0 android=390`. `windows=-` says that it never shipped there.

**In a shallow clone, `git tag` may list only some releases.** `stamp` can't tell that any are missing,
so it can then approve a stamp that has been used. CI jobs often have such clones. Fetch every tag
first, or keep the history in a file.

A history with no entries is what a failed `git tag |` leaves, so a command that reads one exits
with 2. For a real first release, pass `--first` to `approve` or `record`. That exits with 2 on any
other history, so it can't be left in a script. A line such as `1.0.0 android=-` is an entry.

A history's comments are best saved as UTF-8, since one in another encoding can be split. U+0085,
U+2028 and U+2029 end a line, and their bytes can be plain text elsewhere, as `В…` is in Windows-1251.
The rest of the comment is then read as a line. If it can't be read, the message names the character.
If the file ends in one of them, `record` first adds an LF.

## Keeping a history
### Start it from tags
Do this in a clone that has every tag.

    $ git tag | stamp freeze - -t targets.txt > releases.txt
    $ cat releases.txt
    v4.0.0 windows=4.0.0.9000 android=40000900
    v4.1.0 windows=4.1.0.9000 android=40100900

Correct any line whose release shipped with another stamp, or with none (`NAME=-`), and run `audit`.
If a template refuses a tag, `freeze` names it, prints no history and exits with 1. Then save the tags
in a file, fill in that one's stamp by hand, and freeze the file. Collisions and reversed pairs don't
stop it. If you have no tags yet, `record --first` creates the file.

**`freeze FILE` rewrites the file and prints nothing,** so don't redirect it into a new history, which
would be empty. Only `freeze -` prints the history.

### Record a release
`record` approves a version, and adds a line with its stamps.

    $ stamp record v4.2.0-rc.3 releases.txt -t targets.txt
    windows=4.2.0.3003
    android=40200303
    $ stamp record 4.2.0 releases.txt -t targets.txt --only android
    40200900
    $ tail -n 2 releases.txt
    4.2.0-rc.3 windows=4.2.0.3003 android=40200303
    4.2.0 windows=- android=40200900

With `--only` the other targets in use are marked `-`, so each can be recorded later, on another line.
The history has to be a file, and not `-`.

### Change a template
Freeze first, so that every release keeps the stamp that the old template gave it. Then edit the
template, and audit to see whether the next version can still ship.

    $ stamp freeze releases.txt -t targets.txt
    $ $EDITOR targets.txt
    $ stamp audit releases.txt -t targets.txt

The target has to keep its name and its count of dotted numbers, or its recorded stamps can't be read.

### Add a target
A release is taken to have shipped to every target that its line doesn't mention, even one that was
added later. So right after you add a target, say that the old releases never shipped there. They
can then be recorded for it as new versions are.

    $ echo 'ios  {major:2d}.{minor:2d}.{patch:2d}  prereleases=skip' >> targets.txt
    $ stamp freeze releases.txt -t targets.txt --only ios --unshipped
    $ stamp record 4.2.0 releases.txt -t targets.txt --only ios
    4.2.0
    $ tail -n 2 releases.txt
    4.2.0 windows=- android=40200900 ios=-
    4.2.0 windows=- android=- ios=4.2.0

`--unshipped` needs `--only`. It adds `ios=-` to each entry that doesn't mention `ios`, even one that
the template would refuse. This is the only freeze that can change an answer, so don't use it on a
target that has had those releases.

### Retire a target
Don't delete its line, since a history that names an unknown target is refused. Freeze first, so that
its stamps outlast its template, and then put the word `retired` in place of all but its name.

    $ stamp freeze releases.txt -t targets.txt --only windows
    $ $EDITOR targets.txt
    $ grep windows targets.txt
    windows  retired
    $ stamp record 4.3.0 releases.txt -t targets.txt
    android=40300900
    ios=4.3.0

A history may give a retired target any value, which is kept and ignored. No command prints or writes
anything for it. Choosing it for `--only` or `decode` exits with 2, and so does a file that has only
retired targets, or has a name twice. To bring it back, restore its line and mark the releases that it
missed, as for a new target.

### Trace a stamp
Plain `decode` knows only today's template, so it can name the wrong version for a stamp that was made
by hand or by an older template. To trace a crash report, give it the history, or `-` to pipe one in.

    $ stamp decode android 390 -t targets.txt
    0.0.0-rc.90
    $ stamp decode android 390 -t targets.txt --history history.txt
    3.9.0

It prints the releases that shipped to the target with that stamp, whether it's recorded or comes from
today's template. Each comes once, in the order and spelling of its first such line, and rebuilds are
one release. If there's none, it exits with 1.

### If something goes wrong
`record` and `freeze` only add to a history, and keep every byte that it had. Runs on one file take
turns, so of two that record the same release, just one succeeds. An editor doesn't wait its turn.
They replace the whole file, so they need to write in its folder, and a crash leaves the old history
or the new. A symbolic link is followed, but another hard link keeps the old history.

A refusal, bad input or a failure to save leaves the file as it was, unless the disk fails at the
last step, once the new file is in place. In that case, or if `record` has saved but can't print, the
command exits with 2, and its message says that the change was made. It's never undone.

## Audits
Lines whose versions differ at most in build metadata are one release. For each target, those of its
lines that have the same stamp, or none, are reported once, under the first one's spelling. A
rebuild with a different stamp is no fault, and each of its stamps is checked against every other
release. The three counts of faults match the lines listed.

An audit lists a release as refused if it has no stamp, or if any number in its recorded stamp is
above `max=`. Those lines come in the history's order. A stamp above the max is still compared with
the others, by `audit` and by `approve`.

An audit fails with a `blocked:` line if a recorded stamp is in the way of the next version. That
version follows the latest release that isn't marked `-`: it's a prerelease's final release, or else
the next patch. If the patch can't grow, or the template refuses that version, it's the latest
release's next minor, or failing that its next major. Only the first that has a stamp counts. Its
stamp has to be above every recorded one, apart from those that the template gives their own release
anyway. The line names the highest, or on a tie the first.

If none of those versions has a stamp, the audit fails too, with a line such as `blocked: no version
after 2027.1.0 fits the template`. Neither line adds to a count. Room is measured from the versions
alone.

An audit lists every bad pair, so its report, time and memory grow with the pairs. At worst that's
the square of the history: 6,000 releases with one stamp make 18 million lines and take 280 MB of
memory, and ten times the releases would take a hundred times that.

## What's proved, and what's only tested
A proved rule holds for every input of the functions behind the commands. A tested one has been tried on
examples, or on generated inputs. The proofs have these limits:
- They start from targets and histories that have been read, and stop before a report is written.
- They take the history as true. They can't tell if it was cut short, or if a stamp that it doesn't
  record came from an older template.
- They cover the calls that return. Only translating is also proved never to crash or overflow.
- Semantic Versioning is as src/grammar.stet and src/precedence.stet state it. The tests try the
  standard's own examples of order.

### Versions and bumps
These are proved:
- A version is accepted exactly when it's in the grammar of Semantic Versioning 2.0.0, apart from a
  leading `v` and the limit of 2^63. It's read and printed as it was written, without the `v`.
- Versions sort as that standard says. So a prerelease sorts before its final release, and two
  versions tie only if nothing but their build metadata differs.
- A bump gives the next version for its step, which always sorts later. Stages sort by their
  spelling, and not by their ranks, so `rc2` is later than `rc10`, and `dev` is later than `alpha`.
- A bump is refused only for `pre` or `final` of a final release, `pre` to an earlier stage, `final`
  with a stage, a number that would be 2^63 or more, or adding one to a joined number that's all nines.
- `bump pre` never changes the major, minor or patch.

### Translating and decoding
These are proved:
- A version gets a stamp exactly when its values fit their fields, and it's final or is a ranked
  stage with at most one number. No value is cut short or carried into another.
- No number in a translated stamp is above the target's `max=`.
- If a prerelease gets a stamp, its final release gets a higher one. Build metadata never changes one.
- Decoding finds every version that the template gives the stamp, and no other, whatever number
  stands for an `x`.
- Decoding with a history finds every release that shipped with the stamp, each once, and no other. An
  empty history is never searched.

It's only tested that `translate` prints no stamps if a target refuses. The same goes for how stamps are
read and spelled, and for the spelling and order of decoded versions, including which rebuild stands for
its release.

### Approving and recording
These are proved:
- A stamp is approved exactly when every release that shipped to the target is an earlier version
  with a lower stamp, or a later one with a higher stamp. Each line counts by itself, so one with no
  known stamp blocks approval even if another line records that release's stamp.
- `approve` passes only if each chosen target skips the given version or approves it against the
  whole history, and not all of them skip it. Otherwise it prints no stamp.
- `prereleases=skip` never skips a final release or hides a recorded stamp.
- Nothing is approved against an empty history unless `--first` was given, or against any other if it was.
- `record` saves only if that same approval passes against all that the file then holds. What it saves
  starts with those bytes, and it prints stamps only after the save has succeeded.

It's only tested that the printed stamps are the approved ones, and that the line which `record` adds
reads back as just those. The same goes for how that line ends, and that it never joins a comment in
another encoding.

### Freezing
These are proved:
- Without `--unshipped`, the stamps and `-` marks that `freeze` picks for a line are those that it was
  taken to have. With the same targets, recording them changes neither what's approved nor whether an
  audit passes, and leaves none to add.
- With the marks that `--unshipped` picks, each line that didn't mention the target is taken never to
  have shipped there. They affect no recorded stamp, and no other target.

It's only tested that `freeze` writes what it picked in the right place, that this reads back, that every
other byte stays, and that an audit's whole report stays the same.

### Auditing
These are proved:
- An audit finds every pair of stamps that tie or are reversed against their releases' order, and no
  other pair.
- It refuses just the shipped releases that have no stamp, or one above the max, in the history's order.
- It finds each of those faults once, under the first line's spelling, however many lines a release has
  with that stamp, or with none.
- It never passes a target that has had a release unless some later version fits its template, and so
  has a stamp. If it says that no version after the latest release fits, then none does.
- It finds a recorded stamp in the next version's way exactly when one is, by the rule under Audits, and
  names the highest. `approve` would refuse that version.
- It passes exactly when it has none of these faults. `audit` passes only if each chosen target's audit
  of the whole history did, and an empty history is never audited.

`approve` may still refuse the next version after an audit has passed, as when the template leaves out
the patch.

The rest of a report is only tested. That includes telling collisions from reversed pairs, the reason
that's given for a refusal, counting releases and measuring room. It also includes which release a
`blocked:` line names on a tie, and that a repeated line leaves the whole report as it was.

### Files and the command line
It's proved that no command but `record` and `freeze` writes a file. These are only tested:
- The targets and the history are read correctly, including each width, rank and setting, and a sound
  template is accepted.
- The command line is read correctly, and its `-t` and `--only` choose the targets. `explain`, `bump`,
  `translate`, `decode` and `freeze` hand their input to the proved functions.
- Adding or retiring a target changes no answer for another, and nothing is printed or written for a
  retired one.
- Runs take turns, and a crash or a failing disk leaves the old history or the new. These are simulated
  at each file operation, and test/turns.sh races real processes.
- Each command prints the right text, and exits with the right code.

### Running the checks
`stet prove --thorough` checks the proofs, and `stet test --thorough --scripts` runs the tests. Those in
src/end_to_end/ run the commands. They also compare `translate`, `approve`, `record`, `freeze`, `audit`
and `decode --history` with a plain model, src/model.tests, on generated templates and histories.
test/large.sh and test/growth.sh run histories of up to a million lines.
