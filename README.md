# Version Stamp Translator

`stamp` translates semantic versions into the forms that installers and stores accept, and catches
any translation that would put releases out of order.

Build it with `stet release -o out/stamp`, and put out/ on your PATH.

    $ cd examples
    $ stamp translate 4.2.0-rc.3 -t targets.txt
    windows=4.2.0.3003
    android=40200303
    $ stamp decode android 40200303 -t targets.txt
    4.2.0-rc.3
    $ stamp bump pre 4.2.0-beta.12 --stage rc
    4.2.0-rc.1
    $ stamp approve 4.2.0 history.txt -t targets.txt --only android
    40200900
    $ stamp audit history.txt -t targets.txt --only android
    android: 8 releases, 1 collision, 1 reversed pair, 0 refused
      collision: 4.1.0-rc and 4.1.0-rc.0 are both 40100300
      reversed: 4.1.0 is before 4.1.1, but 40101950 is above 40101900
      field   limit  highest     left  set by
      major     209        4      205  4.0.0
      minor      99        9       90  3.9.0
      patch      99        1       98  4.1.1
      stage       9        9  6 ranks
      number     99       12       87  4.2.0-beta.12

| Command | What it prints |
|-|-|
| `explain VERSION` | The version's parts, and with `-t`, how each target stamps it |
| `bump STEP VERSION` | The next `major`, `minor`, `patch`, `pre` or `final`. `--stage NAME` makes it a prerelease in that stage |
| `translate VERSION` | Each target's stamp |
| `decode TARGET STAMP` | Every version with that stamp, with `x` for a number that the template leaves out |
| `approve VERSION HISTORY` | Each target's stamp, if it's new and keeps its order against every release |
| `audit HISTORY` | Collisions, reversed pairs, releases that have no stamp, and each field's room. The stage's room is the unused ranks below final |

`translate` and `approve` print no stamps if any target refuses. With `--only NAME` they use one
target, and print its bare stamp. The exit code is 0 for success, 1 for a refusal or an audit that
found a fault, and 2 for input that can't be used or output that can't be written.

## Targets
Each line of the `-t` file has a name, a template, and any ranks and maximum. `#` starts a comment.

    windows  {major:16b}.{minor:16b}.{patch:16b}.{stage:1d}{number:3d}  beta=2 rc=3 final=9
    android  {major:0..209}{minor:2d}{patch:2d}{stage:1d}{number:2d}    rc=3 final=9 max=2100000000
    store    {major:8b}.{minor:8b}.{patch:16b}.0

- The fields are `major`, `minor`, `patch`, `stage` and `number`. For `rc.3`, the stage is rc's rank
  and the number is 3. For a bare `rc` or a final release, the number is 0. Other shapes of
  prerelease are refused.
- A width is in digits (`2d`), in bits (`16b`) or a range (`0..209`). Fields side by side are packed
  into one number, dots separate numbers, and plain digits stand for themselves.
- `final` has to rank highest, and `stage` has to come before `number`. A target with no `stage`
  refuses prereleases. Any other field that's left out is dropped, which can cause collisions.
- `max=` is the largest number that the platform accepts. A template that could pass it is refused.

## History
Each line has one version, in any order. `-` in place of the file reads standard input, so you can
pipe in `git tag`. A release is taken to have the stamp that today's template gives it, unless its
line records another, as in `3.9.0 android=390`. `windows=-` says that it never shipped there.
Record the stamps that `approve` prints, and a later change of template is checked against them.

## What's proved, and what's tested
These are proved for every input, of the functions behind the commands:
- A prerelease sorts before its final release, and a template always gives it the lower stamp.
- Build metadata changes neither a version's order nor its stamp.
- A value that's too large for its field is refused, and values that fit can be unpacked unchanged.
- A stamp is approved exactly when every release that shipped to the target has a known, different
  stamp, on the same side of it as its version is.
- An audit finds every pair of known stamps that tie or are reversed against their versions' order,
  and no other pair.
- A bump that isn't refused gives a later version.

The rest is only tested: that the order of versions is the standard's, reading versions and files,
which prereleases a target accepts, `max=`, which version a bump gives, turning unpacked values into
versions, telling collisions from reversed pairs, measuring room, and all output and exit codes.
