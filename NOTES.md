# Notes

## Rules that must always hold
1. A prerelease sorts before its final release, both as a version and as a stamp.
2. Build metadata never affects order, and never changes a stamp.
3. A value that's too large for its field is refused. It's never cut short or carried into the next.
4. A new stamp is approved only if it keeps its proper order against every release in the history. So
   once a release has shipped to a target, neither it nor a rebuild of it is approved there again.
5. An audit lists every collision and every reversed pair, however many, and none that isn't one.
   Repeating a line later in the history never changes its report.
6. Decoding a stamp gives back the version that today's template makes it from, and none with another
   stamp. With a history, it names every release that shipped with the stamp, and no other.
7. A bump always gives a later version. So `bump pre` refuses to add one to a joined number that's all
   nines, since `rc10` sorts before `rc9`. It never changes the major, minor or patch.
8. Order is always that of Semantic Versioning 2.0.0, whatever the ranks. So `dev=0 alpha=1` is
   allowed, but 1.0.0-alpha.1 and 1.0.0-dev.1 are then a reversed pair.
9. `prereleases=skip` never skips a final release or hides a recorded stamp. A prerelease that the
   target skips never shipped there, unless its line records a stamp.
10. A line with no known stamp blocks approval for that target, until it says which stamp its release
    had, or that it never shipped there. Each line counts by itself, so it still blocks approval, and
    `freeze` still refuses it, if another line records that release's stamp.
11. Nothing is approved against an empty history without `--first`, or against any other with it.
12. An audit never passes a target on which no later version fits, which means that none has a stamp.
    Nor does it pass a recorded stamp that's above the max, or one that blocks the next version, unless
    the template gives that stamp to its own release anyway. The next version is the first to have a
    stamp of the latest release's final release or next patch, its next minor and its next major.
13. `record` adds a line only if `approve` would pass against the file as it then stands, and prints
    only once it has saved. That line reads back as just the approved stamps, even once the file is
    converted to UTF-8.
14. With the same targets, freezing changes no answer, unless it's given `--unshipped`. It only adds to
    entries, and freezing again changes nothing.
15. Only `record` and `freeze` write a file, and they keep every byte that it had. A crash leaves the
    old history or the new. A refusal, bad input or a failure leaves the old one, unless the new one is
    already in place, which is never undone. If syncing the folder then fails, or `record` can't print,
    the command exits with 2, and its message says that the change was made.
16. Runs on one file take turns. None loses another's work, and of two that record the same release,
    just one succeeds.
17. Adding or retiring a target changes no answer given with `--only` for another, and loses no history.

## Other rules
### Bumps
- Bumping the major, minor or patch always raises that number, even from a prerelease. A bump drops
  build metadata, and starts a new stage at 1 unless it's joined.
- `bump pre` keeps the width of a joined number that it adds one to. That stage may be named by its
  letters or by the whole word. The stage of `rc3.1` is `rc3`, and not `rc`.
- From a joined prerelease, only `pre` keeps the style, and only for a new stage that's all letters. So
  from `beta07`, `--stage rc-x` gives `rc-x.1`.
- A joined `--stage` that isn't the current word is a new stage, whatever the size of its number. So
  `pre` goes from `rc3` to `rc5`, but not to `rc10`, which sorts earlier.

### Targets and stamps
- Stage names are case-sensitive. A stage that's named `final` or `max` can't be given a rank, but
  `prereleases=` with a number ranks a stage of that name.
- A target with `prereleases=skip` skips every prerelease, even one of an odd shape, one that's too
  large for its fields, or one that the history records a stamp for.
- A stamp's numbers are below 2^63. They're printed without leading zeros, and may be read with them.
- A recorded stamp needn't fit its template's fields.

### Files
- In both files, a line ends at LF, CR LF, CR, U+0085, U+2028 or U+2029, and so does its comment. Only
  a history's messages name the last three, since the targets have to be UTF-8 anyway.
- A history line that can't be read stops the command. So does one that names a target twice, even a
  retired one.
- A file with nothing but a byte-order mark has no unfinished line for `record` to end.

### Commands
- An option that's given twice stops the command.
- `explain` exits with 0 even if it shows that a target refuses the version.
- Conflicts among past releases don't block the approval of a stamp that's in order with them all.
  A refusal gives the first objection for each target.
- `freeze` reports an unreadable line ahead of any refusal. Its first refusal goes by the order of the
  lines, and then of the targets.
- An audit passes over a line that's marked `-` for the target, even when it picks a spelling.
- An audit can have more refused lines than releases, since each stamp above the max has its own.
