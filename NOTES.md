# Notes

## Open questions
- **Should an audit fail if later versions fit, but none could be approved?** With the template
  `{major:2d}{minor:2d}` and the release 99.99.0, only later patches fit, and each would repeat 9999.
  The audit passes, since rule 12 takes a version to fit if it has a stamp.

## Rules that must always hold
1. A prerelease sorts before its final release, both as a version and as a stamp.
2. Build metadata never affects order, and never changes a stamp.
3. A value that's too large for its field is refused. It's never cut short or carried into the next.
4. A new stamp is approved only if it keeps its proper order against every release in the history.
5. An audit lists every collision and every reversed pair, however many, and none that isn't one.
6. Decoding a stamp gives back the version that today's template makes it from, and none with another
   stamp. With a history, it names every release that shipped with the stamp, and no other.
7. A bump always gives a later version. So `bump pre` refuses to add one to a joined number that's all
   nines, since `rc10` sorts before `rc9`.
8. Order is always that of Semantic Versioning 2.0.0, whatever the ranks. So `dev=0 alpha=1` is
   allowed, but 1.0.0-alpha.1 and 1.0.0-dev.1 are then a reversed pair.
9. Once a release has shipped to a target, neither it nor a rebuild of it is approved there again.
10. An old release with no known stamp blocks approval for that target, until the history says which
    stamp it had, or that it never shipped there. A prerelease that the target skips never shipped
    there, unless its line records a stamp.
11. Nothing is approved against an empty history without `--first`, or against any other with it.
12. An audit never passes a target on which no later version fits, or with a recorded stamp that's
    above its max, or that blocks its next version. That's the first to have a stamp of the latest
    release's final release or next patch, its next minor and its next major.
13. Repeating a line later in a history never changes an audit's report.
14. `record` adds a line only if `approve` would pass against the file as it then stands. That line
    reads back as just the approved stamps, even once the file is converted to UTF-8, and nothing that
    was there changes.
15. With the same targets, freezing changes no answer, unless it's given `--unshipped`. Freezing again
    changes nothing. It only adds to entries, and every other byte stays.
16. `prereleases=skip` never skips a final release or hides a recorded stamp.
17. Only `record` and `freeze` write a file. A refusal, bad input or a failure to save leaves it as it
    was, apart from rule 19's case. A crash leaves the old history or the new. `record` prints only
    once it has saved.
18. Runs on one file take turns. None loses another's work, and of two that record the same release,
    just one succeeds.
19. Once the new history is in place, the change is never undone. If syncing the folder then fails, or
    `record` can't print, the command exits with 2, and its message says that the change was made.
20. `bump pre` never changes the major, minor or patch.
21. The rules for joined words, such as `rc3`, affect no bump that has neither a joined prerelease nor
    a joined stage.
22. Adding or retiring a target changes no answer given with `--only` for another, and loses no history.

## Other rules
- A version may start with a `v`, which isn't printed. Its numbers, and a stamp's, are below 2^63.
- Stage names are case-sensitive. To a target, `rc3` is a stage of its own, and not `rc.3`. A stage
  that's named `final` or `max` can't be given a rank.
- Bumping the major, minor or patch always raises that number, even from a prerelease. A bump drops
  build metadata, starts a new stage at 1 unless it's joined, and refuses to go back to an earlier stage.
- `bump pre` adds one to a joined prerelease's number, and keeps its width. Its stage may be named by
  its letters or by the whole word. `rc3.1` isn't joined, so its stage is `rc3`, and not `rc`.
- From a joined prerelease, only `pre` keeps the style, and only for a new stage that's all letters.
  It doesn't keep the width: from `beta07`, `--stage rc` gives `rc1`, and `--stage rc-x` gives `rc-x.1`.
- A joined `--stage` that isn't the current word is a new stage, and is used as it stands, whatever the
  size of its number. It's ordered by its spelling, so `pre` goes from `rc3` to `rc5`, but not to `rc10`.
- A stamp is printed without leading zeros, and may be read with them.
- A recorded stamp needs as many dotted numbers as its target's template, but needn't fit its fields.
- An option that's given twice stops the command.
- In both files, a line ends at LF, CR LF, CR, U+0085, U+2028 or U+2029, and so does its comment. Only
  a history's messages name the last three, since the targets have to be UTF-8 anyway.
- A history line that can't be read, or that names an unknown target, stops the command. So does one
  that names a target twice, even a retired one.
- An audit passes over a line that's marked `-` for the target, even when it picks a spelling.
- A release is refused once for having no stamp, and once for each different stamp above the max. So
  there can be more refused lines than releases.
- `explain` exits with 0 even if it shows that a target refuses the version.
- Conflicts among past releases don't block the approval of a stamp that's in order with them all.
  A refusal gives the first objection for each target.
- `prereleases=` with a number still ranks a stage of that name.
- A target with `prereleases=skip` skips every prerelease, even one of an odd shape, one that's too
  large for its fields, or one that the history records a stamp for.
- A file with nothing but a byte-order mark has no unfinished line for `record` to end.
- `freeze` reports an unreadable line ahead of any refusal. Its first refusal goes by the order of the
  lines, and then of the targets. A line needs its own stamp even if a repeat of it records one.
