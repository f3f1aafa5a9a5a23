# Reviews

## 2027-01-07, at 791991c
No bug was found.

### What was tried, on the built program
- 4,000 random sets of targets and histories against a separate model, through `audit`, `approve`,
  `record`, `freeze` and `decode`. They had rebuilds, repeats, hand-made stamps, skipped prereleases,
  every kind of line end, byte-order marks, and comments that look like entries.
- 2,418 bumps against a separate model, with joined words, leading zeros and numbers around 2^63.
- The widest fields, malformed templates, odd options and file names, and closed standard streams.
- A history that's a link, a dangling link, a pipe, cut short, or added to or replaced during a run.
  Ten runs of `freeze` with a timed kill, and 150 runs of `record` and `freeze` at once.
- A million shuffled releases, and 300,000 rebuilds of one. No command took over 3 s on those.

### For the owner to decide
Each of these was seen, and could hurt a user. None is counted as a bug, since README.md or NOTES.md
allows it. `android` is the target in examples/targets.txt, and `t` is `{major:2d}{minor:2d}{patch:2d}`
unless another template is given.

1. **Should an audit pass when the next version can't ship?** README.md says to audit for that after
   changing a template. In each of these cases, `audit` exits with 0 and `approve` refuses:
   - With `2027.1.0 t=20270100`, no later version fits. The only sign is `over by 1928` in the table.
   - With `1.0.0 t=100` and the template `{major:2d}{minor:2d}`, 1.0.1 would be 100 too. README.md has
     this exception, but rule 12 in NOTES.md doesn't.
   - With `4.2.0-rc.1 android=40200350`, rc.2 is refused. The audit tries only 4.2.0.
2. **Should a last line with no line end get a warning?** `4.1.0 android=40101950` rightly blocks 4.1.1.
   If the file is cut short at `android=4010`, `record 4.1.1` approves 40101900, which is below what
   shipped. It also ends the cut line, so no sign of the cut is left, and an audit passes.
3. **Should `approve` warn when it assumes a stamp?** The bare line `4.1.0` stands for 4001000 under
   `{major:2d}{minor:3d}{patch:3d}`. Change to `t` without freezing, and 4.2.0 is approved as 40200.
4. **Should a history with another hard link be refused?** `record 1.1.0` succeeds once through each
   name, with the same stamp. It also succeeds again if an editor saves an older copy over the file.
5. **What should joined numbers do past nine?** `bump pre 4.2.0-rc9` is refused, which is the open
   question in NOTES.md. A hand-made 4.2.0-rc10 isn't approved after rc9 either, with `rc9=9 rc10=10`.
   `bump pre 4.2.0-rc10 --stage rc2` gives rc2, with no warning. And `beta07` with `--stage rc` gives
   `rc1`, so a team that padded its numbers to get past nine loses the padding.
6. **How is a target retired?** `record` names every target on each line. If one is then taken out of
   the targets file, even `1.0.0 t=10000 gone=-` makes `approve --only t` exit with 2.
7. **Should one line's stamp count for a repeat of it?** With the lines `1.0.0-nightly` and
   `1.0.0-nightly android=5`, as from `git tag` followed by a file of corrections, `approve 2.0.0` is
   refused with "the history has to record 1.0.0-nightly's stamp". NOTES.md says that a line needs its
   own stamp only where it describes `freeze`, and rule 10 reads as if one line were enough.
8. **Should an audit's list have a limit?** 6,000 releases with one stamp print 857 MB, in 5 s.
