# Reviews

## 2027-01-07, at 791991c
No bug was found.

### What was tried, on the built program
- 4,000 random sets of targets and histories against a separate model, through `audit`, `approve`,
  `record`, `freeze` and `decode`. They had rebuilds, repeats, hand-made stamps, skipped prereleases,
  every kind of line end, byte-order marks, and comments that look like entries.
- 2,418 bumps against a separate model, with joined words, leading zeros and numbers around 2^63.
- The widest fields, malformed templates, odd options and file names, and closed standard streams.
- A history that's a link, a dangling link, a pipe, cut short, or added to or replaced during a run.
  Ten runs of `freeze` with a timed kill, and 150 runs of `record` and `freeze` at once.
- A million shuffled releases, and 300,000 rebuilds of one. No command took over 3 s on those.

### For the owner to decide
Each of these was seen, and could hurt a user. None is counted as a bug, since README.md or NOTES.md
allows it. `android` is the target in examples/targets.txt, and `t` is `{major:2d}{minor:2d}{patch:2d}`
unless another template is given.

1. **Should an audit pass when the next version can't ship?** README.md says to audit for that after
   changing a template. In each of these cases, `audit` exits with 0 and `approve` refuses:
   - With `2027.1.0 t=20270100`, no later version fits. The only sign is `over by 1928` in the table.
   - With `1.0.0 t=100` and the template `{major:2d}{minor:2d}`, 1.0.1 would be 100 too. README.md has
     this exception, but rule 12 in NOTES.md doesn't.
   - With `4.2.0-rc.1 android=40200350`, rc.2 is refused. The audit tries only 4.2.0.
2. **Should a last line with no line end get a warning?** `4.1.0 android=40101950` rightly blocks 4.1.1.
   If the file is cut short at `android=4010`, `record 4.1.1` approves 40101900, which is below what
   shipped. It also ends the cut line, so no sign of the cut is left, and an audit passes.
3. **Should `approve` warn when it assumes a stamp?** The bare line `4.1.0` stands for 4001000 under
   `{major:2d}{minor:3d}{patch:3d}`. Change to `t` without freezing, and 4.2.0 is approved as 40200.
4. **Should a history with another hard link be refused?** `record 1.1.0` succeeds once through each
   name, with the same stamp. It also succeeds again if an editor saves an older copy over the file.
5. **What should joined numbers do past nine?** `bump pre 4.2.0-rc9` is refused, which is the open
   question in NOTES.md. A hand-made 4.2.0-rc10 isn't approved after rc9 either, with `rc9=9 rc10=10`.
   `bump pre 4.2.0-rc10 --stage rc2` gives rc2, with no warning. And `beta07` with `--stage rc` gives
   `rc1`, so a team that padded its numbers to get past nine loses the padding.
6. **How is a target retired?** `record` names every target on each line. If one is then taken out of
   the targets file, even `1.0.0 t=10000 gone=-` makes `approve --only t` exit with 2.
7. **Should one line's stamp count for a repeat of it?** With the lines `1.0.0-nightly` and
   `1.0.0-nightly android=5`, as from `git tag` followed by a file of corrections, `approve 2.0.0` is
   refused with "the history has to record 1.0.0-nightly's stamp". NOTES.md says that a line needs its
   own stamp only where it describes `freeze`, and rule 10 reads as if one line were enough.
8. **Should an audit's list have a limit?** 6,000 releases with one stamp print 857 MB, in 5 s.

## 2027-01-07, a second review, at feed5e4
No bug was found. This review looked where the first didn't.

### What was tried, on a release build
- 1,980 runs of `record`, `freeze` and `approve`, each with an error or a signal injected at one
  system call: a failing or full disk, a refused permission, an interruption or a kill. Each left the
  old history or the new, no message misstated which, and a retry cleared any temporary file.
- 3,000 random templates, sound or not, against a separate model. The 1,215 sound ones also went
  through `explain`, `translate` and an audit's room table, with five versions each.
- 6,000 damaged targets files and histories, through `audit`, `approve`, `freeze` and `record`. Also
  UTF-16, other encodings, merge markers, and the targets file given as the history.
- Keeping a file's mode, owner and attributes, limits on file size and open files, names that are long
  or not UTF-8, a run that stalls during its turn, and output sent back into the history.
- 100,000 ranks, a 10 MB version, 200 targets, and README.md's examples and its figure for memory.

### For the owner to decide
Each of these was seen. None is counted as a bug, since README.md or NOTES.md allows it, or no real
team is likely to have the input. The targets are those in examples/targets.txt, unless others are given.

9. **Do the bytes of U+0085 end a comment that isn't UTF-8?** NOTES.md says that U+0085 ends a line,
   but the ticket in 2848fbb has `freeze` keep "comments in any encoding", where C2 85 can be text.
   - `1.0.0 # 新參數`, saved in GBK, makes `freeze` exit with 2 and blame line 2 of a one-line file.
     So does `1.0.0 # БЕЗ БАГОВ… ok` in Windows-1251, which stops `approve` too.
   - If that second file ends at the `…`, `record 1.1.0` adds no line end, so its entry looks like part
     of the comment. It still counts, until the file is converted to UTF-8. Then 1.1.0 is approved again.
10. **Should README.md warn that `git tag` may list only some releases?** It suggests piping that in,
    and warns only of an empty list. In a shallow clone that has v1.0.0 but not v1.1.0,
    `git tag | stamp approve 1.1.0 -` approves the used stamps. CI jobs often have such clones.
11. **How is a target added?** It's taken to have had every old release, even on lines that `record`
    wrote. Record 1.0.0 and 1.1.0, and add `ios {major:2d}.{minor:2d}.{patch:2d}`. Then
    `record 1.1.0 --only ios` says that it "has already shipped", and `freeze` writes `ios=1.0.0` and
    `ios=1.1.0`, which never did. Each old line needs `ios=-` by hand. See also question 6.
12. **Should `decode` be able to read a history?** examples/history.txt records 390 for 3.9.0, but
    `decode android 390` prints `0.0.0-rc.90`. After a change of template, it can name the wrong
    release for any old stamp, with no warning.
13. **Should `freeze FILE` say that it rewrote the file?** `freeze -` prints the history, so it's easy to
    write `stamp freeze h -t targets.txt > new && mv new h`. That succeeds, and leaves the history empty.
14. **Should a stage's room count ranks that the next word can't use?** With `rc1=1` to `rc8=8` and
    `final=9`, an audit shows `1 rank` left. That rank is 0, and with `rc9=0`, rc9 is refused after rc8.
15. **Will anyone have hundreds of targets?** Auditing a frozen history grows with about the square of
    their count. For 10,000 releases, 10 targets take 0.2 s, 100 take 6 s and 200 take 23 s. Before
    freezing, the 200 take 0.2 s.
