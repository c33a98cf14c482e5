# Reviews

## 2027-01-07, at 514877a
I compared 60,000 generated patterns and lists with a model of my own, on 470,000 paths, most of them
built from the patterns, with case ignored and not. I found no wrong match, deciding entry, base or
skip. Twenty patterns with odd or faulty brackets were read as NOTES.md says. I ran the demo on a real
disk, with links, odd names, absolute patterns, 600 nested folders and 100,000 files.

### Bugs, worst first
1. **A file whose name isn't UTF-8 is listed under a name that doesn't exist, with no warning.**
   - Input: `mkdir s; touch s/$'caf\xe9.jpg'; demo s '*.jpg'`. That's `café.jpg` in Latin-1, as an old
     archive may spell it.
   - Right: the name's own bytes, `63 61 66 e9 2e 6a 70 67`, or else an error. The ticket and NOTES.md
     say that each path is printed as it's spelled on the disk.
   - Seen: `63 61 66 f4 8f bb a9 2e 6a 70 67` and exit code 0, with or without `--ignore-case`. No such
     file exists, so a backup that's fed the list can't copy it. A folder's name does the same to every
     file below it. The walker in README.md prints such names in the same way.
2. **A list of 10,000 plain file names takes over nine minutes on 100,000 files.**
   - Input: `big` holds `src/components/groupG/icon_N.png`, for G from 0 to 999 and N from 0 to 99. Run
     `demo big` with the 10,000 of those paths that have N from 1 to 10 as its entries, as from a
     backup's manifest. None has a wildcard.
   - Right: those 10,000 paths, in seconds. `demo big '**' | grep -Fxf LIST` gives them in 0.5 s.
   - Seen: no output after 560 s of CPU time, when I stopped it. Shorter lists on that tree are slow
     too: `**` and 200 exclusions such as `!**/*.ext7` took 57 s, and the 1,000 entries
     `src/components/groupG/*.png` took 19 s. Rule 9 permits these times, but a user could have any of
     these lists.
3. **`--ignore-case` refuses an absolute pattern that's inside the folder.**
   - Input: `/data/p` holds `src/a.c`. Run `demo --ignore-case /data/p '/data/p/src/*'`.
   - Right: `/data/p/src/a.c` and exit code 0, as without the option. The ticket says that the exit
     codes are as before, and the file matches and is inside the folder.
   - Seen: `error: it isn't inside the folder`, no list, and exit code 1. Neither README.md nor
     NOTES.md names this case.

### Known gaps, for the owner to decide
README.md or NOTES.md names each of these. In each, the demo gives no warning and exits with 0. Here
`link` is a symbolic link to a folder inside `p`, and `out` is one to a folder outside it.
- **Ignoring case loses files.** `demo p 'link/*'` lists `link/r.txt`, and with `--ignore-case` it lists
  nothing. `out/*` and `src/../docs/*` list nothing too, where the plain run refuses such patterns with
  exit code 1, though the ticket says that exit codes are as before. This is NOTES.md's open question.
- **Adding an inclusion loses files.** `demo p 'link/*' '*.md'` no longer lists `link/r.txt`. The path is
  still selected, so rule 8 holds, but the walk doesn't come to it.
- **An exclusion that's spelled differently excludes nothing.** `demo p './**' '!.git'` lists
  `./.git/config`, and `demo p '**' '!./src'` lists `src/a.c`. A backup could take in files that were
  meant to stay out.
- **A forgotten `]` can swallow an alternative.** `{*.[ch,*.[ab]}` parses as one alternative with one
  class, and no mistake is reported.

## 2027-01-07, at d750b1c
The code is as it was for the review above, so its bugs still stand. I looked where it didn't, and
these gave no wrong answer:
- 2,500 generated patterns through the demo against Bash's own globbing, on a disk whose names hold
  punctuation, tabs, accents and emoji.
- Every named class against C's, negated or not and with case ignored or not.
- The package added to a new project, with README.md's two programs, escaped names as alternatives in
  braces, and one selection shared by several tasks.
- The time to parse, match, select and skip when case matters, against 95fdd9e. It's the same, within
  this machine's noise.
- 18,000 walks while files and folders were being made, replaced and removed, and paths of over 4,096
  bytes. Each run listed the right number of files, or reported a folder that it couldn't walk and
  exited with 1. So did a base that's a loop of links.

I didn't try unreadable folders on a real disk either, since this session runs as root.

### Bugs
1. **A 100 KB pattern makes `bases()` take a gigabyte.** This is a small one, as it takes a hostile pattern.
   - Input: parse `{,a}` 999 times, then `{`, then `b,` 47,900 times, then `b}/*`, which is 99,801
     bytes. Call `pattern.bases()`.
   - Right: its 1,000 bases, in "a few hundred megabytes". That's what README.md gives for a hostile
     pattern of 100 KB, where it tells callers to set their own limit for strangers' patterns.
   - Seen: 1,000 bases in 2 s, with a peak of 1,001 MB resident.

### Known gaps, for the owner to decide
Each of these follows from a rule in README.md or NOTES.md, though neither gives the example. In the
first four, the demo gives no warning and exits with 0.
- **A link to a file is never listed, even by its exact name.** If `p/b.c` is a link to `src/a.c`, then
  `demo p b.c` and `demo p '*.c'` list nothing, so a backup gets neither the link nor its content.
  README.md says that a walk follows no link below its base, but speaks only of links to folders.
- **An exclusion applies to the folders above the walk's root.** With the project in `/home/u/.config/p`,
  `demo /home/u/.config/p '/home/u/.config/p/**' '!**/.*'` lists nothing, because of `.config`. With
  `'**'` as the inclusion, it lists the project's files.
- **A stray comma in an exclusion loses every folder.** `demo p '**' '!**/{build,dist,}'` lists only the
  files at the top, since the empty alternative leaves `**/`, which matches any folder with its slash.
- **A newline in a name puts a file from outside the folder in the list.** After
  `mkdir -p p/$'x\n'/etc; touch p/$'x\n'/etc/passwd`, `demo p '**/passwd'` prints the lines `x` and
  `/etc/passwd`. That's how the disk spells it, but whatever reads the list can't tell it from two
  files. The walker in README.md prints paths in the same way.
- **One short entry can keep a selection's `bases()` busy for a minute.** For `{,a}` 999 times and then
  `b/*`, which is 4 KB, it took 10 s, where the same pattern's `bases()` took 0.02 s. For bug 1's pattern
  with 8,000 of `b,`, which is 20 KB, it took 66 s against 0.4 s. NOTES.md permits this, but README.md's
  only figure is 20 s for 100,000 entries, so a caller would think a limit of 20 KB safe.

The demo also refuses two patterns that do stay inside the folder, with an error and exit code 1.
One is `demo . "$PWD/src/*"`, if the shell came to that folder through a link. The other is
`demo p 'link/*'`, if `link` leads to `../p/src`. NOTES.md doesn't say which bases are refused.
