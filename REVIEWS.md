# Reviews

## 2027-01-07, at 514877a
I compared 60,000 generated patterns and lists with a model of my own, on 470,000 paths, most of them
built from the patterns, with case ignored and not. I found no wrong match, deciding entry, base or
skip. Twenty patterns with odd or faulty brackets were read as NOTES.md says. I ran the demo on a real
disk, with links, odd names, absolute patterns, 600 nested folders and 100,000 files.

### Bugs, worst first
1. **A file whose name isn't UTF-8 is listed under a name that doesn't exist, with no warning.**
   - Input: `mkdir s; touch s/$'caf\xe9.jpg'; demo s '*.jpg'`. That's `café.jpg` in Latin-1, as an old
     archive may spell it.
   - Right: the name's own bytes, `63 61 66 e9 2e 6a 70 67`, or else an error. The ticket and NOTES.md
     say that each path is printed as it's spelled on the disk.
   - Seen: `63 61 66 f4 8f bb a9 2e 6a 70 67` and exit code 0, with or without `--ignore-case`. No such
     file exists, so a backup that's fed the list can't copy it. A folder's name does the same to every
     file below it. The walker in README.md prints such names in the same way.
2. **A list of 10,000 plain file names takes over nine minutes on 100,000 files.**
   - Input: `big` holds `src/components/groupG/icon_N.png`, for G from 0 to 999 and N from 0 to 99. Run
     `demo big` with the 10,000 of those paths that have N from 1 to 10 as its entries, as from a
     backup's manifest. None has a wildcard.
   - Right: those 10,000 paths, in seconds. `demo big '**' | grep -Fxf LIST` gives them in 0.5 s.
   - Seen: no output after 560 s of CPU time, when I stopped it. Shorter lists on that tree are slow
     too: `**` and 200 exclusions such as `!**/*.ext7` took 57 s, and the 1,000 entries
     `src/components/groupG/*.png` took 19 s. Rule 9 permits these times, but a user could have any of
     these lists.
3. **`--ignore-case` refuses an absolute pattern that's inside the folder.**
   - Input: `/data/p` holds `src/a.c`. Run `demo --ignore-case /data/p '/data/p/src/*'`.
   - Right: `/data/p/src/a.c` and exit code 0, as without the option. The ticket says that the exit
     codes are as before, and the file matches and is inside the folder.
   - Seen: `error: it isn't inside the folder`, no list, and exit code 1. Neither README.md nor
     NOTES.md names this case.

### Known gaps, for the owner to decide
README.md or NOTES.md names each of these. In each, the demo gives no warning and exits with 0. Here
`link` is a symbolic link to a folder inside `p`, and `out` is one to a folder outside it.
- **Ignoring case loses files.** `demo p 'link/*'` lists `link/r.txt`, and with `--ignore-case` it lists
  nothing. `out/*` and `src/../docs/*` list nothing too, where the plain run refuses such patterns with
  exit code 1, though the ticket says that exit codes are as before. This is NOTES.md's open question.
- **Adding an inclusion loses files.** `demo p 'link/*' '*.md'` no longer lists `link/r.txt`. The path is
  still selected, so rule 8 holds, but the walk doesn't come to it.
- **An exclusion that's spelled differently excludes nothing.** `demo p './**' '!.git'` lists
  `./.git/config`, and `demo p '**' '!./src'` lists `src/a.c`. A backup could take in files that were
  meant to stay out.
- **A forgotten `]` can swallow an alternative.** `{*.[ch,*.[ab]}` parses as one alternative with one
  class, and no mistake is reported.
