# Reviews

## 2027-01-09, at a6fd2b9

I ran the built program on odd command lines and WebVTT, on links, pipes, folders and odd names in
public/, on damaged, lost and restored records, and on the gaps that README.md and NOTES.md name.
1,110 random archives each had six rounds of exports racing for five names, a correction and a
withdrawal, with a quarter of the processes sent a signal. None left withdrawn or old words public,
lost a file or gave a wrong list of pulled files. A hundred-hour interview and an archive of 600
interviews took about a second or less for each command, or 3 s to combine 100 pieces of the long
one. I didn't try power cuts, or several accounts.

Each case below starts with `init` and `add ann ann.vtt`, from README.md, in an archive called `a`.

### Bugs, worst first

**1. `resume` passes over an interrupted repeat, and the withdrawn words stay public with no
warning.**

    narrator a cut middle ann@0:10-0:30
    narrator a export middle
    narrator a withdraw ann@0:12-0:15
    cp a/private/withdrawals/1/pulled/middle.vtt a/public/  # The file comes back.
    flock -s a/private/locks/gate sleep 2 & sleep 0.2       # As a job in the gate would.
    timeout -s INT 1 narrator a withdraw ann@0:12-0:15      # Ctrl-C.
    wait; narrator a status; narrator a resume

- Right: `resume` pulls middle.vtt and prints an addendum, and until then `status` lists the
  withdrawal as not finished. README.md says that `resume` "finishes any withdrawals that were
  interrupted or held up", and that an interrupted one's files may be public "until you run
  `resume`". It makes no exception for a repeat, and nor does rule 4. A first withdrawal that's
  interrupted in the same way is finished.
- Seen: the interrupted run prints nothing, `status` says "finished", and `resume` prints nothing
  and exits 0. public/middle.vtt still has "My brother hid the money."

**2. Putting back a damaged export record doesn't free a hand-edited file, once a withdrawal has
named it.**

    narrator a cut middle ann@0:10-0:30
    narrator a export middle
    echo 'NOTE edited' >> a/public/middle.vtt
    cp -a a/private/exports backup
    echo damaged > a/private/exports/middle.vtt.json
    narrator a withdraw ann@0:12-0:15  # Exits 1: "Put the record back, or take the file out"
    cp -a backup/. a/private/exports/
    narrator a resume

- Right: `resume` pulls middle.vtt and prints a receipt that lists it. The message says so, and so
  does NOTES.md: "Once the record is put back, or the file is taken out of public/, `resume`
  finishes." That's what happens if the record is put back before the withdrawal is first run.
- Seen: `resume` exits 1, and so does a repeat. The withdrawn words stay public. It now says that
  private/exports/c679fb….json "must be JSON, but is empty. Put the record back". That file wasn't
  there before the withdrawal, so no backup has it. Taking middle.vtt out does work.
- It's the same for an innocent file, such as an edited export of another interview. That then holds
  up this withdrawal and later ones, though its transcript and its records are all as they were.

**3. Minor: an `add` that has succeeded can't always be repeated,** though NOTES.md says that it
can. After README.md's `correct ann fix.vtt`, `add ann ann.vtt` exits 1 with "ann already exists,
with other contents". A test expects that, so it may be the sentence that's wrong.

### Gaps that could hurt, for the owner to decide

README.md or NOTES.md names or allows each of these. I saw them all.

A receipt is issued while the withdrawn words are public:
- **Two transcripts make the very same file** (the open question). If x and y have the same words
  from different places, `export x --as w` and `export y --as w` both succeed. A withdrawal of y's
  place leaves w.vtt, and its receipt doesn't mention the file at all.
- **A pulled file is edited and put back,** say with the withdrawn cue blanked. When another of its
  cues is withdrawn, a plain export is pulled, but one made with `--as` stays and is only listed as
  not checked. A correction neither updates nor lists either.
- **An export is renamed by hand,** as in `mv take2.vtt winter.vtt`, which was the only way to get
  a public name before `--as`. It's only listed as not checked, and a correction doesn't list it.
- **An edited export is put back after its name went to another transcript.** It's only listed as
  not checked. A withdrawal from the other transcript then pulls it, and lists it with that one's
  times.
- **Records are deleted from private/exports/.** A file made with `--as` is then only listed as not
  checked. So is an older text export whose transcript is lost.

Withdrawn words can be published again, with no warning:
- after an old copy of all of private/ is restored;
- if a correction types them into another cue;
- if part of an interview is added first, and then the whole of it under another name, where the
  part is half of it or less;
- if an interview's record is deleted and its file is added under another name. `add` says nothing,
  though README.md has it speak up when the original "couldn't be read".

A lost interview is added again under its name:
- **From a file that's cut short:** a passage that only its excerpts now have can't be withdrawn.
  `withdraw` exits 1 with "there are no words in" it, while middle.vtt is public with those words
  and middle can still be exported.
- **From its first file:** its corrections are forgotten without a word, so `export ann` publishes
  the old wording, while its excerpts keep the new one.
- **From another recording:** that one's corrections are written into the lost one's public files.

Others:
- **The version from before `--as`,** given `withdraw ann@…`, pulls Bob's file if it was exported
  `--as ann`. It leaves Ann's winter.vtt public, though it does name it and exit 1.
- **A correction can't blank a cue.** A cue that's given with no words is ignored, with exit 0 and
  no message, and its words stay public.
- **A text export can lose words or run them together.** `a<b and c>d` becomes "ad", and
  `<v Cy>Hello</v><v Di>Hi</v>` becomes "Cy: HelloDi: Hi".
